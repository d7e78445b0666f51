// Draws a part's pieces, in its own color and shape.
import ../rules/outline { Outline }
import ../rules/parts { Design, Part }

const tone_count = 10

// The style sheet gives each tone a color.
pub fn tone(part_id: Int) -> Int { part_id.floor_mod(tone_count) }

pub data Frame { x: F64, y: F64, width: F64, height: F64 }

pub fn frame_at(x: Int, y: Int, outline: Outline) -> Frame {
  Frame { x: F64(x), y: F64(y), width: F64(outline.width), height: F64(outline.height) }
}

// One piece, which fills its frame.
pub view Piece(design: Design, frame: Frame) {
  Frame { x, y, width, height } = frame

  match design {
    :tokens(tokens) if tokens.shape == :round => <circle
      class="piece"
      cx={x + width / 2.0}
      cy={y + height / 2.0}
      r={width / 2.0}
    />
    :tokens(tokens) if tokens.shape == :hexagon => <polygon class="piece" points={hexagon(frame)}/>
    else => <rect
      class="piece"
      x={x}
      y={y}
      width={width}
      height={height}
      rx={min(3.0, width / 8.0)}
    />
  }
}

// A hexagon's points are at the ends of its frame's longer side.
fn hexagon(frame: Frame) -> Text {
  corners = [(0.5, 0.0), (1.0, 0.25), (1.0, 0.75), (0.5, 1.0), (0.0, 0.75), (0.0, 0.25)]
  corners
    .map(((a, b)) => if frame.width <= frame.height { (a, b) } else { (b, a) })
    .map(((a, b)) => "{frame.x + a * frame.width},{frame.y + b * frame.height}")
    .join(" ")
}

// A small picture that stands for a part.
pub view Swatch(part: Part) {
  outline = part.design.outline()
  scale = 26.0 / F64(max(outline.width, outline.height))
  (width, height) = (F64(outline.width) * scale, F64(outline.height) * scale)

  <svg class="swatch" viewBox="0 0 28 28" data-tone={tone(part.id)} aria-hidden="true">
    if part.design is :bits(_) {
      <path
        class="piece"
        d="M14 2a4.6 4.6 0 0 1 4.4 6c3 1.2 7.6 2.8 7.6 5 0 2-3.4 2-5.6 2 1.4 3.4 4.6 7 4.6 11h-7.4L14 20.4 10.4 26H3c0-4 3.2-7.6 4.6-11C5.4 15 2 15 2 13c0-2.2 4.6-3.8 7.6-5A4.6 4.6 0 0 1 14 2z"
      />
    } else {
      <Piece
        design={part.design}
        frame={Frame { x: 14.0 - width / 2.0, y: 14.0 - height / 2.0, width, height }}
      />
    }
  </svg>
}
