// Draws the box from one corner, with its layers lifted out above it. The units are millimeters.
import ../rules/game_box { GameBox }
import ../rules/packing { Block, Stack }
import ../rules/parts { microns_per_mm }
import ./piece

// How far a millimeter along the floor goes across the picture, and down it.
const across = 0.87
const down = 0.36

// Any more blocks than this in a layer are far above the lid, and would only slow the page.
pub const most_blocks = 300

pub fn to_mm(microns: Int) -> F64 { F64(microns) / F64(microns_per_mm) }

// A cuboid, by its nearest bottom corner. From there x runs back to the right, and y to the left.
data Solid { x: F64, y: F64, z: F64, length: F64, width: F64, height: F64 }

fn points(corners: [(F64, F64, F64)]) -> Text {
  corners
    .map(((x, y, z)) => "{((x - y) * across).to_fixed(1)},{(-(x + y) * down - z).to_fixed(1)}")
    .join(" ")
}

fn Solid.top(self) -> Text {
  z = @z + @height
  points([(@x, @y, z), (@x + @length, @y, z), (@x + @length, @y + @width, z), (@x, @y + @width, z)])
}

fn Solid.left(self) -> Text {
  (far, top) = (@y + @width, @z + @height)
  points([(@x, @y, @z), (@x, far, @z), (@x, far, top), (@x, @y, top)])
}

fn Solid.right(self) -> Text {
  (far, top) = (@x + @length, @z + @height)
  points([(@x, @y, @z), (far, @y, @z), (far, @y, top), (@x, @y, top)])
}

fn solid_of(block: Block, base: F64) -> Solid {
  Solid {
    x: F64(block.x),
    y: F64(block.y),
    z: base + to_mm(block.lift),
    length: F64(block.outline.width),
    width: F64(block.outline.height),
    height: to_mm(block.height),
  }
}

// Lower blocks are drawn first, and then those at the back.
fn in_drawing_order(blocks: [Block]) -> List<Block> {
  blocks[..min(blocks.size, most_blocks)].sorted_by(block => (block.lift, -block.y, -block.x))
}

pub view ExplodedBox(box: GameBox, stack: Stack) {
  layers = stack.layers
  tray = Solid {
    x: 0.0,
    y: 0.0,
    z: 0.0,
    length: F64(box.length),
    width: F64(box.width),
    height: F64(box.depth),
  }

  span = tray.length + tray.width
  gap = span * 0.5 / F64(max(layers.size, 5))
  height = tray.height + to_mm(stack.height) + gap * F64(layers.size) + span * down

  <svg
    class="exploded"
    viewBox="{-tray.width * across} {-height} {span * across} {height}"
    role="img"
    aria-label="The box, with its layers lifted out"
  >
    <Tray solid={tray}/>
    for i, layer in layers key i {
      base = tray.height + to_mm(packing.total_height(layers[..i])) + gap * F64(i + 1)
      <g data-contents={layer.contents.name}>
        for j, block in in_drawing_order(layer.blocks) key j {
          solid = solid_of(block, base)
          <g data-tone={block.part_id.map(id => piece.tone(id))}>
            <polygon class="left" points={solid.left()}/>
            <polygon class="right" points={solid.right()}/>
            <polygon class="top" points={solid.top()}/>
          </g>
        }
      </g>
    }
  </svg>
}

// The box's floor and its far walls are seen from inside, and its near walls from outside.
view Tray(solid: Solid) {
  <g class="inside">
    <polygon class="top" points={Solid { ..solid, height: 0.0 }.top()}/>
    <polygon class="left" points={Solid { ..solid, x: solid.length }.left()}/>
    <polygon class="right" points={Solid { ..solid, y: solid.width }.right()}/>
  </g>
  <g class="outside">
    <polygon class="left" points={solid.left()}/>
    <polygon class="right" points={solid.right()}/>
  </g>
}
