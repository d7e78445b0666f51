// The estimate of the packed height, with the layers that it's the sum of.
import ../rules/game_box { GameBox }
import ../rules/packing { Stack }
import ../rules/wording { millimeters }
import ../state
import ./exploded_box { ExplodedBox, most_blocks, to_mm }
import ./piece

pub view PackedHeight() {
  (box, stack) = (state.project.box, state.stack)
  is_over = stack.lid is :stays_open(_)
  left_out = state.left_unpacked

  <section id="packed_height" class="panel" tabindex="-1">
    <hgroup>
      <h2>"Packed height"</h2>
      <p>"An estimate of the game as it leaves the factory, unpunched and with no insert."</p>
    </hgroup>
    if not left_out.is_empty() {
      <p class="alert danger">
        "This leaves out {wording.series(left_out.map(part => part.title()))}, which won't fit."
      </p>
    }
    <div class="packed">
      <div class="mat"><ExplodedBox box={box} stack={stack}/></div>
      <div class="figures">
        <p class="total" class.over={is_over}>
          <strong>{millimeters(stack.height)}</strong>
          <span>
            if is_over { "is too high for" } else { "fits in" } " a box {box.depth} mm deep"
          </span>
        </p>
        <SideView box={box} stack={stack}/>
        <ol class="layers">
          for i, layer in stack.layers.reversed() key i {
            <li data-contents={layer.contents.name}>
              <i data-tone={layer.blocks[0].part_id.map(id => piece.tone(id))}></i>
              <span>{layer.label}</span>
              <b>{millimeters(layer.height)}</b>
            </li>
          }
        </ol>
      </div>
    </div>
  </section>
}

// The packed box, to scale, as if its side had been cut away. Up is negative here.
view SideView(box: GameBox, stack: Stack) {
  top = max(F64(box.depth), to_mm(stack.height))

  <svg
    class="side-view"
    viewBox="0 {-top} {box.length} {top}"
    role="img"
    aria-label="The packed box, from the side"
  >
    for i, layer in stack.layers key i {
      base = packing.total_height(stack.layers[..i])
      <g data-contents={layer.contents.name}>
        for j, block in layer.blocks[..min(layer.blocks.size, most_blocks)].reversed() key j {
          <rect
            data-tone={block.part_id.map(id => piece.tone(id))}
            x={block.x}
            y={-to_mm(base + block.lift + block.height)}
            width={block.outline.width}
            height={to_mm(block.height)}
          />
        }
      </g>
    }
    <path class="walls" d="M0 {-box.depth}V0H{box.length}V{-box.depth}"/>
    <path class="lid" d="M0 {-box.depth}H{box.length}"/>
  </svg>
}
