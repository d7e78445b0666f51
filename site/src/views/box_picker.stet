// Chooses the box, from the common ones or by its dimensions.
import ../rules/bounds
import ../rules/fixes { Fit }
import ../rules/game_box { StockBox }
import ../rules/parts { microns_per_mm }
import ../state
import ./number_field { NumberField }

pub view BoxPicker() {
  box = state.project.box

  <section id="box" class="panel" tabindex="-1">
    <hgroup>
      <h2>"Box"</h2>
      <p>"Pick a common size, or enter your own. These are the inside dimensions."</p>
    </hgroup>
    <div class="choices">
      for stock in StockBox.all {
        <Choice
          stock={stock}
          fit={fixes.fit_in(stock.inside(), state.project)}
          is_chosen={stock.inside() == box}
        />
      }
    </div>
    <div class="fields">
      <NumberField
        label="Length (mm)"
        number={box.length}
        bounds={bounds.box_side}
        on.change={state.change(it => it.box.length = value)}
      />
      <NumberField
        label="Width (mm)"
        number={box.width}
        bounds={bounds.box_side}
        on.change={state.change(it => it.box.width = value)}
      />
      <NumberField
        label="Depth (mm)"
        number={box.depth}
        bounds={bounds.box_depth}
        on.change={state.change(it => it.box.depth = value)}
      />
      <NumberField
        label="Rulebook pages"
        number={state.project.rulebook_pages}
        bounds={bounds.page_count}
        on.change={state.change(it => it.rulebook_pages = value)}
      />
    </div>
  </section>
}

view Choice(stock: StockBox, fit: Fit, is_chosen: Bool) {
  <button
    class="plain choice"
    aria-pressed={is_chosen}
    on.click={state.change(it => it.box = stock.inside())}
  >
    // The lid is drawn above one of the box's sides, and every box is to the same scale.
    <svg viewBox="-220 -400 440 400" aria-hidden="true">
      <rect
        class="lid"
        x={-stock.length / 2}
        y={-stock.width - stock.depth * 3 / 4}
        width={stock.length}
        height={stock.width + 20}
        rx="14"
      />
      <rect
        class="side"
        x={-stock.length / 2}
        y={-stock.depth * 3 / 4}
        width={stock.length}
        height={stock.depth * 3 / 4}
        rx="10"
      />
    </svg>
    <b>{stock.label}</b>
    <small>"{stock.length}×{stock.width}×{stock.depth}"</small>
    match fit {
      :fits(spare) => <span class="verdict fits">"{spare / microns_per_mm} mm spare"</span>
      :too_shallow => <span class="verdict shallow">"Too shallow"</span>
      :too_small => <span class="verdict">"Too small"</span>
    }
  </button>
}
