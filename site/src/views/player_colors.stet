// The names of the colors that are in use.
import ../state

pub view PlayerColors() {
  <section id="colors" class="panel" tabindex="-1">
    <hgroup>
      <h2>"Player colors"</h2>
      <p>"Players may pick any of these, so a part in player colors gets a set in each."</p>
    </hgroup>
    <div class="names">
      for position, name in state.project.colors_in_use() key position {
        <label>
          "Color {position + 1}"
          <input
            autocomplete="off"
            value={name}
            on.input={state.change(
              it => it.color_names[position] = copy value,
              gesture: "color {position}",
            )}
          />
        </label>
      }
    </div>
  </section>
}
