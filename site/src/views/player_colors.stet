// How many colors the game comes in, and their names.
import ../rules/bounds
import ../state
import ./number_field { OptionalNumberField }

pub view PlayerColors() {
  live most = state.project.players.most

  <section id="colors" class="panel" tabindex="-1">
    <hgroup>
      <h2>"Player colors"</h2>
      <p>"Players may pick any of these, so a part in player colors gets a set in each."</p>
    </hgroup>
    <div class="count">
      <OptionalNumberField
        label="Number of colors"
        number={state.project.color_count}
        bounds={bounds.color_count}
        placeholder="{@most}"
        on.change={state.change(it => it.color_count = value)}
      />
      <p class="warning" role="status">
        if state.project.color_count is some(count) and count < @most {
          "That's too few for {@most} players to have one each, so the game comes in {@most} colors."
        }
      </p>
    </div>
    <div class="names">
      for position, name in state.project.colors_in_use() key position {
        <label>
          "Color {position + 1}"
          <input
            autocomplete="off"
            value={name}
            on.input={state.change(
              it => it.color_names[position] = copy value,
              gesture: "color {position}",
            )}
          />
        </label>
      }
    </div>
  </section>
}
