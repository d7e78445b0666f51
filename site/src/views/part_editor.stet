// A drawer for changing one part. Each change is saved as it's made.
import icons { Icon }
import widgets/dialog
import ../rules/bounds
import ../rules/need { Players }
import ../rules/parts { Part }
import ../rules/sets { Lineup }
import ../rules/wording
import ../state
import ./checks { FindingList }
import ./design_fields { DesignFields }
import ./number_field { NumberField, OptionalNumberField }
import ./piece { Swatch }

pub view PartEditor(part: Part) {
  live lineup = state.project.lineup()
  live findings = state.findings.filter(finding => finding.part_ids.has(part.id))

  // A number that's still being typed is only sent if its field loses the focus before it goes.
  action close() {
    skip if running

    Window.focus("done")
    await next_draw()
    state.close_editor()
  }

  <dialog.Sheet side={:right} class="part-editor" aria-label="Edit part" on.close={close()}>
    <div class="editor">
      <header>
        <Swatch part={part}/>
        <input
          aria-label="Name"
          placeholder="Name this part"
          autocomplete="off"
          value={part.name}
          on.input={state.change_part(
            part.id,
            it => it.name = copy value,
            gesture: "name {part.id}",
          )}
        />
      </header>
      <section>
        <h3>"Size and material"</h3>
        <DesignFields
          design={part.design}
          on.change={state.change_part(part.id, it => it.design = value)}
        />
      </section>
      <section>
        <h3>"What the rules need"</h3>
        <NeedFields part={part} players={@lineup.players}/>
      </section>
      <section>
        <h3>"What to order"</h3>
        <OrderFields part={part} lineup={@lineup}/>
      </section>
      if not @findings.is_empty() {
        <section><h3>"Checks"</h3><FindingList findings={@findings}/></section>
      }
      <footer>
        <button class="ghost danger" on.click={state.remove_part(part.id)}>
          <Icon name={icons.trash_2}/>"Remove"
        </button>
        <button id="done" class="primary" on.click={close()}>"Done"</button>
      </footer>
    </div>
  </dialog.Sheet>
}

view NeedFields(part: Part, players: Players) {
  <div class="fields">
    <NumberField
      label="In every game"
      number={part.need.shared}
      bounds={bounds.amount}
      on.change={state.change_part(part.id, it => it.need.shared = value)}
    />
    <NumberField
      label="Plus, for each player"
      number={part.need.per_player}
      bounds={bounds.amount}
      on.change={state.change_part(part.id, it => it.need.per_player = value)}
    />
  </div>
  <div class="exceptions">
    for count in players.counts() {
      <OptionalNumberField
        label={wording.player_counts([count])}
        number={part.need.exceptions.get(count)}
        bounds={bounds.amount}
        placeholder="{part.need.usual_at(count)}"
        on.change={state.change_part(part.id, it => it.need.set_exception(count, value))}
      />
    }
  </div>
  <small class="muted">
    "If a player count has a rule of its own, type over its number. Clear it to go back."
  </small>
}

view OrderFields(part: Part, lineup: Lineup) {
  <label>
    <input
      type="checkbox"
      checked={part.is_in_colors}
      on.change={state.change_part(part.id, it => it.is_in_colors = checked)}
    />
    "In player colors"
  </label>
  <div class="order">
    <OptionalNumberField
      label="On your parts list"
      number={part.listed}
      bounds={bounds.quantity}
      placeholder="Optional"
      on.change={state.change_part(part.id, it => it.listed = value)}
    />
    <output>
      <strong>"{part.ordered(lineup).with_commas()} ordered"</strong>
      if part.split(lineup) is some(split) { <span>{wording.split(split)}</span> }
      <small>{explain_order(part, lineup)}</small>
    </output>
  </div>
}

fn explain_order(part: Part, lineup: Lineup) -> Text {
  (needed, spares) = (part.needed(lineup), part.spares(lineup))
  if needed == 0 { return "No player count needs any." }
  reason = if part.is_in_colors {
    "{needed.with_commas()} needed for {wording.counted(lineup.colors, "color")}"
  } else {
    "{needed.with_commas()} needed with {wording.busiest(part.need, lineup.players)}"
  }

  if spares > 0 { "{reason}, and {spares.with_commas()} spare" } else { reason }
}
