// The sample sheets of each print job, and the settings that they're laid out with.
import icons { Icon }
import extra/zoomable { Zoomable }
import widgets/dialog
import ../rules/bounds
import ../rules/printing { Job }
import ../rules/project { BoardSheet, CardSheet }
import ../rules/spill
import ../rules/wording { counted }
import ../state
import ./number_field { NumberField }
import ./piece { Swatch }
import ./sheet_drawing { SheetDrawing }

// A longer job shows its first few sheets and its last.
const most_previews = 4

pub view SheetsStep() {
  <section id="sheets" class="panel" tabindex="-1">
    <hgroup>
      <h2>"Printing sheets"</h2>
      <p>
        "Pieces go in rows, each with its bleed, inside the margin that's trimmed off. A factory's own sheets may differ."
      </p>
    </hgroup>
    <SheetSettings/>
    for part in state.project.parts if printing.is_oversized(part, state.project) {
      <p class="alert danger">
        "{part.title()} is too large for its sheet, so it isn't counted here."
      </p>
    }
    if state.jobs.is_empty() { <p class="empty">"There's nothing to print yet."</p> }
  </section>
  <div class="jobs">
    for job in state.jobs key wording.job_title(job.stock) { <JobPanel job={job}/> }
  </div>
}

view SheetSettings() {
  <div class="settings">
    <label>
      "Sheet for cards"
      <select
        value={state.project.card_sheet}
        on.change={state.change(it => it.card_sheet = value)}
      >
        for sheet in CardSheet.all {
          <option value={sheet.name}>"{sheet.label}, {wording.size(sheet.outline)}"</option>
        }
      </select>
    </label>
    <label>
      "Sheet for boards"
      <select
        value={state.project.board_sheet}
        on.change={state.change(it => it.board_sheet = value)}
      >
        for sheet in BoardSheet.all {
          <option value={sheet.name}>"{sheet.label}, {wording.size(sheet.outline)}"</option>
        }
      </select>
    </label>
    <NumberField
      label="Margin (mm)"
      number={state.project.margin}
      bounds={bounds.margin}
      on.change={state.change(it => it.margin = value)}
    />
    <NumberField
      label="Bleed (mm)"
      number={state.project.bleed}
      bounds={bounds.bleed}
      on.change={state.change(it => it.bleed = value)}
    />
  </div>
}

view JobPanel(job: Job) {
  var enlarged: Int? = none
  live last = job.layout.sheet_count - 1
  live has_spill = not spill.spilled(job.layout).is_empty()

  <section class="panel job" class.single={@last == 0}>
    <header>
      <hgroup>
        <h3>{wording.job_title(job.stock)}</h3>
        <p>{describe(job)}</p>
      </hgroup>
      <strong class="sheet-count">{wording.sheet_count(job)}</strong>
    </header>
    <div class="mat">
      for number in 0..min(@last, most_previews - 1) {
        <Preview job={job} number={number} is_spill={false} on.open={@enlarged = number}/>
      }
      if @last >= most_previews {
        <button class="plain more" on.click={@enlarged = most_previews - 1}>
          "{(@last - most_previews + 1).with_commas()} more"
        </button>
      }
      <Preview job={job} number={@last} is_spill={@has_spill} on.open={@enlarged = @last}/>
    </div>
    <Legend job={job}/>
    if @enlarged is some(number) {
      <SheetDialog
        job={job}
        number={min(number, @last)}
        on.turn={@enlarged = value}
        on.close={@enlarged = none}
      />
    }
  </section>
}

fn describe(job: Job) -> Text {
  sheet = job.layout.sheet
  summary = "{wording.piece_count(job)} on {wording.size(sheet.outline)}"
  if job.stock is not :cards(_) { return "{summary}." }

  // A job's cards are one grid, so it's plain how many more fit.
  capacity = sheet.capacity(job.layout.spots[0].outline)
  room = capacity * job.layout.sheet_count - job.layout.spots.size
  ending = if room == 0 {
    "and none is wasted"
  } else {
    "so there's room for {room.with_commas()} more"
  }

  "{summary}. A sheet holds {capacity.with_commas()}, {ending}."
}

fn pieces_on(job: Job, number: Int) -> Text {
  counted(job.layout.spots.count(spot => spot.sheet == number), wording.piece_noun(job.stock))
}

view Preview(job: Job, number: Int, is_spill: Bool, on.open) {
  <figure class.spill={is_spill}>
    <button
      class="plain"
      aria-label="Enlarge sheet {number + 1} of {wording.job_title(job.stock)}"
      on.click={on.open()}
    >
      <SheetDrawing job={job} number={number} parts={state.project.parts}/>
    </button>
    <figcaption>
      if is_spill { "Only " } {pieces_on(job, number)}
    </figcaption>
  </figure>
}

view Legend(job: Job) {
  <ul class="legend">
    for part in state.project.parts if job.has_part(part.id) {
      <li>
        <button
          class="ghost small"
          aria-label="Edit {part.title()}"
          on.click={state.open_editor(part.id)}
        >
          <Swatch part={part}/>
          "{part.title()} × {part.ordered(state.project.lineup()).with_commas()}"
        </button>
      </li>
    }
  </ul>
}

view SheetDialog(job: Job, number: Int, on.turn: Int, on.close) {
  count = job.layout.sheet_count

  <dialog.Dialog
    class="sheet-dialog"
    aria-label={wording.job_title(job.stock)}
    on.close={on.close()}
  >
    <div class="dialog-bar">
      <h3>"Sheet {number + 1} of {count}: {pieces_on(job, number)}"</h3>
      <button
        class="icon"
        aria-label="Previous sheet"
        disabled={number == 0}
        on.click={on.turn(number - 1)}
      >
        <Icon name={icons.chevron_left}/>
      </button>
      <button
        class="icon"
        aria-label="Next sheet"
        disabled={number == count - 1}
        on.click={on.turn(number + 1)}
      >
        <Icon name={icons.chevron_right}/>
      </button>
      <button on.click={on.close()}>"Close"</button>
    </div>
    <Zoomable class="zoom" label="Sheet" index={number} count={count} on.swipe={on.turn(value)}>
      <SheetDrawing job={job} number={number} parts={state.project.parts}/>
    </Zoomable>
    <small class="muted">
      "The dashed line is the {job.layout.sheet.margin} mm margin, and the pale edge of each piece is its {job.layout.sheet.bleed} mm of bleed."
    </small>
  </dialog.Dialog>
}
