// The last step asks who the request is from, and then shows the finished specification.
import icons { Icon }
import ../rules/project { PrintRun }
import ../state
import ./specification_sheet { SpecificationSheet }

pub view RequestStep() {
  if state.order is some(order) { <SpecificationSheet order={order}/> } else { <RequestForm/> }
}

view RequestForm() {
  live blockers = state.findings.filter(finding => finding.severity == :blocker)
  live others = state.findings.size - @blockers.size

  <section id="request" class="panel" tabindex="-1">
    <hgroup>
      <h2>"Request"</h2>
      <p>"Finishing writes a specification for you to send. This page sends nothing itself."</p>
    </hgroup>
    <div class="contact">
      <label>
        "Your name or studio"
        <input
          id="designer"
          autocomplete="name"
          value={state.project.designer}
          on.input={state.change(it => it.designer = copy value, gesture: "designer")}
        />
      </label>
      <label>
        "Email for quotes"
        <input
          id="email"
          inputmode="email"
          autocomplete="email"
          value={state.project.email}
          on.input={state.change(it => it.email = copy value, gesture: "email")}
        />
      </label>
    </div>
    <PrintRuns/>
    <label>
      "Notes for the factory"
      <textarea
        placeholder="Finishes, an insert, where it ships to, when you need it…"
        value={state.project.notes}
        on.input={state.change(it => it.notes = copy value, gesture: "notes")}
      ></textarea>
    </label>
    <footer>
      <p role="status" class.blocked={not @blockers.is_empty()}>
        {readiness(@blockers.map(finding => finding.title), @others)}
      </p>
      <button class="primary" disabled={not @blockers.is_empty()} on.click={finish()}>
        <Icon name={icons.file_check}/>"Finish the request"
      </button>
    </footer>
  </section>
}

fn finish() {
  state.finish()
  Window.focus("sending")
}

fn readiness(blockers: [Text], others: Int) -> Text {
  if not blockers.is_empty() { return "You can't finish yet. {blockers.join(". ")}." }
  if others == 0 { return "Every check has passed." }
  "Nothing blocks this, though {others.with_noun("check is", "checks are")} worth a look."
}

view PrintRuns() {
  <fieldset id="print_runs" tabindex="-1">
    <legend>"Copies to be priced"</legend>
    <div class="runs">
      for run in PrintRun.all {
        <label>
          <input
            type="checkbox"
            checked={state.project.print_runs.has(run)}
            on.change={state.change(it => it.choose_run(run, checked))}
          />
          {run.copies.with_commas()}
        </label>
      }
    </div>
  </fieldset>
}
