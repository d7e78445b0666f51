// The four steps, each with its main figure and a mark for its most serious finding.
import icons { Icon }
import widgets/tabs
import ../rules/places { Step }
import ../rules/wording { counted }
import ../state

pub view StepTabs() {
  <tabs.Tabs
    id="steps"
    class="steps screen-only"
    aria-label="Steps"
    items={Step.all}
    selected={state.step}
    on.select={state.go_to(value)}
  >
    view label(step) {
      <span class="number" aria-hidden="true">{Int(step) + 1}</span>
      <span class="words"><b>{step.label}</b><small>{summary(step)}</small></span>
      if state.findings.first_where(finding => finding.place.step == step) is some(worst) {
        <span
          class="mark"
          data-severity={worst.severity.name}
          role="img"
          aria-label={worst.severity.label}
        ></span>
      }
    }
  </tabs.Tabs>
}

fn summary(step: Step) -> Text {
  match step {
    :parts =>
      counted(state.project.parts.sum(part => Int(part.ordered(state.project.lineup()))), "piece")
    :sheets => counted(state.jobs.sum(job => job.layout.sheet_count), "sheet")
    :box if not state.left_unpacked.is_empty() => "Too small"
    :box => "{wording.millimeters(state.stack.height)} of {state.project.box.depth}"
    :request => {
      blockers = state.findings.count(finding => finding.severity == :blocker)
      if blockers > 0 { return "{blockers} to fix" }
      if state.order is none { "Ready" } else { "Finished" }
    }
  }
}

pub view NextStep() {
  if Step.all.get(Int(state.step) + 1) is some(next) {
    <button class="primary next screen-only" on.click={go_on_to(next)}>
      "Next: {next.label}" <Icon name={icons.arrow_right}/>
    </button>
  }
}

fn go_on_to(step: Step) {
  state.go_to(step)
  Window.focus(step.name)
}
