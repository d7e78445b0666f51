// What the checks have found, with a button for each remedy.
import icons { Icon }
import ../rules/findings { Finding }
import ../rules/wording
import ../state

pub view Checks() {
  <aside class="checks screen-only" aria-label="Checks" tabindex="-1">
    <h2>"Checks"</h2>
    if state.findings.is_empty() {
      <div class="all-clear">
        <Icon name={icons.badge_check}/>
        <strong>"Everything adds up"</strong>
        <p>
          "There are enough pieces for {wording.player_range(state.project.players)}, and they all fit on their sheets and in the box."
        </p>
      </div>
    }
    <FindingList findings={state.findings} has_links={true}/>
  </aside>
}

pub view FindingList(findings: [Finding], has_links: Bool = false) {
  <ul class="findings">
    for finding in findings {
      <li data-severity={finding.severity.name}>
        <small>
          match finding.severity {
            :blocker => <Icon name={icons.octagon_x}/>
            :warning => <Icon name={icons.triangle_alert}/>
            :saving => <Icon name={icons.scissors}/>
          }
          {finding.severity.label}
        </small>
        <strong>{finding.title}</strong>
        <p>{finding.detail}</p>
        <div class="remedies">
          for remedy in finding.remedies key remedy.label {
            <button class="small" on.click={state.apply(remedy, finding)}>{remedy.label}</button>
          }
          if has_links {
            <button class="link" aria-label="Show: {finding.title}" on.click={show(finding)}>
              "Show"
            </button>
          }
        </div>
      </li>
    }
  </ul>
}

// Goes to where a finding can be seen, or put right by hand.
fn show(finding: Finding) {
  state.go_to(finding.place.step)
  if finding.place == :parts and finding.part_ids.first() is some(id) {
    return state.open_editor(id)
  }

  Window.focus(finding.place.name)
}
