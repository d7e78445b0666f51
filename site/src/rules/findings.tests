import ./example
import ./game_box { GameBox }
import ./need
import ./parts { Design }
import ./sample { with_parts }

pub fn findings_of(project: Project) -> List<Finding> { check(project, printing.jobs(project)) }

// Each finding's title, detail and remedies, on one line.
pub fn told(project: Project) -> List<Text> {
  findings_of(project).map(
    finding => (
      [finding.title, finding.detail] + finding.remedies.map(remedy => remedy.label)
    ).join(" | ")
  )
}

pub fn sheets_in(project: Project) -> Int {
  printing.jobs(project).sum(job => job.layout.sheet_count)
}

test "the example has a blocker, two short lists and a spill" {
  expect told(example.harbor_lights()) == [
    "Harbor board won't fit in the box | It folds to 420 × 280 mm and 8 mm thick, but the box is 290 × 290 × 70 mm inside. | Fold it in six | Use the Long box",
    "Coins: your list runs out with 5 players | It has 58, but the rules need up to 70, so that's what is ordered. | List 70",
    "Ships: your list is short for 5 colors | It has 22, but it takes 55 to have 11 of each color, so that's what is ordered. | List 55",
    "2 extra cards cost a whole sheet | Poker cards, 300 gsm ivory core: the other 108 would take 2 sheets. Your list has spares that no player count needs. | Order 90 Voyage cards",
  ]
}

data Entry { design: Design, needed: u8, listed: u8? }

test "every remedy puts right what it's offered for" (entries: [Entry], box: GameBox) {
  few = entries[..min(entries.size, 4)]
  var project = Project {
    ..with_parts(few.map(entry => (entry.design, need.Amount(entry.needed)))),
    box,
  }

  for i, entry in few {
    project.parts[i].listed = entry.listed.map(count => need.Quantity(count))
  }

  for finding in findings_of(project) {
    for remedy in finding.remedies {
      var fixed = copy project
      remedy.fix.apply(edit fixed)
      if finding.severity == :saving {
        expect sheets_in(fixed) == sheets_in(project) - 1
      } else {
        expect not findings_of(fixed).any(other => other.id == finding.id)
      }
    }
  }
}
