import time
import ./colors
import ./example
import ./sample { drawn_game }
import ./findings
import ./printing
import ./finishing
import ./specification

const saved = write(example.harbor_lights())

expect read(saved) == example.harbor_lights()
expect read(saved.replace(`"id":2`, `"id":1`)) == example.harbor_lights()

test "anything but a project is refused" { expect read(each("", `{}`, "[1]", "Coins, 70")) is none }

test "a project with an impossible number is refused" {
  (from, to) =
    each((`"width":840`, `"width":0`), (`"fewest":1`, `"fewest":6`), (`"bleed":3`, `"bleed":0`))
  expect saved.contains(from) and read(saved.replace(from, to)) is none
}

test "a project's number of colors has to be from 1 to 12" {
  twelve = write(Project { color_count: 12 })
  expect read(twelve)?.color_count == 12
  expect read(twelve.replace(`"color_count":12`, `"color_count":` + each("0", "13", "6.5"))) is none
}

test "a project needs a name for every color" {
  expect saved.contains(`,"Teal"]`)
    and read(saved.replace(`,"Teal"]`, each("]", `,"Teal","Tan"]`))) is none
}

test "a game reads back as it was saved, whether or not it's finished" (
  seed: u64,
  is_finished: Bool,
) {
  project = Project {
    ..drawn_game(seed),
    finished_on: if is_finished { time.Date.of(2027, 1, 8) } else { none },
  }

  expect read(write(project)) == project
}

// The claims say nothing of a call that panics, which would leave the page blank.
test "any file that opens can be checked, and written up once its blockers are gone" (
  saved_game: Project,
) {
  set_time_limit(120s)
  few = saved_game.parts[..min(saved_game.parts.size, 6)]
  var project = read(write(Project { ..saved_game, parts: few })) else panic("it was just saved")
  found = findings.check(project, printing.jobs(project))
  expect Set.of(found.map(finding => finding.id)).size == found.size

  blocked = found.filter(it => it.severity == :blocker).flat_map(it => it.part_ids)
  project.parts.retain(part => not blocked.has(part.id))
  (project.title, project.designer, project.email) = ("Moths", "Ada", "ada@example.com")
  project.color_names = colors.first_names
  project.choose_run(:of_500, true)
  order = finishing.finish(project)
  expect (order is none) == project.ordered_parts().is_empty()
  if order is some(ready) {
    document = specification.write(ready)
    expect document.as_text().contains("Quantity: ") and document.as_csv().contains("Quantity")
  }
}

test "a file from before there was a choice of sheet for boards has the standard one" {
  field = `"board_sheet":"standard",`
  project = read(saved.replace(field, "")) else panic("it was a game")
  expect saved.contains(field) and project.board_sheet == :standard
  expect project == example.harbor_lights()
}
