import time
import ./example
import ./sample { drawn_game }

const saved = write(example.harbor_lights())

expect read(saved) == example.harbor_lights()
expect read(saved.replace(`"id":2`, `"id":1`)) == example.harbor_lights()

test "anything but a project is refused" { expect read(each("", `{}`, "[1]", "Coins, 70")) is none }

test "a project with an impossible number is refused" {
  (from, to) =
    each((`"width":840`, `"width":0`), (`"fewest":1`, `"fewest":6`), (`"bleed":3`, `"bleed":0`))
  expect saved.contains(from) and read(saved.replace(from, to)) is none
}

test "a game reads back as it was saved, whether or not it's finished" (
  seed: u64,
  is_finished: Bool,
) {
  project = Project {
    ..drawn_game(seed),
    finished_on: if is_finished { time.Date.of(2027, 1, 8) } else { none },
  }

  expect read(write(project)) == project
}
