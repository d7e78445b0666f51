import ./example
import ./parts { Board, Deck, Tokens }
import ./sample { folded_example, with_parts }

test "the example's board blocks finishing, until it's folded smaller" {
  project = example.harbor_lights()
  expect blockers(project) == [Blocker.outside_box(project.parts[6])]
  expect finish(project) is none

  order = finish(folded_example()) else panic("nothing blocks it now")
  expect order.lines.map(line => line.quantity) == [92, 18, 70, 70, 45, 24, 1, 5, 55]
}

test "a blank project lacks its parts and its details" {
  expect blockers(Project { print_runs: [] }) == [
    Blocker.nothing_ordered,
    :missing(:title),
    :missing(:designer),
    :missing(:email),
    :missing(:print_runs),
  ]
}

test "an email address has to be valid, but may have outer spaces" {
  project = with_parts([(:deck(Deck {}), 1)])
  expect blockers(Project { ..project, email: " ada@example.com " }).is_empty()
  expect blockers(Project { ..project, email: "ada" }) == [Blocker.missing(:email)]
}

test "a token that fits the box but not a punchboard blocks finishing" {
  project = with_parts([(:tokens(Tokens { width: 264 }), 1)])
  expect blockers(project) == [Blocker.oversized(project.parts[0])]
  expect finish(with_parts([(:tokens(Tokens { width: 263 }), 1)])) is not none
}

test "a part that nothing calls for isn't a line of the order" {
  order =
    finish(with_parts([(:deck(Deck {}), 0), (:tokens(Tokens {}), 3)])) else panic("it's ready")
  expect order.lines.map(line => line.part.id) == [2]
}

test "two parts that look alike each have a line, and only what's ordered has a job" {
  var project = with_parts([(:deck(Deck {}), 30), (:tokens(Tokens {}), 0), (:deck(Deck {}), 30)])
  project.parts[2].name = project.parts[0].name
  order = finish(project) else panic("it's ready")
  expect order.lines.map(line => (line.part.id, line.quantity)) == [(1, 30), (3, 30)]
  expect order.jobs.map(job => (job.layout.spots.size, job.layout.sheet_count)) == [(60, 2)]
}

test "a part that can't go in the box blocks finishing, even if none is ordered" {
  project = with_parts([(:deck(Deck {}), 1), (:board(Board { fold: :flat }), 0)])
  expect blockers(project) == [Blocker.outside_box(project.parts[1])]
}

test "an email address that was pasted with a no-break space is valid" {
  project = with_parts([(:deck(Deck {}), 1)])
  expect blockers(Project { ..project, email: "ada@example.com\u{a0}" }).is_empty()
}

test "a color's name blocks finishing while any part is in colors, even one that isn't ordered" {
  var project = with_parts([(:deck(Deck {}), 1), (:deck(Deck {}), 0)])
  project.color_names[3] = " "
  expect blockers(project).is_empty()
  project.parts[1].is_in_colors = true
  expect blockers(project) == [Blocker.misnamed(Misnamed { position: 3, fault: :blank })]
}
