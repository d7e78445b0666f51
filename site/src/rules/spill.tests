import random
import ./need { Amount, Need }
import ./parts { Board, Deck, Design, Part, Tokens }
import ./sample { coin_of, hex_tile }

const poker = Design.deck(Deck {})

// Each line has a design, how many the rules need and how many are listed.
fn with_parts(lines: [(Design, Amount, Quantity)]) -> Project {
  var project = Project {}
  for (design, shared, listed) in lines {
    project.parts.push(Part {
      id: project.unused_id(),
      name: "",
      design,
      need: Need { shared },
      listed,
    })
  }

  project
}

fn spill_size(design: Design, count: Amount) -> Int {
  spilled(printing.jobs(with_parts([(design, count, 0)]))[0].layout).size
}

fn cuts_for(lines: [(Design, Amount, Quantity)]) -> List<Cut>? {
  project = with_parts(lines)
  cuts_that_save_a_sheet(printing.jobs(project)[0], project)
}

test "up to a sixth of a sheet is a spill, but a lone sheet never is" {
  expect [2, 54, 55, 56, 63, 64, 108, 110].map(count => spill_size(poker, count))
    == [0, 0, 1, 2, 9, 0, 0, 2]
}

test "two extra cards are a spill even if a sheet holds just three" {
  giant = Design.deck(Deck { width: 200, height: 500 })
  expect [3, 4, 5, 6].map(count => spill_size(giant, count)) == [0, 1, 2, 0]
}

test "spares are taken from any deck on the sheet, and no more than it takes" {
  expect cuts_for([(poker, 50, 56)]) == [Cut { part_id: 1, listed: 54 }]
  expect cuts_for([(poker, 30, 35), (poker, 20, 21)])
    == [Cut { part_id: 2, listed: 20 }, Cut { part_id: 1, listed: 34 }]
}

test "no cut is offered if the rules need the cards" {
  expect cuts_for([(poker, 56, 56)]) is none
  expect cuts_for([(poker, 55, 56)]) is none
}

test "a spare tile can make room for a coin that spills" {
  // Nine tiles fill a punchboard and leave gaps that are too narrow for a large coin.
  tile = Design.tokens(Tokens { shape: :rectangle, width: 80, height: 80 })
  coin = Design.tokens(Tokens { width: 30 })
  expect cuts_for([(tile, 9, 9), (coin, 1, 1)]) is none
  expect cuts_for([(tile, 8, 9), (coin, 1, 1)]) == [Cut { part_id: 1, listed: 8 }]
}

test "a tile that spills is cut, and not the coins that found room before it" {
  expect cuts_for([(hex_tile, 16, 17), (coin_of(20), 2, 4)]) == [Cut { part_id: 1, listed: 16 }]
  expect cuts_for([(hex_tile, 17, 17), (coin_of(20), 2, 4)]) is none
  expect cuts_for([(hex_tile, 8, 9), (hex_tile, 8, 8), (coin_of(20), 2, 4)])
    == [Cut { part_id: 1, listed: 8 }]
}

test "large spares that make room for small pieces aren't dropped one for one" {
  // The place of one tile, with the end of its row, holds 6 coins where 2 were.
  expect cuts_for([(hex_tile, 10, 16), (coin_of(20), 12, 12)]) == [Cut { part_id: 1, listed: 15 }]
  expect cuts_for([(hex_tile, 10, 16), (coin_of(20), 13, 13)]) == [Cut { part_id: 1, listed: 14 }]

  // The large boards fill two sheets, and the place of one holds 13 small ones.
  large = Design.board(Board { width: 120, height: 320 })
  small = Design.board(Board { width: 21, height: 120 })
  expect cuts_for([(large, 0, 30), (small, 17, 17)]) == [Cut { part_id: 1, listed: 28 }]
}

test "if only spares spill, the fix drops just those" (seed: u64) {
  var rng = random.new(seed)
  var lines = List<(Design, Amount, Quantity)>()
  for _ in 0..3 {
    lines.push((coin_of(15 + rng.below(80)), 0, 1 + rng.below(30)))
  }

  project = with_parts(lines)
  job = printing.jobs(project)[0]
  extra = spilled(job.layout).map(spot => job.layout.part_at(spot))
  if extra.is_empty() { return }

  var fixed = copy project
  apply_cuts(edit fixed, cuts_that_save_a_sheet(job, project) else [])
  for i, part in project.parts {
    expect fixed.parts[i].listed == lines[i].2 - extra.count(id => id == part.id)
  }
}

test "several narrow spares can make room for one wide tile" {
  strip = Design.tokens(Tokens { shape: :rectangle, width: 25, height: 80 })
  tile = Design.tokens(Tokens { shape: :hexagon, width: 65 })
  expect cuts_for([(tile, 8, 8), (strip, 3, 7)]) == [Cut { part_id: 2, listed: 4 }]
}

test "the rules are never blamed for a sheet that only the spares need" (seed: u64) {
  var rng = random.new(seed)
  for _ in 0..20 {
    var lines = List<(Design, Amount, Quantity)>()
    for _ in 0..3 {
      (width, height, needed) = (15 + rng.below(70), 15 + rng.below(70), 1 + rng.below(30))
      lines.push(
        (:tokens(Tokens { shape: :rectangle, width, height }), needed, needed + rng.below(6))
      )
    }

    project = with_parts(lines)
    job = printing.jobs(project)[0]
    if spilled(job.layout).is_empty() { continue }
    bare = printing.jobs(with_parts(lines.map(line => (line.0, line.1, Quantity(0)))))[0]
    if bare.layout.sheet_count >= job.layout.sheet_count { continue }

    var fixed = copy project
    apply_cuts(edit fixed, cuts_that_save_a_sheet(job, project) else [])
    expect printing.jobs(fixed)[0].layout.sheet_count < job.layout.sheet_count
    for i, part in fixed.parts { expect lines[i].1 <= (part.listed else 0) <= lines[i].2 }
  }
}
