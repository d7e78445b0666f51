import random
import ./need { Amount, Need, Players, Quantity }
import ./parts { Board, Design, Part, Tokens }
import ./sample { coin_of, hex_tile, poker, with_listed_parts }

fn cuts_for(lines: [(Design, Amount, Quantity)]) -> List<Listing>? {
  project = with_listed_parts(lines)
  cuts_that_save_a_sheet(printing.jobs(project)[0], project)
}

test "spares are taken from any deck on the sheet, and no more than it takes" {
  expect cuts_for([(poker, 50, 56)]) == [Listing { part_id: 1, listed: 54 }]
  expect cuts_for([(poker, 30, 35), (poker, 20, 21)])
    == [Listing { part_id: 2, listed: 20 }, Listing { part_id: 1, listed: 34 }]
}

test "no cut is offered if the rules need the cards" {
  expect cuts_for([(poker, 56, 56)]) is none
  expect cuts_for([(poker, 55, 56)]) is none
}

test "a spare tile can make room for a coin that spills" {
  // Nine tiles fill a punchboard and leave gaps that are too narrow for a large coin.
  tile = Design.tokens(Tokens { shape: :rectangle, width: 80, height: 80 })
  coin = Design.tokens(Tokens { width: 30 })
  expect cuts_for([(tile, 9, 9), (coin, 1, 1)]) is none
  expect cuts_for([(tile, 8, 9), (coin, 1, 1)]) == [Listing { part_id: 1, listed: 8 }]
}

test "a tile that spills is cut, and not the coins that found room before it" {
  expect cuts_for([(hex_tile, 16, 17), (coin_of(20), 2, 4)]) == [Listing { part_id: 1, listed: 16 }]
  expect cuts_for([(hex_tile, 17, 17), (coin_of(20), 2, 4)]) is none
  expect cuts_for([(hex_tile, 8, 9), (hex_tile, 8, 8), (coin_of(20), 2, 4)])
    == [Listing { part_id: 1, listed: 8 }]
}

test "large spares that make room for small pieces aren't dropped one for one" {
  // The place of one tile, with the end of its row, holds 6 coins where 2 were.
  expect cuts_for([(hex_tile, 10, 16), (coin_of(20), 12, 12)])
    == [Listing { part_id: 1, listed: 15 }]
  expect cuts_for([(hex_tile, 10, 16), (coin_of(20), 13, 13)])
    == [Listing { part_id: 1, listed: 14 }]

  // The large boards fill two sheets, and the place of one holds 13 small ones.
  large = Design.board(Board { width: 120, height: 320 })
  small = Design.board(Board { width: 21, height: 120 })
  expect cuts_for([(large, 0, 30), (small, 17, 17)]) == [Listing { part_id: 1, listed: 28 }]
}

test "if only spares spill, the fix drops just those" (seed: u64) {
  var rng = random.new(seed)
  var lines = List<(Design, Amount, Quantity)>()
  for _ in 0..3 {
    lines.push((coin_of(15 + rng.below(80)), 0, 1 + rng.below(30)))
  }

  project = with_listed_parts(lines)
  job = printing.jobs(project)[0]
  extra = spill.spilled(job.layout).map(spot => job.layout.part_at(spot))
  if extra.is_empty() { return }

  var fixed = copy project
  fixed.relist(cuts_that_save_a_sheet(job, project) else [])
  for i, part in project.parts {
    expect fixed.parts[i].listed == lines[i].2 - extra.count(id => id == part.id)
  }
}

test "several narrow spares can make room for one wide tile" {
  strip = Design.tokens(Tokens { shape: :rectangle, width: 25, height: 80 })
  tile = Design.tokens(Tokens { shape: :hexagon, width: 65 })
  expect cuts_for([(tile, 8, 8), (strip, 3, 7)]) == [Listing { part_id: 2, listed: 4 }]
}

test "the rules are never blamed for a sheet that only the spares need" (seed: u64) {
  var rng = random.new(seed)
  for _ in 0..20 {
    var lines = List<(Design, Amount, Quantity)>()
    for _ in 0..3 {
      (width, height, needed) = (15 + rng.below(70), 15 + rng.below(70), 1 + rng.below(30))
      lines.push(
        (:tokens(Tokens { shape: :rectangle, width, height }), needed, needed + rng.below(6))
      )
    }

    project = with_listed_parts(lines)
    job = printing.jobs(project)[0]
    if spill.spilled(job.layout).is_empty() { continue }
    bare = printing.jobs(with_listed_parts(lines.map(line => (line.0, line.1, Quantity(0)))))[0]
    if bare.layout.sheet_count >= job.layout.sheet_count { continue }

    var fixed = copy project
    fixed.relist(cuts_that_save_a_sheet(job, project) else [])
    expect printing.jobs(fixed)[0].layout.sheet_count < job.layout.sheet_count
    for i, part in fixed.parts { expect lines[i].1 <= (part.listed else 0) <= lines[i].2 }
  }
}

fn in_colors(lines: [(Design, Amount, Quantity)], marks: [Bool]) -> Project {
  var project = with_listed_parts(lines)
  for i, is_in_colors in marks {
    project.parts[i].is_in_colors = is_in_colors
    if is_in_colors { project.parts[i].need = Need { per_player: lines[i].1 } }
  }

  project
}

// There are four colors, and a marked line has the number for each player.
fn cuts_in_colors(lines: [(Design, Amount, Quantity)], marks: [Bool]) -> List<Listing>? {
  project = in_colors(lines, marks)
  cuts_that_save_a_sheet(printing.jobs(project)[0], project)
}

test "a fix drops the same number of spares from each color" {
  expect cuts_in_colors([(poker, 12, 55)], [true]) == [Listing { part_id: 1, listed: 52 }]
  expect cuts_in_colors([(poker, 12, 57)], [true]) == [Listing { part_id: 1, listed: 52 }]
  expect cuts_in_colors([(poker, 14, 55)], [true]) is none
}

test "if one part's colors make room enough, another keeps its spares" {
  // Of the three extra cards, one is the second deck's.
  expect cuts_in_colors([(poker, 12, 56), (poker, 0, 1)], [true, false])
    == [Listing { part_id: 1, listed: 52 }]
}

test "beside a part in colors, a plain part also keeps the spares that fit" {
  tiles = [(20, 82), (45, 70), (61, 26)].map(((width, height)) => Design.tokens(Tokens {
    shape: :rectangle,
    width,
    height,
  }))

  var project = in_colors([(tiles[0], 3, 9), (tiles[1], 4, 6), (tiles[2], 7, 10)], [true])
  project.players.most = 3

  // Without the one tile that has a row to itself, there's room for twelve of the last part.
  expect cuts_that_save_a_sheet(printing.jobs(project)[0], project)
    == [Listing { part_id: 2, listed: 5 }]
}

test "an order that was rounded up past the longest list can be cut" {
  // 15,003 are ordered, and 278 sheets hold these 13 and 14,999.
  var project = in_colors([(poker, 13, 0), (poker, 5, 15_000)], [false, true])
  project.parts[1].need.shared = 3
  expect cuts_that_save_a_sheet(printing.jobs(project)[0], project)
    == [Listing { part_id: 2, listed: 14_999 }]
}

fn sheets_after(cuts: [Listing], project: Project) -> Int {
  var fixed = copy project
  fixed.relist(cuts)
  printing.jobs(fixed).sum(job => job.layout.sheet_count)
}

test "a fix for parts in colors is offered just when it can be, and drops no more than it takes" (
  seed: u64,
) {
  var rng = random.new(seed)
  for _ in 0..40 {
    (colors, are_cards) = (1 + rng.below(12), rng.below(3) == 0)
    var project = Project { players: Players { fewest: colors, most: colors } }
    if rng.below(2) == 0 {
      most = 1 + rng.below(colors)
      (project.players, project.color_count) = (Players { fewest: most, most }, colors)
    }

    for id in 1..=3 {
      (width, height) = (15 + rng.below(70), 15 + rng.below(70))
      var part = Part {
        id,
        name: "",
        design: if are_cards {
          poker
        } else {
          :tokens(Tokens { shape: :rectangle, width, height })
        },
        need: Need { shared: rng.below(6), per_player: 1 + rng.below(3) },
        is_in_colors: id == 1 or rng.below(2) == 0,
      }

      part.listed = part.needed(project.lineup()) + rng.below(2) * rng.below(25)
      project.parts.insert(rng.below(id), part)
    }

    job = printing.jobs(project)[0]
    if spill.spilled(job.layout).is_empty() { continue }
    sheets = job.layout.sheet_count
    cuts = cuts_that_save_a_sheet(job, project) else {
      no_spares = project.parts.map(part => Listing { part_id: part.id, listed: 0 })
      expect sheets_after(no_spares, project) >= sheets
      continue
    }

    expect sheets_after(cuts, project) < sheets
    for i, cut in cuts {
      part = project.part(cut.part_id) else panic("a cut is for a part")
      dropped = part.ordered(project.lineup()) - cut.listed
      expect 0 < dropped <= part.spares(project.lineup())
      expect dropped % (if part.is_in_colors { colors } else { 1 }) == 0

      // One more on the list is one more of every color.
      var milder = copy cuts
      milder[i].listed += 1
      expect sheets_after(milder, project) >= sheets
    }
  }
}
