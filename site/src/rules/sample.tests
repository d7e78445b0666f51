// Builds small projects for the rules' tests.
import random { Rng }
import ./example
import ./game_box { GameBox }
import ./need { Amount, Need, Players, Quantity }
import ./parts {
  BitSize, Bits, Board, CardStock, Deck, Design, Length, Part, Shape, Thickness, Tokens,
}
import ./project { BoardSheet, CardSheet, PrintRun, Project }

pub const poker = Design.deck(Deck {})

// In the usual box, a punchboard holds four rows of four, and has 37 mm left at the end of each.
pub const hex_tile = Design.tokens(Tokens { shape: :hexagon, width: 52 })

pub fn coin_of(width: Length) -> Design { :tokens(Tokens { width }) }

pub fn bits_of(length: BitSize, width: BitSize, thickness: BitSize) -> Design {
  :bits(Bits { length, width, thickness })
}

pub fn cube_of(side: BitSize) -> Design { bits_of(side, side, side) }

// Each line has a design, and how many of it every player count needs.
pub fn with_parts(lines: [(Design, Amount)]) -> Project {
  var project = Project { title: "Sample", designer: "Ada", email: "ada@example.com" }
  for (design, shared) in lines {
    id = project.unused_id()
    project.parts.push(Part { id, name: "Part {id}", design, need: Need { shared } })
  }

  project
}

// The same, but each line begins with the part's name.
pub fn with_named_parts(lines: [(Text, Design, Amount)]) -> Project {
  var project = with_parts(lines.map(((_, design, shared)) => (design, shared)))
  for i, (name, _, _) in lines { project.parts[i].name = name }
  project
}

// Each line has a design, how many the rules need and how many are listed.
pub fn with_listed_parts(lines: [(Design, Amount, Quantity)]) -> Project {
  var project = with_parts(lines.map(((design, shared, _)) => (design, shared)))
  for i, (_, _, listed) in lines { project.parts[i].listed = listed }
  project
}

// The example with its board folded in six, so that nothing blocks it.
pub fn folded_example() -> Project {
  var project = example.harbor_lights()
  for edit part in project.parts {
    if part.name == "Harbor board" and edit part.design is :board(board) { board.fold = :sixths }
  }

  project
}

// For 2–4 players, the shares are 5, 7 and 5.
pub fn workers() -> Part {
  var need = Need { shared: 3, per_player: 5 }
  need.set_exception(3, 22)
  Part { id: 1, name: "Workers", design: cube_of(16), need, is_in_colors: true }
}

pub fn game_with(part: Part) -> Project { Project { ..with_parts([]), parts: [part] } }

pub fn in_six_colors(part: Part) -> Project { Project { ..game_with(part), color_count: 6 } }

// These would upset a careless CSV or email, and there are few enough that parts often share one.
const odd_names: List<Text> = [
  "Coins",
  " Maps ",
  `Tiles, "large"`,
  "=1+1",
  "Dés | 骰子",
  "Quantity: 7",
]

// A game that can be finished. Its parts often share a job, and some aren't ordered at all.
pub fn drawn_game(seed: u64) -> Project {
  var rng = random.new(seed), project = with_parts([])
  fewest = 1 + rng.below(12)
  project.players = Players { fewest, most: fewest + rng.below(13 - fewest) }
  project.card_sheet = CardSheet.all[rng.below(CardSheet.all.size)]
  (project.margin, project.bleed) = (3 + rng.below(28), 1 + rng.below(10))
  project.box = GameBox { length: 250 + rng.below(200), width: 250 + rng.below(200), depth: 60 }
  project.rulebook_pages = 8 * rng.below(3)

  var runs: List<PrintRun> = PrintRun.all
  rng.shuffle(edit runs)
  project.print_runs = runs[..1 + rng.below(3)]

  for _ in 0..=rng.below(8) {
    project.parts.push(Part {
      id: project.unused_id(),
      name: odd_names[rng.below(odd_names.size)],
      design: drawn_design(edit rng),
      need: drawn_need(edit rng),
      listed: if rng.below(2) == 0 { none } else { rng.below(60) },
    })
  }

  if project.ordered_parts().is_empty() { project.parts[0].listed = 1 }
  project.board_sheet = BoardSheet.all[rng.below(BoardSheet.all.size)]
  for edit part in project.parts { part.is_in_colors = rng.below(3) == 0 }
  project.color_names[rng.below(12)] = odd_names[rng.below(odd_names.size)]
  if rng.below(2) == 0 { project.color_count = 1 + rng.below(12) }
  project
}

fn drawn_design(edit rng: Rng) -> Design {
  thickness = Thickness.all[rng.below(2)]
  match rng.below(6) {
    0 | 1 => {
      (width, height) = [(63, 88), (88, 63), (85, 155), (155, 85)][rng.below(4)]
      :deck(Deck { width, height, stock: CardStock.all[rng.below(2)] })
    }
    2 | 3 => :tokens(Tokens {
      shape: Shape.all[rng.below(3)],
      width: 10 + rng.below(80),
      height: 10 + rng.below(80),
      thickness,
    })
    4 => :board(Board { width: 100 + rng.below(400), height: 100 + rng.below(400), thickness })
    else => bits_of(1 + rng.below(60), 1 + rng.below(60), 1 + rng.below(60))
  }
}

fn drawn_need(edit rng: Rng) -> Need {
  var need = Need { shared: rng.below(2) * rng.below(40), per_player: rng.below(3) }
  for _ in 0..rng.below(3) { need.exceptions[1 + rng.below(12)] = rng.below(70) }
  need
}
