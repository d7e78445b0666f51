// The game that a first visit opens with. It has gained a fifth player and a larger board since its
// parts list was written, so each main check has something to show.
import ./need { Amount, Need, PlayerCount, Players }
import ./parts { Bits, Board, Deck, Part, Tokens }
import ./project { Project }

const title = "Harbor Lights"
const email = "mara@example.com"

pub fn harbor_lights() -> Project {
  Project {
    title,
    players: Players { fewest: 1, most: 5 },
    parts: decks() + tokens() + boards_and_bits(),
    rulebook_pages: 16,
    print_runs: [:of_1000, :of_2000, :of_5000],
    designer: "Mara Lindqvist",
    email,
  }
}

// It stops being the example once it has a title or an address of its own.
pub fn is_example(project: Project) -> Bool { project.title == title and project.email == email }

fn except_at(count: PlayerCount, amount: Amount) -> Map<PlayerCount, Amount> {
  Map.of([(count, amount)], exception => exception)
}

fn decks() -> List<Part> {
  [
    Part {
      id: 1,
      name: "Voyage cards",
      design: :deck(Deck {}),
      need: Need { shared: 60, per_player: 6 },
      listed: 92,
    },
    Part {
      id: 2,
      name: "Solo rival deck",
      design: :deck(Deck {}),
      need: Need { exceptions: except_at(1, 18) },
      listed: 18,
    },
    Part {
      id: 3,
      name: "Contracts",
      design: :deck(Deck { width: 44, height: 67 }),
      need: Need { shared: 30, per_player: 8 },
      listed: 70,
    },
  ]
}

fn tokens() -> List<Part> {
  [
    Part {
      id: 4,
      name: "Coins",
      design: :tokens(Tokens {}),
      need: Need { shared: 10, per_player: 12 },
      listed: 58,
    },
    Part {
      id: 5,
      name: "Cargo crates",
      design: :tokens(Tokens { shape: :rectangle, width: 30, height: 22 }),
      need: Need { shared: 12, per_player: 6 },
      listed: 45,
    },
    Part {
      id: 6,
      name: "Island tiles",
      design: :tokens(Tokens { shape: :hexagon, width: 52 }),
      need: Need { shared: 9, per_player: 3 },
      listed: 24,
    },
  ]
}

fn boards_and_bits() -> List<Part> {
  [
    Part {
      id: 7,
      name: "Harbor board",
      design: :board(Board { width: 840, height: 560 }),
      need: Need { shared: 1 },
      listed: 1,
    },
    Part {
      id: 8,
      name: "Player mats",
      design: :board(Board { width: 270, height: 140, fold: :flat, thickness: :light }),
      need: Need { per_player: 1 },
      listed: 5,
    },
    Part {
      id: 9,
      name: "Ships",
      design: :bits(Bits { length: 18, width: 14, thickness: 10 }),
      need: Need { per_player: 4, exceptions: except_at(2, 22) },
      listed: 22,
      is_in_colors: true,
    },
  ]
}
