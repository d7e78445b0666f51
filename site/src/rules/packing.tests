import random
import ./fixes
import ./need { Amount, Need }
import ./parts { Deck, Design, Tokens }
import ./sample { bits_of, cube_of, drawn_game, folded_example, with_parts }

fn stack_of(project: Project) -> Stack { stack(project, printing.jobs(project)) }

fn heights(lines: [(Design, Amount)], box: GameBox) -> List<Int> {
  stack_of(Project { ..with_parts(lines), box, rulebook_pages: 0 }).layers
    .map(layer => layer.height)
}

const roomy = GameBox { length: 290, width: 290, depth: 70 }

test "the example's layers, once its board is folded in six" {
  expect stack_of(folded_example()).layers.map(layer => (layer.label[..], layer.height)) == [
    ("3 punchboards of 2 mm", 6000),
    ("Harbor board", 6 * 2000),
    ("Player mats", 3 * 1500),
    ("Decks and bags", 92 * 310),
    ("Rulebook", 8 * 120),
  ]
}

test "a large deck is divided, and the halves stand side by side if they can" {
  expect heights([(:deck(Deck {}), 112)], roomy) == [112 * 310]
  expect heights([(:deck(Deck {}), 113)], roomy) == [57 * 310]
  expect heights([(:deck(Deck {}), 120)], GameBox { length: 95, width: 70, depth: 70 })
    == [120 * 310]
}

test "a small deck doesn't go back to a gap beside the large ones" {
  lines: List<(Design, Amount)> = [
    (:deck(Deck { width: 200, height: 200 }), 10),
    (:deck(Deck { width: 290, height: 100 }), 20),
    (:deck(Deck { width: 290, height: 190 }), 30),
    (:deck(Deck { width: 50, height: 50 }), 100),
  ]
  expect heights(lines, roomy) == [(10 + 30 + 100) * 310]
}

test "a bag is never lower than one of its bits" {
  expect heights([(cube_of(16), 1)], roomy) == [16_000]

  // 100 cubes of 10 mm and a quarter more are 125,000 mm³, on a floor of 6,400 mm².
  expect heights([(cube_of(10), 100)], roomy) == [19_532]
}

test "bits take their three sides multiplied, in a bag as high as the shortest" {
  rods = bits_of(5, 60, 20)
  expect heights([(rods, 2)], roomy) == [5000]
  expect heights([(bits_of(1, 1, 1), 1)], roomy) == [1000]

  // Two rods and a quarter more are 15,000 mm³, on a floor of 2,400 mm².
  expect heights([(rods, 2)], GameBox { length: 60, width: 40, depth: 10 }) == [6250]
}

test "each thickness of token has its own punchboards" {
  lines: List<(Design, Amount)> = [
    (:tokens(Tokens {}), 101),
    (:tokens(Tokens { thickness: :chunky }), 1),
  ]
  expect heights(lines, roomy) == [2 * 2000, 3000]
}

test "what doesn't fit the box, or isn't ordered, adds no height" {
  expect heights([(:board(Board { fold: :flat }), 1), (:deck(Deck {}), 0)], roomy) == []
}

fn do_blocks_meet(a: Block, b: Block) -> Bool {
  a.x < b.x + b.outline.width
    and b.x < a.x + a.outline.width
    and a.y < b.y + b.outline.height
    and b.y < a.y + a.outline.height
    and a.lift < b.lift + b.height
    and b.lift < a.lift + a.height
}

test "blocks stay inside the box's walls and their layer, and apart" (
  lines: [(Design, u8)],
  box: GameBox,
) {
  project = Project {
    ..with_parts(lines[..min(lines.size, 4)].map(((design, count)) => (design, Amount(count)))),
    box,
  }

  for layer in stack_of(project).layers {
    for i, block in layer.blocks {
      expect block.x + block.outline.width <= box.length
        and block.y + block.outline.height <= box.width
      expect block.lift + block.height <= layer.height
      expect not layer.blocks[..i].any(other => do_blocks_meet(block, other))
    }
  }
}

test "the decks and boards take no less room than their card and board" (
  deck: Deck,
  board: Board,
  cards: Amount,
  boards: u8,
) {
  big = GameBox { length: 700, width: 700, depth: 300 }
  project = Project { ..with_parts([(:deck(deck), cards), (:board(board), boards)]), box: big }
  var solid = 0
  if big.holds(:deck(deck)) {
    solid += cards * deck.width * deck.height * deck.stock.microns
  }

  if big.holds(:board(board)) {
    solid += Int(boards) * board.width * board.height * board.thickness.microns
  }

  expect stack_of(project).height * 700 * 700 >= solid
}

// A few decks and bags, with whatever else a drawn game has, on a floor that they may crowd.
fn crowded_game(seed: u64) -> Project {
  var rng = random.new(seed)
  var project = if seed % 2 == 0 { drawn_game(seed) } else { with_parts([]) }
  for _ in 0..=rng.below(3) {
    design = if rng.below(3) == 0 {
      bits_of(1 + rng.below(25), 1 + rng.below(25), 1 + rng.below(25))
    } else {
      Design.deck(Deck { width: 40 + rng.below(40), height: 60 + rng.below(30) })
    }

    need = Need { shared: 1 + rng.below(200) }
    project.parts.push(Part { id: project.unused_id(), name: "Extra", design, need })
  }

  if seed % 2 == 1 {
    (project.box.length, project.box.width) = (90 + rng.below(200), 90 + rng.below(200))
  }

  project
}

test "a lid that closes also closes on every deeper box" (seed: u64) {
  var project = crowded_game(seed), has_closed = false
  for depth in 10..=120 {
    project.box.depth = depth
    is_closed = fixes.fit_in(project.box, project) is :fits(_)
    expect is_closed or not has_closed
    has_closed = is_closed
  }
}

// A slow model of how high the decks and bags stand, when all are divided at this many millimeters.
fn height_when_split_at(limit: Int, project: Project) -> Int {
  var batches = List<Batch>(), height_of = Map<Int, Int>()
  for part in project.ordered_parts().filter(part => is_packed(part, project)) {
    count = part.ordered(project.lineup())
    var piles = 1, outline = part.design.outline()
    match part.design {
      :deck(deck) => {
        highest = min(limit, min(35, project.box.depth)) * 1000
        while count.ceil_div(piles) * deck.stock.microns > highest { piles += 1 }
        height_of[part.id] = count.ceil_div(piles) * deck.stock.microns
      }
      :bits(bits) => {
        highest = min(limit, min(25, project.box.depth)) * 1000
        outline = Outline { width: min(80, project.box.length), height: min(80, project.box.width) }
        heap = (count * bits.length * bits.width * bits.thickness * 1250).ceil_div(outline.area())
        while heap > piles * highest and piles < count { piles += 1 }
        height_of[part.id] = max(heap.ceil_div(piles), bits.shortest_side() * 1000)
      }
      else => continue
    }

    batches.push(Batch { part_id: part.id, outline, count: piles })
  }

  placed =
    layout.lay_out_plainly(batches, Sheet { outline: project.box.floor(), margin: 0, bleed: 0 })
  List
    .filled_by(placed.sheet_count, level => {
      placed.spots_on(level).filter_map(spot => height_of.get(placed.part_at(spot))).max() else 0
    })
    .sum()
}

test "the usual limit is kept, unless the lid only closes with a lower one" (seed: u64) {
  var project = crowded_game(seed)
  for depth in 10..=80 by 3 {
    project.box.depth = depth
    packed = stack_of(project)
    others = total_height(packed.layers.filter(layer => layer.contents != :decks_and_bags))
    tried = List.filled_by(26, i => others + height_when_split_at(35 - i, project))
    expect packed.height == (tried.first_where(height => height <= depth * 1000) else tried[0])
  }
}
