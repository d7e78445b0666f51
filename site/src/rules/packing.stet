// Estimates how high a game stands in its box, as layers from the bottom up. Boards and punchboards
// lie flat, decks and bags stand side by side on them, and the rulebook goes on top.
// Heights are in microns, unless a name says mm, and lengths along the floor are in millimeters.
import ./game_box { GameBox }
import ./layout { Batch, Sheet }
import ./outline { Outline }
import ./parts { Bits, Board, Part, microns_per_mm }
import ./printing { Job }
import ./project { Project }

// A deck or a bag that's higher than its limit is divided into several.
const deck_limit_mm = 35
const bag_limit_mm = 25
const lowest_limit_mm = 10

const bag_side = 80
const rulebook_leaf_height = 120
const rulebook_play = 10

pub type Contents = board | punchboards | decks_and_bags | rulebook

// A pile, a deck or a bag. `lift` is how far it stands above the bottom of its layer.
pub data Block { part_id: Int?, x: Int, y: Int, outline: Outline, lift: Int = 0, height: Int }

pub data Layer { contents: Contents, label: Text, height: Int, blocks: List<Block> }

// The contents either leave some of the box's depth to spare, or stand above it.
pub type Lid = closes(spare: Int) | stays_open(excess: Int)

// A game as it stands in its box. The page, the checks, the fixes and the specification all take
// the height and the lid from this, so they can't disagree.
pub type Stack { pub readonly layers: List<Layer>, pub readonly height: Int, pub readonly lid: Lid }

// A part is left out if it can't go in the box at all, or if it's tokens that no punchboard holds.
pub fn is_packed(part: Part, project: Project) -> Bool {
  is_unpunchable = part.design is :tokens(_) and printing.is_oversized(part, project)
  project.box.holds(part.design) and not is_unpunchable
}

pub fn stack(project: Project, jobs: [Job]) -> Stack {
  layers = layers_of(project, jobs)
  (height, depth) = (total_height(layers), project.box.depth_microns())
  lid = if height <= depth { Lid.closes(depth - height) } else { Lid.stays_open(height - depth) }
  Stack { layers, height, lid }
}

fn layers_of(project: Project, jobs: [Job]) -> List<Layer> {
  packed = project.ordered_parts().filter(part => is_packed(part, project))
  var found = jobs.filter_map(job => punchboard_layer(job))
  for part in packed {
    if part.design is :board(board) { found.push(board_layer(part, board, project)) }
  }

  rulebook = rulebook_layer(project)
  room = project.box.depth_microns() - total_height(found) - rulebook.height
  found.push(divide_to_fit(packed, project, room))
  found.push(rulebook)
  found.filter(layer => layer.height > 0)
}

pub fn total_height(layers: [Layer]) -> Int { layers.sum(layer => layer.height) }

// The box's floor is laid out in plain rows, as a sheet from which nothing is trimmed off.
fn floor_of(box: GameBox) -> Sheet { Sheet { outline: box.floor(), margin: 0, bleed: 0 } }

fn centered_pile(outline: Outline, play: Int, height: Int) -> Block {
  Block { part_id: none, x: play / 2, y: play / 2, outline, height }
}

fn punchboard_layer(job: Job) -> Layer? {
  :punchboard(thickness) = job.stock else return none
  count = job.layout.sheet_count
  height = count * thickness.microns
  Layer {
    contents: :punchboards,
    label: "{count.with_noun("punchboard", "punchboards")} of {thickness.label}",
    height,
    blocks: [centered_pile(job.layout.sheet.outline, printing.punchboard_play, height)],
  }
}

// Boards that are small enough lie in several piles, which are as even as they can be.
fn board_layer(part: Part, board: Board, project: Project) -> Layer {
  (count, floor) = (part.ordered(project.lineup()), floor_of(project.box))
  piles = min(count, floor.capacity(board.folded()))
  spots = layout.lay_out_plainly(
    [Batch { part_id: part.id, outline: board.folded(), count: piles }],
    floor,
  ).spots
  var blocks = List<Block>()
  for pile, spot in spots {
    height = (count - pile).ceil_div(piles) * board.folded_microns()
    blocks.push(Block { part_id: part.id, x: spot.x, y: spot.y, outline: spot.outline, height })
  }

  Layer { contents: :board, label: part.title(), height: blocks[0].height, blocks }
}

// Decks and bags are divided further if that gets them into the room that the other layers leave.
// A box tries every limit that a shallower one does, and so closes whenever that would.
fn divide_to_fit(packed: [Part], project: Project, room: Int) -> Layer {
  usual_limit_mm = min(deck_limit_mm, project.box.depth)
  usual = deck_and_bag_layer(divide(packed, project, usual_limit_mm), project.box)
  if usual.height <= room { return usual }

  for limit_mm in reverse lowest_limit_mm..usual_limit_mm {
    all_bundles = divide(packed, project, limit_mm)

    // A large order is slow to lay out, and there's no need if its volume alone is too much.
    if all_bundles.sum(bundles => bundles.volume()) > room * project.box.floor().area() { continue }
    layer = deck_and_bag_layer(all_bundles, project.box)
    if layer.height <= room { return layer }
  }

  usual
}

// The equal decks or bags that one part is packed as.
data Bundles { batch: Batch, height: Int }

fn Bundles.volume(self) -> Int { @batch.count * @batch.outline.area() * @height }

fn divide(packed: [Part], project: Project, limit_mm: Int) -> List<Bundles> {
  packed.filter_map(part => bundles_of(part, project, limit_mm))
}

fn bundles_of(part: Part, project: Project, limit_mm: Int) -> Bundles? {
  count = part.ordered(project.lineup())
  match part.design {
    :deck(deck) => {
      decks = count.ceil_div(limit_mm * microns_per_mm / deck.stock.microns)
      Bundles {
        batch: Batch { part_id: part.id, outline: part.design.outline(), count: decks },
        height: count.ceil_div(decks) * deck.stock.microns,
      }
    }
    :bits(bits) => bags_of(part.id, bits, count, project.box, limit_mm)
    :tokens(_) | :board(_) => none
  }
}

// Loose bits are taken to need their three sides multiplied, and a quarter more for the gaps.
fn bags_of(part_id: Int, bits: Bits, count: Int, box: GameBox, limit_mm: Int) -> Bundles {
  outline = Outline { width: min(bag_side, box.length), height: min(bag_side, box.width) }
  volume = bits.length * bits.width * bits.thickness
  heaped = (count * volume * microns_per_mm * 5).ceil_div(4 * outline.area())
  bags = min(count, heaped.ceil_div(min(bag_limit_mm, limit_mm) * microns_per_mm))
  Bundles {
    batch: Batch { part_id, outline, count: bags },
    height: max(heaped.ceil_div(bags), bits.shortest_side() * microns_per_mm),
  }
}

// When the floor is full, the rest start another level, on top of the highest below.
fn deck_and_bag_layer(all_bundles: [Bundles], box: GameBox) -> Layer {
  placed = layout.lay_out_plainly(all_bundles.map(bundles => bundles.batch), floor_of(box))
  heights = Map.of(all_bundles, bundles => (bundles.batch.part_id, bundles.height))
  var blocks = List<Block>(), level = 0, lift = 0, top = 0
  for spot in placed.spots {
    if spot.sheet > level { (level, lift) = (spot.sheet, top) }
    part_id = placed.part_at(spot)
    height = heights.get(part_id) else panic("every bundle has a height")
    blocks.push(Block { part_id, x: spot.x, y: spot.y, outline: spot.outline, lift, height })
    top = max(top, lift + height)
  }

  Layer { contents: :decks_and_bags, label: "Decks and bags", height: top, blocks }
}

pub fn rulebook_outline(box: GameBox) -> Outline {
  Outline { width: box.length - rulebook_play, height: box.width - rulebook_play }
}

fn rulebook_layer(project: Project) -> Layer {
  height = project.rulebook_pages.ceil_div(2) * rulebook_leaf_height
  blocks: List<Block> = [centered_pile(rulebook_outline(project.box), rulebook_play, height)]
  Layer { contents: :rulebook, label: "Rulebook", height, blocks }
}
