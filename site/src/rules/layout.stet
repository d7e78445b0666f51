// Pieces that are laid out in rows on sheets, and what holds of every such layout. Each of the two
// ways to make one has a file in layout/. Every length is in millimeters.
import ./outline { Outline, is_same_size }

part layout/filled_rows, layout/plain_rows
part proofs/layout, proofs/filled_rows, proofs/plain_rows

pub type Allowance = Int where 0 <= it <= 100

// `margin` is trimmed off each edge of the sheet, and `bleed` off each edge of every piece.
pub data Sheet { outline: Outline, margin: Allowance, bleed: Allowance }

// Some identical pieces, which all belong to one part of the game.
pub data Batch { part_id: Int, outline: Outline, count: Size }

// Where one piece is cut out. `batch` and `sheet` count from 0, and the rest leaves out the bleed.
pub data Spot { batch: Size, sheet: Size, x: Int, y: Int, outline: Outline }

pub type Layout {
  pub readonly sheet: Sheet,
  pub readonly batches: List<Batch>,
  pub readonly spots: List<Spot>,
  pub readonly sheet_count: Size,
}
  // Each batch has exactly as many spots as it has pieces, and they're of its size.
  claim every i, batch in @batches { @spots.count(spot => spot.batch == i) == batch.count }
  claim @spots.size == @batches.sum(batch => batch.count)
  claim every spot in @spots {
    spot.batch < @batches.size and is_same_size(spot.outline, @batches[spot.batch].outline)
  }
  // No piece, with its bleed, reaches into the margin or into another piece's bleed.
  claim every spot in @spots { is_inside_margins(spot, @sheet) }
  claim every later in 0..@spots.size {
    every earlier in 0..later { are_apart(@spots[earlier], @spots[later], @sheet.bleed) }
  }
  // The count takes in every sheet that has a piece, and no blank one.
  claim every spot in @spots { spot.sheet < @sheet_count }
  claim every number in 0..@sheet_count {
    any spot in @spots { spot.sheet == number }
  }

spec fn is_inside_margins(spot: Spot, sheet: Sheet) -> Bool {
  spot.x - sheet.bleed >= sheet.margin
    and spot.y - sheet.bleed >= sheet.margin
    and spot.x + spot.outline.width + sheet.bleed <= sheet.outline.width - sheet.margin
    and spot.y + spot.outline.height + sheet.bleed <= sheet.outline.height - sheet.margin
}

spec fn are_apart(a: Spot, b: Spot, bleed: Int) -> Bool {
  a.sheet != b.sheet
    or a.x + a.outline.width + bleed <= b.x - bleed
    or b.x + b.outline.width + bleed <= a.x - bleed
    or a.y + a.outline.height + bleed <= b.y - bleed
    or b.y + b.outline.height + bleed <= a.y - bleed
}

// Whether there's room for one such piece, either way round.
pub fn Sheet.holds(self, piece: Outline) -> Bool {
  claim result == has_place_for(piece, self)

  // If there's room anywhere, there's room in the top left corner.
  spec corner = Spot {
    batch: 0,
    sheet: 0,
    x: @margin + @bleed,
    y: @margin + @bleed,
    outline: piece,
  }

  // That goes for each way round.
  prove @holds_upright(piece) == is_inside_margins(corner, self)
  prove @holds_upright(piece.turned())
    == is_inside_margins(Spot { ..corner, outline: piece.turned() }, self)
  @holds_upright(piece) or @holds_upright(piece.turned())
}

// The piece can be put somewhere on the sheet, with its bleed inside the margins.
pub spec fn has_place_for(piece: Outline, sheet: Sheet) -> Bool {
  any place: Spot {
    is_same_size(place.outline, piece) and is_inside_margins(place, sheet)
  }
}

fn Sheet.holds_upright(self, piece: Outline) -> Bool {
  edges = 2 * (@margin + @bleed)
  piece.width + edges <= @outline.width and piece.height + edges <= @outline.height
}

// How many such pieces fill a sheet, in rows.
pub fn Sheet.capacity(self, piece: Outline) -> Int { @upright_capacity(@best_way_round(piece)) }

fn Sheet.upright_capacity(self, piece: Outline) -> Int {
  if not @holds_upright(piece) { return 0 }
  columns = (@outline.width - 2 * @margin) / (piece.width + 2 * @bleed)
  rows = (@outline.height - 2 * @margin) / (piece.height + 2 * @bleed)
  columns * rows
}

// Turns a piece if it only fits that way, or if a sheet then holds more of it.
pub fn Sheet.best_way_round(self, piece: Outline) -> Outline {
  claim is_same_size(result, piece)
  claim if @holds(piece) { @holds_upright(result) }

  turned = piece.turned()
  if not @holds_upright(piece) { return turned }
  if not @holds_upright(turned) { return piece }
  if @upright_capacity(turned) > @upright_capacity(piece) { turned } else { piece }
}

// In this order, each row wastes little of its height.
fn tallest_first(batches: [Batch], sheet: Sheet) -> List<Batch> {
  batches.sorted_by(batch => -sheet.best_way_round(batch.outline).height)
}

pub fn Layout.spots_on(self, sheet: Int) -> List<Spot> {
  @spots.filter(spot => spot.sheet == sheet)
}

pub fn Layout.part_at(self, spot: Spot) -> Int { @batches[spot.batch].part_id }
