// Lays pieces out in rows on sheets. Every length is in millimeters.
import ./outline { Outline, is_same_size }
import ./spaces { Space, Waiting }

part proofs/layout

pub type Allowance = Int where 0 <= it <= 100

// `margin` is trimmed off each edge of the sheet, and `bleed` off each edge of every piece.
pub data Sheet { outline: Outline, margin: Allowance, bleed: Allowance }

// Some identical pieces, which all belong to one part of the game.
pub data Batch { part_id: Int, outline: Outline, count: Size }

// Where one piece is cut out. `batch` and `sheet` count from 0, and the rest leaves out the bleed.
pub data Spot { batch: Size, sheet: Size, x: Int, y: Int, outline: Outline }

pub type Layout {
  pub readonly sheet: Sheet,
  pub readonly batches: List<Batch>,
  pub readonly spots: List<Spot>,
  pub readonly sheet_count: Size,
}
  // Each batch has exactly as many spots as it has pieces, and they're of its size.
  claim every i, batch in @batches { @spots.count(spot => spot.batch == i) == batch.count }
  claim @spots.size == @batches.sum(batch => batch.count)
  claim every spot in @spots {
    spot.batch < @batches.size and is_same_size(spot.outline, @batches[spot.batch].outline)
  }
  // No piece, with its bleed, reaches into the margin or into another piece's bleed.
  claim every spot in @spots { is_inside_margins(spot, @sheet) }
  claim every later in 0..@spots.size {
    every earlier in 0..later { are_apart(@spots[earlier], @spots[later], @sheet.bleed) }
  }
  // The count takes in every sheet that has a piece, and no blank one.
  claim every spot in @spots { spot.sheet < @sheet_count }
  claim every number in 0..@sheet_count {
    any spot in @spots { spot.sheet == number }
  }

spec fn is_inside_margins(spot: Spot, sheet: Sheet) -> Bool {
  spot.x - sheet.bleed >= sheet.margin
    and spot.y - sheet.bleed >= sheet.margin
    and spot.x + spot.outline.width + sheet.bleed <= sheet.outline.width - sheet.margin
    and spot.y + spot.outline.height + sheet.bleed <= sheet.outline.height - sheet.margin
}

spec fn are_apart(a: Spot, b: Spot, bleed: Int) -> Bool {
  a.sheet != b.sheet
    or a.x + a.outline.width + bleed <= b.x - bleed
    or b.x + b.outline.width + bleed <= a.x - bleed
    or a.y + a.outline.height + bleed <= b.y - bleed
    or b.y + b.outline.height + bleed <= a.y - bleed
}

// No piece has gone past an empty space that holds it, on an earlier sheet or higher up its own.
pub spec fn skips_no_space(spots: [Spot], sheet: Sheet) -> Bool {
  every spot in spots {
    every place: Spot {
      if place.outline == spot.outline and is_vacant(place, spots, sheet) {
        place.sheet > spot.sheet or (place.sheet == spot.sheet and place.y >= spot.y)
      }
    }
  }
}

// Whether one more piece could go here, either beginning a row at the margin or carrying one on.
spec fn is_vacant(place: Spot, spots: [Spot], sheet: Sheet) -> Bool {
  is_inside_margins(place, sheet)
    and (every spot in spots { are_apart(spot, place, sheet.bleed) })
    and (place.x - sheet.bleed == sheet.margin
      or (any spot in spots { is_next_in_row(place, spot, sheet.bleed) }))
}

// The place is just to the right of the spot, and reaches neither above nor below it.
spec fn is_next_in_row(place: Spot, spot: Spot, bleed: Int) -> Bool {
  place.sheet == spot.sheet
    and place.x - bleed == spot.x + spot.outline.width + bleed
    and place.y >= spot.y
    and place.y + place.outline.height <= spot.y + spot.outline.height
}

// How many pieces that lie this way fill a sheet, with their bleed and inside the margin.
pub spec fn grid_size(width: Int, height: Int, sheet: Sheet) -> Int {
  require width > 0 and height > 0

  ((sheet.outline.width - 2 * sheet.margin) / (width + 2 * sheet.bleed))
    * ((sheet.outline.height - 2 * sheet.margin) / (height + 2 * sheet.bleed))
}

// The sheets are enough for the pieces, at so many each, and one fewer wouldn't be.
pub spec fn takes_fewest_sheets(placed: Layout, per_sheet: Int) -> Bool {
  (placed.sheet_count - 1) * per_sheet < placed.spots.size <= placed.sheet_count * per_sheet
}

spec fn are_alike(batches: [Batch]) -> Bool {
  batches.size > 0 and every batch in batches { batch.outline == batches[0].outline }
}

// The pieces all lie the better way round, and fill each sheet before the next.
spec fn is_grid_of(piece: Outline, placed: Layout) -> Bool {
  outline = placed.sheet.best_way_round(piece)
  (every spot in placed.spots { spot.outline == outline })
    and takes_fewest_sheets(placed, grid_size(outline.width, outline.height, placed.sheet))
}

// Whether there's room for one such piece, either way round.
pub fn Sheet.holds(self, piece: Outline) -> Bool {
  claim result == has_place_for(piece, self)

  // If there's room anywhere, there's room in the top left corner.
  spec corner = Spot {
    batch: 0,
    sheet: 0,
    x: @margin + @bleed,
    y: @margin + @bleed,
    outline: piece,
  }

  // That goes for each way round.
  prove @holds_upright(piece) == is_inside_margins(corner, self)
  prove @holds_upright(piece.turned())
    == is_inside_margins(Spot { ..corner, outline: piece.turned() }, self)
  @holds_upright(piece) or @holds_upright(piece.turned())
}

// The piece can be put somewhere on the sheet, with its bleed inside the margins.
pub spec fn has_place_for(piece: Outline, sheet: Sheet) -> Bool {
  any place: Spot {
    is_same_size(place.outline, piece) and is_inside_margins(place, sheet)
  }
}

fn Sheet.holds_upright(self, piece: Outline) -> Bool {
  edges = 2 * (@margin + @bleed)
  piece.width + edges <= @outline.width and piece.height + edges <= @outline.height
}

// How many such pieces fill a sheet, in rows.
pub fn Sheet.capacity(self, piece: Outline) -> Int { @upright_capacity(@best_way_round(piece)) }

fn Sheet.upright_capacity(self, piece: Outline) -> Int {
  if not @holds_upright(piece) { return 0 }
  columns = (@outline.width - 2 * @margin) / (piece.width + 2 * @bleed)
  rows = (@outline.height - 2 * @margin) / (piece.height + 2 * @bleed)
  columns * rows
}

// Turns a piece if it only fits that way, or if a sheet then holds more of it.
pub fn Sheet.best_way_round(self, piece: Outline) -> Outline {
  claim is_same_size(result, piece)
  claim if @holds(piece) { @holds_upright(result) }

  turned = piece.turned()
  if not @holds_upright(piece) { return turned }
  if not @holds_upright(turned) { return piece }
  if @upright_capacity(turned) > @upright_capacity(piece) { turned } else { piece }
}

// In this order, each row wastes little of its height.
fn tallest_first(batches: [Batch], sheet: Sheet) -> List<Batch> {
  batches.sorted_by(batch => -sheet.best_way_round(batch.outline).height)
}

// Each piece takes the first empty space that holds it, and the tallest go first.
pub fn lay_out(batches: [Batch], sheet: Sheet) -> Layout {
  require batches.all(batch => sheet.holds(batch.outline))
  claim result.sheet == sheet and is_permutation(result.batches, batches)
  claim skips_no_space(result.spots, sheet)
  claim if are_alike(batches) { is_grid_of(batches[0].outline, result) }

  fill_spaces(tallest_first(batches, sheet), sheet)
}

// Gives each space in turn to the first waiting piece that it holds. That comes to the same as
// giving each piece its first space, and no space is looked at twice.
fn fill_spaces(batches: [Batch], sheet: Sheet) -> Layout {
  require batches.all(batch => sheet.holds(batch.outline))
  claim result.sheet == sheet and result.batches == batches
  claim skips_no_space(result.spots, sheet)
  claim if are_alike(batches) { is_grid_of(batches[0].outline, result) }

  var waiting =
    Waiting(batches.map(batch => Batch { ..batch, outline: sheet.best_way_round(batch.outline) }))
  var spots = List<Spot>(), sheet_count: Size = 0

  // What's left of the latest sheet, from the bottom up.
  var open = List<Space>()
  while not waiting.is_empty() {
    invariant is_shared_out(batches, spots, waiting.batches, sheet)
    invariant are_sound(spots, batches, sheet_count, sheet)
    invariant are_empty(open, spots, sheet_count, sheet)
    invariant are_passed_over(open, waiting.batches, sheet)
    invariant has_every_vacancy(open, spots, waiting.batches, sheet_count, sheet)
    invariant skips_no_space(spots, sheet)
    invariant if are_alike(batches) {
      is_grid_so_far(
        sheet.best_way_round(batches[0].outline),
        spots,
        waiting.batches,
        open,
        sheet_count,
        sheet,
      )
    }

    space = open.pop() else Space.whole(sheet_count, sheet)
    sheet_count = space.sheet + 1
    batch = waiting.first_for(space, sheet) else continue
    outline = waiting.batches[batch].outline
    (x, y) = (space.left + sheet.bleed, space.top + sheet.bleed)
    (right, bottom) = (x + outline.width + sheet.bleed, y + outline.height + sheet.bleed)
    spots.push(Spot { batch, sheet: space.sheet, x, y, outline })
    waiting.remove_one(batch)

    // The end of the piece's row is filled before any space under it.
    under = Space { ..space, top: bottom, first_batch: batch }
    end = Space { ..space, left: right, bottom, first_batch: batch }
    proof takes_room_of_one(space, outline, sheet, under, end)
    if bottom < space.bottom { open.push(under) }
    open.push(end)
  }

  proof spots_add_up(spots, batches, batches.size)
  Layout { sheet, batches, spots, sheet_count }
}

// Where the next piece's bleed may begin, and how far down the current row reaches.
data Cursor { sheet: Size, x: Int, y: Int, row_bottom: Int }

fn Cursor.at_top(number: Size, sheet: Sheet) -> Cursor {
  Cursor { sheet: number, x: sheet.margin, y: sheet.margin, row_bottom: sheet.margin }
}

// Goes on along the row if there's room, or else starts a new row, or else a new sheet.
fn Cursor.place(edit self, batch: Size, outline: Outline, sheet: Sheet) -> Spot {
  (width, height) = (outline.width + 2 * sheet.bleed, outline.height + 2 * sheet.bleed)
  if @x + width > sheet.outline.width - sheet.margin { (@x, @y) = (sheet.margin, @row_bottom) }
  if @y + height > sheet.outline.height - sheet.margin { self = Cursor.at_top(@sheet + 1, sheet) }

  spot = Spot { batch, sheet: @sheet, x: @x + sheet.bleed, y: @y + sheet.bleed, outline }
  @x += width
  @row_bottom = max(@row_bottom, @y + height)
  spot
}

// The same rows, but it never goes back to a space that it has passed. This is how things stand in
// the box.
pub fn lay_out_plainly(batches: [Batch], sheet: Sheet) -> Layout {
  require batches.all(batch => sheet.holds(batch.outline))
  claim result.sheet == sheet and is_permutation(result.batches, batches)

  lay_out_in_order(tallest_first(batches, sheet), sheet)
}

fn lay_out_in_order(batches: [Batch], sheet: Sheet) -> Layout {
  require batches.all(batch => sheet.holds(batch.outline))
  claim result.sheet == sheet and result.batches == batches

  var spots = List<Spot>(), cursor = Cursor.at_top(0, sheet)
  for index, batch in batches {
    outline = sheet.best_way_round(batch.outline)
    for placed in 0..batch.count {
      invariant is_sound_so_far(spots, cursor, batches, sheet)
      invariant every i, other in batches {
        spots.count(spot => spot.batch == i)
          == (if i < index { other.count } else if i == index { placed } else { 0 })
      }

      spots.push(cursor.place(index, outline, sheet))
    }
  }

  proof spots_add_up(spots, batches, batches.size)
  Layout { sheet, batches, spots, sheet_count: if spots.is_empty() { 0 } else { cursor.sheet + 1 } }
}

// A piece is behind the cursor if it's on an earlier sheet, in an earlier row or earlier in this
// row.
spec fn is_behind(spot: Spot, cursor: Cursor, bleed: Int) -> Bool {
  (right, bottom) = (spot.x + spot.outline.width + bleed, spot.y + spot.outline.height + bleed)
  spot.sheet < cursor.sheet
    or (spot.sheet == cursor.sheet
      and (bottom <= cursor.y or (right <= cursor.x and bottom <= cursor.row_bottom)))
}

spec fn is_sound_so_far(spots: [Spot], cursor: Cursor, batches: [Batch], sheet: Sheet) -> Bool {
  cursor.x >= sheet.margin
    and cursor.row_bottom >= cursor.y >= sheet.margin
    and (if spots.is_empty() {
      cursor == Cursor.at_top(0, sheet)
    } else {
      every number in 0..=cursor.sheet {
        any spot in spots { spot.sheet == number }
      }
    })
    and (every spot in spots {
      is_behind(spot, cursor, sheet.bleed)
        and is_inside_margins(spot, sheet)
        and spot.batch < batches.size
        and is_same_size(spot.outline, batches[spot.batch].outline)
    })
    and (every later in 0..spots.size {
      every earlier in 0..later { are_apart(spots[earlier], spots[later], sheet.bleed) }
    })
}

pub fn Layout.spots_on(self, sheet: Int) -> List<Spot> {
  @spots.filter(spot => spot.sheet == sheet)
}

pub fn Layout.part_at(self, spot: Spot) -> Int { @batches[spot.batch].part_id }
