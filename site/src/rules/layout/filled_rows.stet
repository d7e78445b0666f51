// The layout of the printing sheets, where small pieces fill the spaces that large ones leave.
part of layout

import ./spaces { Space, Waiting }

// Each piece takes the first empty space that holds it, and the tallest go first.
pub fn lay_out(batches: [Batch], sheet: Sheet) -> Layout {
  require batches.all(batch => sheet.holds(batch.outline))
  claim result.sheet == sheet and is_permutation(result.batches, batches)
  claim skips_no_space(result.spots, sheet)
  claim if are_alike(batches) { is_grid_of(batches[0].outline, result) }

  fill_spaces(tallest_first(batches, sheet), sheet)
}

// Gives each space in turn to the first waiting piece that it holds. That comes to the same as
// giving each piece its first space, and no space is looked at twice.
fn fill_spaces(batches: [Batch], sheet: Sheet) -> Layout {
  require batches.all(batch => sheet.holds(batch.outline))
  claim result.sheet == sheet and result.batches == batches
  claim skips_no_space(result.spots, sheet)
  claim if are_alike(batches) { is_grid_of(batches[0].outline, result) }

  var waiting =
    Waiting(batches.map(batch => Batch { ..batch, outline: sheet.best_way_round(batch.outline) }))
  var spots = List<Spot>(), sheet_count: Size = 0

  // What's left of the latest sheet, from the bottom up.
  var open = List<Space>()
  while not waiting.is_empty() {
    invariant is_shared_out(batches, spots, waiting.batches, sheet)
    invariant are_sound(spots, batches, sheet_count, sheet)
    invariant are_empty(open, spots, sheet_count, sheet)
    invariant are_passed_over(open, waiting.batches, sheet)
    invariant has_every_vacancy(open, spots, waiting.batches, sheet_count, sheet)
    invariant skips_no_space(spots, sheet)
    invariant if are_alike(batches) {
      is_grid_so_far(
        sheet.best_way_round(batches[0].outline),
        spots,
        waiting.batches,
        open,
        sheet_count,
        sheet,
      )
    }

    space = open.pop() else Space.whole(sheet_count, sheet)
    sheet_count = space.sheet + 1
    batch = waiting.first_for(space, sheet) else continue
    outline = waiting.batches[batch].outline
    (x, y) = (space.left + sheet.bleed, space.top + sheet.bleed)
    (right, bottom) = (x + outline.width + sheet.bleed, y + outline.height + sheet.bleed)
    spots.push(Spot { batch, sheet: space.sheet, x, y, outline })
    waiting.remove_one(batch)

    // The end of the piece's row is filled before any space under it.
    under = Space { ..space, top: bottom, first_batch: batch }
    end = Space { ..space, left: right, bottom, first_batch: batch }
    proof takes_room_of_one(space, outline, sheet, under, end)
    if bottom < space.bottom { open.push(under) }
    open.push(end)
  }

  proof spots_add_up(spots, batches, batches.size)
  Layout { sheet, batches, spots, sheet_count }
}

// No piece has gone past an empty space that holds it, on an earlier sheet or higher up its own.
pub spec fn skips_no_space(spots: [Spot], sheet: Sheet) -> Bool {
  every spot in spots {
    every place: Spot {
      if place.outline == spot.outline and is_vacant(place, spots, sheet) {
        place.sheet > spot.sheet or (place.sheet == spot.sheet and place.y >= spot.y)
      }
    }
  }
}

// Whether one more piece could go here, either beginning a row at the margin or carrying one on.
spec fn is_vacant(place: Spot, spots: [Spot], sheet: Sheet) -> Bool {
  is_inside_margins(place, sheet)
    and (every spot in spots { are_apart(spot, place, sheet.bleed) })
    and (place.x - sheet.bleed == sheet.margin
      or (any spot in spots { is_next_in_row(place, spot, sheet.bleed) }))
}

// The place is just to the right of the spot, and reaches neither above nor below it.
spec fn is_next_in_row(place: Spot, spot: Spot, bleed: Int) -> Bool {
  place.sheet == spot.sheet
    and place.x - bleed == spot.x + spot.outline.width + bleed
    and place.y >= spot.y
    and place.y + place.outline.height <= spot.y + spot.outline.height
}

// How many pieces that lie this way fill a sheet, with their bleed and inside the margin.
pub spec fn grid_size(width: Int, height: Int, sheet: Sheet) -> Int {
  require width > 0 and height > 0

  ((sheet.outline.width - 2 * sheet.margin) / (width + 2 * sheet.bleed))
    * ((sheet.outline.height - 2 * sheet.margin) / (height + 2 * sheet.bleed))
}

// The sheets are enough for the pieces, at so many each, and one fewer wouldn't be.
pub spec fn takes_fewest_sheets(placed: Layout, per_sheet: Int) -> Bool {
  (placed.sheet_count - 1) * per_sheet < placed.spots.size <= placed.sheet_count * per_sheet
}

spec fn are_alike(batches: [Batch]) -> Bool {
  batches.size > 0 and every batch in batches { batch.outline == batches[0].outline }
}

// The pieces all lie the better way round, and fill each sheet before the next.
spec fn is_grid_of(piece: Outline, placed: Layout) -> Bool {
  outline = placed.sheet.best_way_round(piece)
  (every spot in placed.spots { spot.outline == outline })
    and takes_fewest_sheets(placed, grid_size(outline.width, outline.height, placed.sheet))
}
