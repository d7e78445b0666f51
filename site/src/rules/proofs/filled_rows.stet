// What holds at each turn of the loop in fill_spaces.
part of layout

// Each piece either has a spot or is waiting.
spec fn is_shared_out(batches: [Batch], spots: [Spot], waiting: [Batch], sheet: Sheet) -> Bool {
  waiting.size == batches.size
    and (every i, batch in batches {
      spots.count(spot => spot.batch == i) + waiting[i].count == batch.count
        and is_same_size(waiting[i].outline, batch.outline)
        and sheet.holds_upright(waiting[i].outline)
    })
}

spec fn are_sound(spots: [Spot], batches: [Batch], sheet_count: Int, sheet: Sheet) -> Bool {
  (every spot in spots {
    spot.sheet < sheet_count
      and is_inside_margins(spot, sheet)
      and spot.batch < batches.size
      and is_same_size(spot.outline, batches[spot.batch].outline)
  })
    and (every number in 0..sheet_count {
      any spot in spots { spot.sheet == number }
    })
    and (every later in 0..spots.size {
      every earlier in 0..later { are_apart(spots[earlier], spots[later], sheet.bleed) }
    })
}

// The spaces are on the latest sheet, one above another, and each comes after every piece.
spec fn are_empty(open: [Space], spots: [Spot], sheet_count: Int, sheet: Sheet) -> Bool {
  (every space in open {
    space.sheet == sheet_count - 1
      and space.left >= sheet.margin
      and sheet.margin <= space.top <= space.bottom <= sheet.outline.height - sheet.margin
      and (every spot in spots { comes_before(spot, space, sheet.bleed) })
  })
    and (every higher in 0..open.size {
      every lower in 0..higher { open[higher].bottom <= open[lower].top }
    })
}

spec fn comes_before(spot: Spot, space: Space, bleed: Int) -> Bool {
  (right, bottom) = (spot.x + spot.outline.width + bleed, spot.y + spot.outline.height + bleed)
  spot.sheet < space.sheet
    or (spot.sheet == space.sheet
      and spot.y - bleed <= space.top
      and (right <= space.left or bottom <= space.top))
}

spec fn are_passed_over(open: [Space], waiting: [Batch], sheet: Sheet) -> Bool {
  every space in open {
    every i, batch in waiting {
      i >= space.first_batch or not spaces.has_piece_for(batch, space, sheet)
    }
  }
}

// Wherever a waiting piece could go on the sheets so far, it would be in one of the spaces.
spec fn has_every_vacancy(
  open: [Space],
  spots: [Spot],
  waiting: [Batch],
  sheet_count: Int,
  sheet: Sheet,
) -> Bool {
  every place: Spot {
    if is_wanted(place, waiting) and place.sheet < sheet_count and is_vacant(place, spots, sheet) {
      any space in open { is_in(place, space, sheet.bleed) }
    }
  }
}

spec fn is_wanted(place: Spot, waiting: [Batch]) -> Bool {
  any batch in waiting { batch.count > 0 and batch.outline == place.outline }
}

spec fn is_in(place: Spot, space: Space, bleed: Int) -> Bool {
  place.sheet == space.sheet
    and place.x - bleed == space.left
    and place.y - bleed >= space.top
    and place.y + place.outline.height + bleed <= space.bottom
}

// If the pieces are alike, those with spots and those that the spaces would hold fill the sheets.
spec fn is_grid_so_far(
  piece: Outline,
  spots: [Spot],
  waiting: [Batch],
  open: [Space],
  sheet_count: Int,
  sheet: Sheet,
) -> Bool {
  per_sheet = grid_size(piece.width, piece.height, sheet)
  room = open.sum(space => room_in(space, piece, sheet))
  (every batch in waiting { batch.outline == piece })
    and (every spot in spots { spot.outline == piece })
    and 0 <= room < per_sheet
    and spots.size + room == sheet_count * per_sheet
}

// How many such pieces a space holds, in rows.
spec fn room_in(space: Space, piece: Outline, sheet: Sheet) -> Int {
  claim result >= 0

  if not space.holds(piece, sheet) { return 0 }
  ((sheet.outline.width - sheet.margin - space.left) / (piece.width + 2 * sheet.bleed))
    * ((space.bottom - space.top) / (piece.height + 2 * sheet.bleed))
}

// A piece takes the room of just one, and leaves the rest under its row and at the end of it.
proof fn takes_room_of_one(space: Space, piece: Outline, sheet: Sheet, under: Space, end: Space) {
  require space.holds(piece, sheet)
  require under.left == space.left and under.bottom == space.bottom
  require end.left == space.left + piece.width + 2 * sheet.bleed and end.top == space.top
  require under.top == end.bottom == space.top + piece.height + 2 * sheet.bleed
  claim room_in(space, piece, sheet)
    == 1 + room_in(under, piece, sheet) + room_in(end, piece, sheet)

  spec (width, height) = (piece.width + 2 * sheet.bleed, piece.height + 2 * sheet.bleed)
  spec columns = (sheet.outline.width - sheet.margin - space.left) / width
  spec rows = (space.bottom - space.top) / height
  prove (sheet.outline.width - sheet.margin - end.left) / width == columns - 1
  prove (under.bottom - under.top) / height == rows - 1

  // The rows below are whole, and the piece's own is one short.
  prove room_in(under, piece, sheet) == columns * (rows - 1)
  prove room_in(end, piece, sheet) == columns - 1
}
