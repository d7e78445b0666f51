// What holds at each turn of the loop in lay_out_in_order.
part of layout

// The batches before `index` have all their spots, that one has `placed`, and the rest have none.
spec fn is_placed_up_to(index: Int, placed: Int, spots: [Spot], batches: [Batch]) -> Bool {
  every i, batch in batches {
    spots.count(spot => spot.batch == i)
      == (if i < index { batch.count } else if i == index { placed } else { 0 })
  }
}

// A piece is behind the cursor if it's on an earlier sheet, in an earlier row or earlier in this
// row.
spec fn is_behind(spot: Spot, cursor: Cursor, bleed: Int) -> Bool {
  (right, bottom) = (spot.x + spot.outline.width + bleed, spot.y + spot.outline.height + bleed)
  spot.sheet < cursor.sheet
    or (spot.sheet == cursor.sheet
      and (bottom <= cursor.y or (right <= cursor.x and bottom <= cursor.row_bottom)))
}

spec fn is_sound_so_far(spots: [Spot], cursor: Cursor, batches: [Batch], sheet: Sheet) -> Bool {
  cursor.x >= sheet.margin
    and cursor.row_bottom >= cursor.y >= sheet.margin
    and (if spots.is_empty() {
      cursor == Cursor.at_top(0, sheet)
    } else {
      every number in 0..=cursor.sheet {
        any spot in spots { spot.sheet == number }
      }
    })
    and (every spot in spots {
      is_behind(spot, cursor, sheet.bleed)
        and is_inside_margins(spot, sheet)
        and spot.batch < batches.size
        and is_same_size(spot.outline, batches[spot.batch].outline)
    })
    and (every later in 0..spots.size {
      every earlier in 0..later { are_apart(spots[earlier], spots[later], sheet.bleed) }
    })
}
