// What holds at each turn of the loop in fill_spaces.
part of layout

// Each piece either has a spot or is waiting.
spec fn is_shared_out(batches: [Batch], spots: [Spot], waiting: [Batch], sheet: Sheet) -> Bool {
  waiting.size == batches.size
    and (every i, batch in batches {
      spots.count(spot => spot.batch == i) + waiting[i].count == batch.count
        and is_same_size(waiting[i].outline, batch.outline)
        and sheet.holds_upright(waiting[i].outline)
    })
}

spec fn are_sound(spots: [Spot], batches: [Batch], sheet_count: Int, sheet: Sheet) -> Bool {
  (every spot in spots {
    spot.sheet < sheet_count
      and is_inside_margins(spot, sheet)
      and spot.batch < batches.size
      and is_same_size(spot.outline, batches[spot.batch].outline)
  })
    and (every number in 0..sheet_count {
      any spot in spots { spot.sheet == number }
    })
    and (every later in 0..spots.size {
      every earlier in 0..later { are_apart(spots[earlier], spots[later], sheet.bleed) }
    })
}

// The spaces are on the latest sheet, one above another, and each comes after every piece.
spec fn are_empty(open: [Space], spots: [Spot], sheet_count: Int, sheet: Sheet) -> Bool {
  (every space in open {
    space.sheet == sheet_count - 1
      and space.left >= sheet.margin
      and sheet.margin <= space.top <= space.bottom <= sheet.outline.height - sheet.margin
      and (every spot in spots { comes_before(spot, space, sheet.bleed) })
  })
    and (every higher in 0..open.size {
      every lower in 0..higher { open[higher].bottom <= open[lower].top }
    })
}

spec fn comes_before(spot: Spot, space: Space, bleed: Int) -> Bool {
  (right, bottom) = (spot.x + spot.outline.width + bleed, spot.y + spot.outline.height + bleed)
  spot.sheet < space.sheet
    or (spot.sheet == space.sheet
      and spot.y - bleed <= space.top
      and (right <= space.left or bottom <= space.top))
}

spec fn are_passed_over(open: [Space], waiting: [Batch], sheet: Sheet) -> Bool {
  every space in open {
    every i, batch in waiting {
      i >= space.first_batch or not spaces.has_piece_for(batch, space, sheet)
    }
  }
}

// Wherever a waiting piece could go on the sheets so far, it would be in one of the spaces.
spec fn has_every_vacancy(
  open: [Space],
  spots: [Spot],
  waiting: [Batch],
  sheet_count: Int,
  sheet: Sheet,
) -> Bool {
  every place: Spot {
    if is_wanted(place, waiting) and place.sheet < sheet_count and is_vacant(place, spots, sheet) {
      any space in open { is_in(place, space, sheet.bleed) }
    }
  }
}

spec fn is_wanted(place: Spot, waiting: [Batch]) -> Bool {
  any batch in waiting { batch.count > 0 and batch.outline == place.outline }
}

spec fn is_in(place: Spot, space: Space, bleed: Int) -> Bool {
  place.sheet == space.sheet
    and place.x - bleed == space.left
    and place.y - bleed >= space.top
    and place.y + place.outline.height + bleed <= space.bottom
}

// The spots of the first few batches are as many as those batches' pieces.
proof fn spots_add_up(spots: [Spot], batches: [Batch], few: Int) {
  require 0 <= few <= batches.size
  require every i, batch in batches { spots.count(spot => spot.batch == i) == batch.count }
  claim spots.count(spot => spot.batch < few) == batches[..few].sum(batch => batch.count)

  if few > 0 { spots_add_up(spots, batches, few - 1) }
}
