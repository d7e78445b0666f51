// The layout of the box's floor, which never goes back to a space that it has passed.
part of layout

// Each piece follows the one before it, and the tallest go first.
pub fn lay_out_plainly(batches: [Batch], sheet: Sheet) -> Layout {
  require batches.all(batch => sheet.holds(batch.outline))
  claim result.sheet == sheet and is_permutation(result.batches, batches)

  lay_out_in_order(tallest_first(batches, sheet), sheet)
}

fn lay_out_in_order(batches: [Batch], sheet: Sheet) -> Layout {
  require batches.all(batch => sheet.holds(batch.outline))
  claim result.sheet == sheet and result.batches == batches

  var spots = List<Spot>(), cursor = Cursor.at_top(0, sheet)
  for index, batch in batches {
    outline = sheet.best_way_round(batch.outline)
    for placed in 0..batch.count {
      invariant is_sound_so_far(spots, cursor, batches, sheet)
      invariant is_placed_up_to(index, placed, spots, batches)

      spots.push(cursor.place(index, outline, sheet))
    }
  }

  proof spots_add_up(spots, batches, batches.size)
  Layout { sheet, batches, spots, sheet_count: if spots.is_empty() { 0 } else { cursor.sheet + 1 } }
}

// Where the next piece's bleed may begin, and how far down the current row reaches.
data Cursor { sheet: Size, x: Int, y: Int, row_bottom: Int }

fn Cursor.at_top(number: Size, sheet: Sheet) -> Cursor {
  Cursor { sheet: number, x: sheet.margin, y: sheet.margin, row_bottom: sheet.margin }
}

// Goes on along the row if there's room, or else starts a new row, or else a new sheet.
fn Cursor.place(edit self, batch: Size, outline: Outline, sheet: Sheet) -> Spot {
  (width, height) = (outline.width + 2 * sheet.bleed, outline.height + 2 * sheet.bleed)
  if @x + width > sheet.outline.width - sheet.margin { (@x, @y) = (sheet.margin, @row_bottom) }
  if @y + height > sheet.outline.height - sheet.margin { self = Cursor.at_top(@sheet + 1, sheet) }

  spot = Spot { batch, sheet: @sheet, x: @x + sheet.bleed, y: @y + sheet.bleed, outline }
  @x += width
  @row_bottom = max(@row_bottom, @y + height)
  spot
}
