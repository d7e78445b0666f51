// The empty spaces on a sheet, and which of the waiting pieces each one gets.
import ../layout { Batch, Sheet }
import ../outline { Outline }

// The end of a row, or the space under one. Either kind reaches to the right margin. No batch
// before `first_batch` has a piece for it.
pub data Space { sheet: Size, left: Size, top: Size, bottom: Int, first_batch: Size }

pub fn Space.whole(number: Size, sheet: Sheet) -> Space {
  bottom = sheet.outline.height - sheet.margin
  Space { sheet: number, left: sheet.margin, top: sheet.margin, bottom, first_batch: 0 }
}

pub fn Space.holds(self, piece: Outline, sheet: Sheet) -> Bool {
  @top + piece.height + 2 * sheet.bleed <= @bottom
    and @left + piece.width + 2 * sheet.bleed <= sheet.outline.width - sheet.margin
}

// The pieces that have no spot yet, turned as they'll lie. `first` and `least` keep a large order
// quick, since they spare most spaces a search through the batches.
pub type Waiting { pub readonly batches: List<Batch>, first: Size, least: Outline }
  claim @first <= @batches.size and (every i in 0..@first { @batches[i].count == 0 })
  claim @first == @batches.size or @batches[@first].count > 0
  claim every batch in @batches {
    if batch.count > 0 {
      @least.width <= batch.outline.width and @least.height <= batch.outline.height
    }
  }

pub fn Waiting.new(take batches: List<Batch>) -> Waiting {
  claim result.batches == old batches

  outlines = batches.filter(batch => batch.count > 0).map(batch => batch.outline)
  least = Outline {
    width: outlines.map(outline => outline.width).min() else 1,
    height: outlines.map(outline => outline.height).min() else 1,
  }

  first = batches.find_where(batch => batch.count > 0) else batches.size
  Waiting { batches, first, least }
}

pub fn Waiting.is_empty(self) -> Bool {
  claim result == (every batch in @batches { batch.count == 0 })

  @first == @batches.size
}

// The first batch that has a piece for the space.
pub fn Waiting.first_for(self, space: Space, sheet: Sheet) -> Size? {
  claim if result is some(found) {
    found < @batches.size and has_piece_for(@batches[found], space, sheet)
  }

  claim every i in space.first_batch..(result else @batches.size) {
    not has_piece_for(@batches[i], space, sheet)
  }

  if not space.holds(@least, sheet) { return none }
  for i in max(@first, space.first_batch)..@batches.size {
    if @batches[i].count > 0 and space.holds(@batches[i].outline, sheet) { return i }
  }

  none
}

pub spec fn has_piece_for(batch: Batch, space: Space, sheet: Sheet) -> Bool {
  batch.count > 0 and space.holds(batch.outline, sheet)
}

pub fn Waiting.remove_one(edit self, index: Size) {
  require index < @batches.size and @batches[index].count > 0
  claim @batches.size == old @batches.size
  claim every i, batch in old @batches {
    @batches[i].outline == batch.outline
      and @batches[i].count == batch.count - (if i == index { 1 } else { 0 })
  }

  @batches[index].count -= 1
  if @batches[index].count == 0 { self = Waiting(@batches) }
}
