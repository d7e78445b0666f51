import random
import ./model { slow_spots }

const poker_card = Outline { width: 63, height: 88 }

fn sheet_of(width: Int, height: Int, margin: Allowance = 8, bleed: Allowance = 3) -> Sheet {
  Sheet { outline: Outline { width, height }, margin, bleed }
}

fn cards(count: Size) -> Batch { Batch { part_id: 1, outline: poker_card, count } }

fn squares(side: Int, count: Size) -> Batch {
  Batch { part_id: side, outline: Outline { width: side, height: side }, count }
}

test "the 55th card starts a second sheet" {
  sheet = sheet_of(650, 590)
  expect sheet.capacity(poker_card) == 54
  counts = [0, 1, 54, 55, 108, 110].map(count => lay_out([cards(count)], sheet).sheet_count)
  expect counts == [0, 1, 1, 2, 2, 3]
}

// Nine cards with their bleed are 621 wide, and six are 564 high.
test "a millimeter of margin or bleed can cost a row" {
  expect sheet_of(637, 580).capacity(poker_card) == 54
  expect sheet_of(636, 580).capacity(poker_card) == 48
  expect sheet_of(637, 580, margin: 9).capacity(poker_card) == 48
  expect sheet_of(637, 580, bleed: 4).capacity(poker_card) == 6 * 7
}

test "a piece is turned when that fits more, or is the only way" {
  expect lay_out([cards(54)], sheet_of(590, 650)).spots.all(spot => spot.outline.width == 88)
  expect sheet_of(110, 85).holds(poker_card)
  expect not sheet_of(109, 85).holds(poker_card) and not sheet_of(110, 84).holds(poker_card)
  expect sheet_of(10, 10).capacity(poker_card) == 0
}

fn corners(layout: Layout) -> List<(Int, Int, Int)> {
  layout.spots.map(spot => (layout.part_at(spot), spot.x, spot.y))
}

test "rows are filled from the left, tallest pieces first" {
  (batches, sheet) = ([squares(10, 4), squares(30, 2)], sheet_of(110, 70, margin: 5, bleed: 1))
  (filled, plain) = (lay_out(batches, sheet), lay_out_plainly(batches, sheet))
  expect corners(filled)
    == [(30, 6, 6), (30, 38, 6), (10, 70, 6), (10, 82, 6), (10, 94, 6), (10, 70, 18)]
  expect corners(plain)
    == [(30, 6, 6), (30, 38, 6), (10, 70, 6), (10, 82, 6), (10, 94, 6), (10, 6, 38)]
  expect filled.sheet_count == 1 and plain.sheet_count == 1
}

type Side = Int where 1 <= it <= 120

test "pieces of one size fill each sheet before the next" (
  width: Side,
  height: Side,
  a: u8,
  b: u8,
) {
  outline = Outline { width, height }
  sheet = sheet_of(320, 450)
  layout = lay_out([a, b].map(count => Batch { part_id: 1, outline, count }), sheet)
  columns_by_rows = (304 / (width + 6)) * (434 / (height + 6))
  turned = (304 / (height + 6)) * (434 / (width + 6))
  expect layout.sheet_count == (Int(a) + b).ceil_div(max(columns_by_rows, turned))
}

// A few sizes of piece, on a sheet that holds some of each. Coarse sizes often tie or fit exactly.
fn drawn_job(seed: u64) -> (List<Batch>, Sheet) {
  var rng = random.new(seed)
  unit = [1, 5, 10][rng.below(3)]
  sheet = sheet_of(
    140 + unit * rng.below(160 / unit),
    140 + unit * rng.below(160 / unit),
    margin: 5 * rng.below(3),
    bleed: [0, 3, 5][rng.below(3)],
  )
  var batches = List<Batch>()
  for part_id in 0..=rng.below(6) {
    steps = [30, 60, 110][rng.below(3)] / unit
    outline = Outline {
      width: unit * (1 + rng.below(steps)),
      height: unit * (1 + rng.below(steps)),
    }

    batches.push(Batch { part_id, outline, count: rng.below(30) })
  }

  (batches, sheet)
}

test "each piece takes the first empty space that holds it" (seed: u64) {
  (batches, sheet) = drawn_job(seed)
  layout = lay_out(batches, sheet)
  spots = layout.spots.map(spot => (layout.part_at(spot), spot.sheet, spot.x, spot.y, spot.outline))
  expect spots.sorted_by(spot => (spot.1, spot.3, spot.2))
    == slow_spots(batches, sheet).sorted_by(spot => (spot.1, spot.3, spot.2))
}

test "filling the spaces never takes more sheets than plain rows do" (seed: u64) {
  (batches, sheet) = drawn_job(seed)
  expect lay_out(batches, sheet).sheet_count <= lay_out_plainly(batches, sheet).sheet_count
}

test "pieces of one size lie just as they do in plain rows" (
  width: Side,
  height: Side,
  a: u8,
  b: u8,
) {
  batches = [a, b].map(count => Batch { part_id: count, outline: Outline { width, height }, count })
  expect lay_out(batches, sheet_of(320, 450)).spots
    == lay_out_plainly(batches, sheet_of(320, 450)).spots
}
