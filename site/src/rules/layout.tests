const poker_card = Outline { width: 63, height: 88 }

fn sheet_of(width: Int, height: Int, margin: Allowance = 8, bleed: Allowance = 3) -> Sheet {
  Sheet { outline: Outline { width, height }, margin, bleed }
}

fn cards(count: Size) -> Batch { Batch { part_id: 1, outline: poker_card, count } }

fn squares(side: Int, count: Size) -> Batch {
  Batch { part_id: side, outline: Outline { width: side, height: side }, count }
}

test "the 55th card starts a second sheet" {
  sheet = sheet_of(650, 590)
  expect sheet.capacity(poker_card) == 54
  counts = [0, 1, 54, 55, 108, 110].map(count => lay_out([cards(count)], sheet).sheet_count)
  expect counts == [0, 1, 1, 2, 2, 3]
}

// Nine cards with their bleed are 621 wide, and six are 564 high.
test "a millimeter of margin or bleed can cost a row" {
  expect sheet_of(637, 580).capacity(poker_card) == 54
  expect sheet_of(636, 580).capacity(poker_card) == 48
  expect sheet_of(637, 580, margin: 9).capacity(poker_card) == 48
  expect sheet_of(637, 580, bleed: 4).capacity(poker_card) == 6 * 7
}

test "a piece is turned when that fits more, or is the only way" {
  expect lay_out([cards(54)], sheet_of(590, 650)).spots.all(spot => spot.outline.width == 88)
  expect sheet_of(110, 85).holds(poker_card)
  expect not sheet_of(109, 85).holds(poker_card) and not sheet_of(110, 84).holds(poker_card)
  expect sheet_of(10, 10).capacity(poker_card) == 0
}

test "rows are filled from the left, tallest pieces first" {
  layout = lay_out([squares(10, 4), squares(30, 2)], sheet_of(110, 70, margin: 5, bleed: 1))
  expect layout.spots.map(spot => (layout.part_at(spot), spot.x, spot.y))
    == [(30, 6, 6), (30, 38, 6), (10, 70, 6), (10, 82, 6), (10, 94, 6), (10, 6, 38)]
  expect layout.sheet_count == 1
}

type Side = Int where 1 <= it <= 120

test "pieces of one size fill each sheet before the next" (
  width: Side,
  height: Side,
  a: u8,
  b: u8,
) {
  outline = Outline { width, height }
  sheet = sheet_of(320, 450)
  layout = lay_out([a, b].map(count => Batch { part_id: 1, outline, count }), sheet)
  columns_by_rows = (304 / (width + 6)) * (434 / (height + 6))
  turned = (304 / (height + 6)) * (434 / (width + 6))
  expect layout.sheet_count == (Int(a) + b).ceil_div(max(columns_by_rows, turned))
}
