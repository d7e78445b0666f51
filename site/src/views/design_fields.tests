import test_tabs { css, open_tab }
import ../rules/game_box { GameBox, StockBox }
import ../rules/project { Project }
import ../rules/sample { bits_of, with_parts }
import ./readings { column_of, rows_of }
import ./steps { enter, finish_example, finish_request, go_to, open_game }

with test_tabs

test "each field of each kind of part reaches the specification" {
  tab = open_tab("/")
  tab.click("Edit Voyage cards")
  enter(tab, "Width (mm)", "60")
  enter(tab, "Height (mm)", "95")
  tab.type("Card stock", "black_core")
  tab.click("Done")

  tab.click("Edit Coins")
  tab.click("Rectangle")
  enter(tab, "Width (mm)", "24")
  enter(tab, "Height (mm)", "18")
  tab.type("Thickness", "chunky")
  tab.click("Done")

  tab.click("Edit Player mats")
  enter(tab, "Open width (mm)", "400")
  enter(tab, "Open height (mm)", "150")
  tab.type("Thickness", "thin")
  tab.type("Fold", "halves")
  tab.click("Done")

  tab.click("Edit Ships")
  tab.type("Material", "metal")
  enter(tab, "Length (mm)", "12")
  enter(tab, "Width (mm)", "60")
  enter(tab, "Thickness (mm)", "1")
  tab.click("Done")

  finish_example(tab)
  rows = rows_of(tab, :components)
  expect [0, 3, 7, 8].map(position => rows[position].join(" | ")) == [
    "Voyage cards | deck | 60 × 95 mm | 330 gsm black core | 92",
    "Coins | tokens | 24 × 18 mm | 3 mm punchboard | 70",
    "Player mats | board | 400 × 150 mm, folded in half to 200 × 150 mm | 1 mm board | 5",
    "Ships | bits | up to 12 × 60 × 1 mm | Metal | 55",
  ]
}

test "each side of a bit is from 1 to 60 mm" {
  (tab, field) = (open_tab("/"), each("Length (mm)", "Width (mm)", "Thickness (mm)"))
  tab.click("Edit Ships")
  enter(tab, field, each("0", "61"))
  expect tab.has_text(css(".toast"), "“{field}” takes a whole number from 1 to 60")
  expect tab.is_visible("up to 18 × 14 × 10 mm")
}

test "rods can be ordered in any box that they lie flat in" {
  rods = with_parts([(bits_of(5, 60, 20), 2)])
  for (box, height) in [
    (StockBox.pocket.inside(), "about 5.8 mm"),
    (GameBox { length: 60, width: 40, depth: 10 }, "about 7 mm"),
  ] {
    tab = open_game(Project { ..rods, box })
    finish_request(tab)
    expect tab.is_visible(height)
    expect column_of(tab, :components, "Size") == ["up to 5 × 60 × 20 mm"]
  }

  tab = open_game(Project { ..rods, box: GameBox { length: 59, width: 59, depth: 100 } })
  go_to(tab, "Request")
  expect tab.is_disabled("Finish the request") and tab.is_visible("Part 1 won't fit in the box")
}
