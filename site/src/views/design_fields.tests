import test_tabs { css, open_tab }
import ./steps { enter, finish_example }

with test_tabs

test "each field of each kind of part reaches the specification" {
  tab = open_tab("/")
  tab.click("Edit Voyage cards")
  enter(tab, "Width (mm)", "60")
  enter(tab, "Height (mm)", "95")
  tab.type("Card stock", "black_core")
  tab.click("Done")

  tab.click("Edit Coins")
  tab.click("Rectangle")
  enter(tab, "Width (mm)", "24")
  enter(tab, "Height (mm)", "18")
  tab.type("Thickness", "chunky")
  tab.click("Done")

  tab.click("Edit Player mats")
  enter(tab, "Open width (mm)", "400")
  enter(tab, "Open height (mm)", "150")
  tab.type("Thickness", "thin")
  tab.type("Fold", "halves")
  tab.click("Done")

  tab.click("Edit Ships")
  tab.type("Material", "metal")
  enter(tab, "Longest side (mm)", "12")
  tab.click("Done")

  finish_example(tab)
  rows = [1, 4, 8, 9].map(
    row => tab.texts(css("article > section:first-of-type tbody tr:nth-of-type({row}) td"))
      .join(" | ")
  )
  expect rows == [
    "Voyage cards | deck | 60 × 95 mm | 330 gsm black core | 92",
    "Coins | tokens | 24 × 18 mm | 3 mm punchboard | 70",
    "Player mats | board | 400 × 150 mm, folded in half to 200 × 150 mm | 1 mm board | 5",
    "Ships | bits | up to 12 mm | Metal | 22",
  ]
}
