import test_tabs { css, open_tab }
import ./steps { enter, go_to }

with test_tabs

test "the layers are listed from the top down, and add up to the height" {
  tab = open_tab("/")
  go_to(tab, "Box")
  expect tab.is_visible("This leaves out Harbor board, which won't fit.")
  tab.click("Fold it in six")
  expect tab.count(css(".alert")) == 0
  expect tab.texts(css(".layers span"))
    == ["Rulebook", "Decks and bags", "Player mats", "Harbor board", "3 punchboards of 2 mm"]
  expect tab.texts(css(".layers b")) == ["1 mm", "28.6 mm", "4.5 mm", "12 mm", "6 mm"]
  expect tab.texts(css(".total > *")) == ["52 mm", "fits in a box 70 mm deep"]
}

test "the drawings have each pile, and the rulebook's top is at the packed height" {
  tab = open_tab("/")
  go_to(tab, "Box")
  tab.click("Fold it in six")
  expect tab.count(css(".exploded [data-contents=board] .top")) == 1 + 2
  expect tab.attribute(css(".side-view [data-contents=rulebook] rect"), "y") == "-51.98"

  // The punchboards are 6 mm high, 2 mm in from each wall, and lifted 58 mm above the 70 mm box.
  expect tab.attribute(css(".exploded [data-contents=punchboards] .right"), "points")
    == "0.0,-129.4 247.9,-232.0 247.9,-238.0 0.0,-135.4"
  expect tab.attribute(css(".side-view .lid"), "d") == "M0 -70H290"
}

test "a shallow box is warned of, and can be deepened" {
  tab = open_tab("/")
  go_to(tab, "Box")
  tab.click("Fold it in six")
  enter(tab, "Depth (mm)", "51")
  expect tab.texts(css(".total > *")) == ["52 mm", "is too high for a box 51 mm deep"]
  tab.click("Make it 52 mm deep")
  expect tab.texts(css(".total > *")) == ["52 mm", "fits in a box 52 mm deep"]
}
