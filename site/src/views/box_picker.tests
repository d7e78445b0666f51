import test_tabs { css, open_tab }
import ./steps { enter, go_to }

with test_tabs

test "each common box says how the game would do in it" {
  tab = open_tab("/")
  go_to(tab, "Box")

  // The Long box is 90 mm deep, and its layers are 4 + 8 + 3 + 28.52 + 0.96.
  expect tab.texts(css(".choice .verdict"))[3..]
    == ["Too small", "Too small", "Too small", "45 mm spare"]
  tab.click("Fold it in six")
  expect tab.texts(css(".choice .verdict"))[3..6] == ["Too small", "18 mm spare", "58 mm spare"]
}

test "a common box fills in the dimensions, and stops being chosen when they're changed" {
  tab = open_tab("/")
  go_to(tab, "Box")
  tab.click(css(".choice b", text: "Classic"))
  expect ["Length (mm)", "Width (mm)", "Depth (mm)"].map(field => tab.value(field))
    == ["310", "220", "65"]
  expect tab.texts(css(".choice[aria-pressed=true] b")) == ["Classic"]
  enter(tab, "Depth (mm)", "66")
  expect tab.count(css(".choice[aria-pressed=true]")) == 0
}
