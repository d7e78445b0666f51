import test_tabs { css, open_tab }
import ./steps { enter, go_to }

with test_tabs

test "a board's fit is told and drawn, and follows its fold and the box" {
  tab = open_tab("/")
  go_to(tab, "Box")
  expect tab.texts(css(".board .verdict")) == ["Sticks out by 130 mm", "Fits, with 20 mm to spare"]
  expect tab.attribute(css(".misfit .folded"), "width") == "420"
  expect tab.attribute(css(".misfit .walls"), "width") == "290"

  tab.type("Harbor board", "sixths")
  expect tab.texts(css(".board .verdict"))[0] == "Fits, with 10 mm to spare"
  expect tab.count(css(".crease")) == 3

  enter(tab, "Depth (mm)", "11")
  expect tab.texts(css(".board .verdict"))[0] == "Too thick, at 12 mm"
  enter(tab, "Width (mm)", "279")
  expect tab.texts(css(".board .verdict"))[0] == "Sticks out by 1 mm"
}
