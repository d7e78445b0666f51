// Ctrl+Z and Ctrl+Shift+Z do what the Undo and Redo buttons do, wherever the focus is.
import test_tabs { BrowserTab, css, open_tab }
import ./steps { enter, finish_example, go_to }

with test_tabs

fn request(tab: BrowserTab) -> Text { tab.texts(css("[role=tab] small"))[3] }

fn colors_and_ships(tab: BrowserTab) -> List<Text> {
  [tab.value("Number of colors"), tab.texts(css(".ordered"))[8], request(tab)]
}

fn open_finished() -> BrowserTab {
  tab = open_tab("/")
  finish_example(tab)
  go_to(tab, "Parts")
  tab
}

test "a number is undone and redone from its field, and one that isn't entered is just put back" {
  tab = open_finished()
  enter(tab, "Number of colors", "7")
  tab.press("ctrl+z")
  expect colors_and_ships(tab) == ["", "55", "Finished"]
  tab.press("tab")
  expect colors_and_ships(tab) == ["", "55", "Finished"]
  tab.press("ctrl+shift+z")
  expect colors_and_ships(tab) == ["7", "77", "Ready"]

  tab.type("Number of colors", "9")
  for key in ["ctrl+z", "tab"] {
    tab.press(key)
    expect colors_and_ships(tab) == ["7", "77", "Ready"]
  }
}

test "typing in the title is undone from its field" {
  tab = open_finished()
  tab.type("Game title", "abc")
  tab.press("ctrl+z")
  expect tab.value("Game title") == "Harbor Lights" and request(tab) == "Finished"
}

test "the latest change is undone, and not the latest typing" {
  tab = open_tab("/")
  go_to(tab, "Box")
  enter(tab, "Depth (mm)", "40")
  for target in ["Fold it in six", "Rulebook pages"] { tab.click(target) }
  tab.press("ctrl+z")
  expect tab.value("Harbor board") == "quarters" and tab.value("Depth (mm)") == "40"
  expect tab.is_focused("Rulebook pages")
}

test "a part that has just been added is undone from its name" {
  tab = open_tab("/")
  tab.click("Add bits")
  tab.press("ctrl+z")
  expect tab.count(css(".ordered")) == 9 and not tab.is_visible("Done")
}

test "a change is undone while a sheet is enlarged" {
  tab = open_tab("/")
  tab.click("Fold it in six")
  go_to(tab, "Sheets")
  tab.click("Enlarge sheet 1 of Tokens, 2 mm punchboard")
  tab.press("ctrl+z")
  expect request(tab) == "1 to fix"
}
