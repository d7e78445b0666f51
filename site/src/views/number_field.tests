// A number is saved as it was typed, or is refused.
import test_tabs { BrowserTab, css, open_tab }
import ./steps { enter, go_to }

with test_tabs

// The simulated browser keeps letters that Chromium drops from a field of type "number". Asking
// about the layout moves a test to Chromium.
fn open_in_chromium() -> BrowserTab {
  tab = open_tab("/")
  _ = tab.bounding_box(css("main"))
  tab
}

test "a decimal comma, a fraction or a unit is refused" {
  tab = open_in_chromium()
  tab.click("Edit Ships")
  (field, typed, saved, range) = each(
    ("Thickness (mm)", "2,5", "10", "1 to 60"),
    ("Thickness (mm)", "3cm", "10", "1 to 60"),
    ("Thickness (mm)", "1 2", "10", "1 to 60"),
    ("Plus, for each player", "1,5", "4", "0 to 999"),
    ("Plus, for each player", "1/2", "4", "0 to 999"),
  )
  enter(tab, field, typed)
  expect tab.value(field) == saved and tab.is_disabled("Undo last change")
  expect tab.has_text(css(".toast"), "“{field}” takes a whole number from {range}")
}

test "a box length of 42,5 doesn't lift the board's blocker, typed or pasted" {
  tab = open_in_chromium()
  go_to(tab, "Box")
  if each(false, true) {
    tab.type("Length (mm)", "42,5")
  } else {
    tab.type("Length (mm)", "")
    tab.paste("Length (mm)", "42,5")
  }

  tab.press("enter")
  expect tab.value("Length (mm)") == "290" and tab.is_visible("1 to fix")
  expect tab.has_text(css(".toast"), "takes a whole number from 40 to 700")
}

test "outer spaces don't count, and the arrow keys step from what's saved" {
  tab = open_in_chromium()
  go_to(tab, "Box")
  enter(tab, "Length (mm)", " 300 ")
  for (key, length) in [("enter", 300), ("up", 301), ("down", 300)] {
    tab.press(key)
    expect tab.value("Length (mm)") == "{length}"
    expect (tab.stored(:local, "project") else "").contains("\"length\":{length},")
  }
}
