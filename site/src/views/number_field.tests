// A number is saved as it was typed, or is refused. These tests need Chromium, since the simulated
// browser keeps letters that Chromium drops from a field of type "number".
import random
import test_tabs { BrowserTab, css, open_tab }
import ./readings { stored_game }
import ./steps { NumberEntry, enter, go_to, go_to_field, open_in_chromium }

with test_tabs

fn put(tab: BrowserTab, field: Str, text: Str, is_pasted: Bool = false) {
  tab.type(field, if is_pasted { "" } else { text })
  if is_pasted { tab.paste(field, text) }
  tab.press("enter")
}

test "a decimal comma, a fraction or a unit is refused" {
  tab = open_in_chromium()
  tab.click("Edit Ships")
  (field, typed, saved, range) = each(
    ("Thickness (mm)", "2,5", "10", "1 to 60"),
    ("Thickness (mm)", "3cm", "10", "1 to 60"),
    ("Thickness (mm)", "1 2", "10", "1 to 60"),
    ("Plus, for each player", "1,5", "4", "0 to 999"),
    ("Plus, for each player", "1/2", "4", "0 to 999"),
  )
  enter(tab, field, typed)
  expect tab.value(field) == saved and tab.is_disabled("Undo last change")
  expect tab.has_text(css(".toast"), "“{field}” takes a whole number from {range}")
}

test "a box length of 42,5 doesn't lift the board's blocker, typed or pasted" {
  tab = open_in_chromium()
  go_to(tab, "Box")
  put(tab, "Length (mm)", "42,5", is_pasted: each(false, true))
  expect tab.value("Length (mm)") == "290" and tab.is_visible("1 to fix")
  expect tab.has_text(css(".toast"), "takes a whole number from 40 to 700")
}

test "outer spaces don't count, and the arrow keys step from what's saved" {
  tab = open_in_chromium()
  go_to(tab, "Box")
  enter(tab, "Length (mm)", " 300 ")
  for (key, length) in [("enter", 300), ("up", 301), ("down", 300)] {
    tab.press(key)
    expect tab.value("Length (mm)") == "{length}"
    expect (stored_game(tab) else "").contains("\"length\":{length},")
  }
}

const marks: List<Text> = [",", ".", "/", "'", "_", "e", "x", "mm", "%", "½", "²"]
const spaces: List<Text> = ["", " ", "  ", "\u{a0}"]

test "every field saves a whole number as it's typed or pasted, and refuses all else" {
  set_time_limit(120s)
  (tab, field) = (open_in_chromium(), each(NumberEntry.all))
  var rng = random.new(u64(Int(field)))
  go_to_field(tab, field)
  (before, after) = (spaces[rng.below(spaces.size)], spaces[rng.below(spaces.size)])
  put(tab, field.label, "{before}{field.number}{after}", is_pasted: rng.below(2) == 0)
  expect tab.value(field.label) == "{field.number}" and tab.count(css(".toast")) == 0

  // Without its mark, each of these would be another number that the field takes.
  (saved, digits) = (stored_game(tab), "0{field.number - 1}")
  expect saved is not none
  for _ in 0..4 {
    (mark, at) = (marks[rng.below(marks.size)], rng.below(digits.size + 1))
    put(tab, field.label, "{digits[..at]}{mark}{digits[at..]}", is_pasted: rng.below(2) == 0)
    expect tab.value(field.label) == "{field.number}" and stored_game(tab) == saved
    expect tab.has_text(css(".toast"), "“{field.label}” takes a whole number from")
  }
}

test "an arrow key steps from a number that's being typed, and stops at the limits" {
  tab = open_in_chromium()
  go_to(tab, "Box")
  (typed, key, length) = each(
    ("310", "up", "311"),
    ("310", "shift+down", "309"),
    ("700", "up", "700"),
    ("40", "down", "40"),
    ("42,5", "up", "290"),
  )
  tab.type("Length (mm)", typed)
  tab.press(key)
  expect tab.value("Length (mm)") == length
  expect tab.count(css(".toast")) == if typed == "42,5" { 1 } else { 0 }

  // The number that the field began with can still be entered.
  tab.type("Length (mm)", "290")
  tab.press(each("enter", "tab"))
  expect tab.texts(css(".choice[aria-pressed=true] b")) == ["Big square"]
}

test "the arrow keys don't step a field that may be left blank" {
  tab = open_tab("/")
  enter(tab, "Number of colors", "7")
  tab.press("up")
  expect tab.value("Number of colors") == "7"
}
