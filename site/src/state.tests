// Undo's steps, the toast that undoes a removal, and a storage that's full.
import test_tabs { BrowserTab, css, open_tab }
import ./views/readings { finding_titles, stored_game }
import ./views/steps

with test_tabs

test "a run of typing is one step" {
  tab = open_tab("/")
  for title in ["T", "Ti", "Tide"] { tab.type("Game title", title) }
  tab.click("Undo last change")
  expect tab.value("Game title") == "Harbor Lights"
}

test "a removal's toast brings the part back, but doesn't undo a later change" {
  tab = open_tab("/")
  tab.click("Edit Ships")
  tab.click("Remove")
  tab.click(css(".toast button", text: "Undo"))
  expect tab.is_visible("Edit Ships")

  tab.click("Edit Ships")
  tab.click("Remove")
  tab.type("Game title", "Tide")
  tab.click(css(".toast button", text: "Undo"))
  expect tab.value("Game title") == "Tide" and not tab.is_visible("Edit Ships")
}

test "notes that are typed over later can be brought back" {
  tab = open_tab("/")
  steps.go_to(tab, "Request")
  tab.type("Notes for the factory", "Linen finish, please.")
  steps.go_to(tab, "Box")
  steps.go_to(tab, "Request")
  tab.type("Notes for the factory", "x")
  tab.click("Undo last change")
  expect tab.value("Notes for the factory") == "Linen finish, please."
}

// Goes to a control, makes each entry in turn, and leaves. It returns what the control held before.
fn visit(tab: BrowserTab, control: Str, entries: [Text]) -> Text {
  if control == "Name" {
    tab.click(css("tbody tr:nth-of-type(1) button"))
  } else {
    steps.go_to(tab, "Request")
  }

  found = tab.value(control)
  for entry in entries { tab.type(control, entry) }
  if control == "Name" { tab.press("escape") }
  found
}

test "each visit to a control that saves as it goes is one step" {
  control = each(
    "Game title",
    "Most players",
    "Name",
    "Your name or studio",
    "Email for quotes",
    "Notes for the factory",
  )
  tab = open_tab("/")
  first = visit(tab, control, ["6", "7"])
  second = visit(tab, control, ["8", "9"])
  for earlier in [second, first] {
    tab.click("Undo last change")
    expect visit(tab, control, []) == earlier
  }
}

test "changes that a full storage refused are kept, and saved once there's room" {
  tab = open_tab("/")
  tab.type("Game title", "Tide")
  tab.set_storage_full(true)
  for button in ["List 70", "Fold it in six", "Order 90 Voyage cards", "Undo last change"] {
    tab.click(button)
  }

  tab.set_storage_full(false)
  tab.type("Game title", "Ebb")
  tab.reload()
  expect finding_titles(tab)
    == ["Ships: your list is short for 5 colors", "2 extra cards cost a whole sheet"]
}

test "a removal's toast doesn't bring back another part" {
  tab = open_tab("/")
  for opener in ["Edit Ships", "Add a deck"] {
    tab.click(opener)
    tab.click("Remove")
  }

  expect tab.has_text(css(".toast:last-of-type"), "Removed Ships.")
  tab.click(css(".toast:last-of-type button", text: "Undo"))
  expect tab.count(css(".ordered")) == 8
}

test "whatever comes between, a removal's toast brings its part back or says that it can't" {
  tab = open_tab("/")
  tab.click("Edit Ships")
  tab.click("Remove")
  for move in [each("Tide", "Harbor Lights"), each("Ebb", "Harbor Lights", "undo")] {
    if move == "undo" { tab.click("Undo last change") } else { tab.type("Game title", move) }
  }

  before = stored_game(tab)
  tab.click(css(".toast button", text: "Undo"))
  if tab.has_text(css("body"), "nothing was undone") {
    expect stored_game(tab) == before
  } else {
    expect tab.is_visible("Edit Ships")
  }
}
