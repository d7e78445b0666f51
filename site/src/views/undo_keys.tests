// Ctrl+Z and Ctrl+Shift+Z do what the Undo and Redo buttons do, wherever the focus is.
import test_tabs { BrowserTab, css, open_tab }
import ../rules/project_file
import ../rules/sample { coin_of, poker, with_named_parts }
import ./readings { stored_game, summary_of }
import ./steps {
  NumberEntry, enter, go_to, go_to_field, open_file, open_finished_example, open_game,
  open_in_chromium,
}

with test_tabs

fn colors_and_ships(tab: BrowserTab) -> List<Text> {
  [tab.value("Number of colors"), tab.texts(css(".ordered"))[8], summary_of(tab, "Request")]
}

test "changes are undone and redone one at a time, by button or by key" {
  tab = open_tab("/")
  expect tab.is_disabled("Undo last change")
  tab.click("List 70")
  tab.type("Most players", "3")
  tab.click("Undo last change")
  expect tab.value("Most players") == "5" and not tab.is_visible("12 short")
  tab.press("ctrl+z")
  expect tab.is_visible("12 short") and tab.is_disabled("Undo last change")
  tab.press("ctrl+shift+z")
  tab.click("Redo")
  expect tab.is_visible("1–3 players") and tab.is_disabled("Redo")
}

test "the keys undo and redo in the part editor" {
  tab = open_tab("/")
  tab.click("Edit Coins")
  for shape in ["Rectangle", "Hexagon"] { tab.click(shape) }
  tab.press("ctrl+z")
  expect tab.texts(css("dialog [aria-pressed=true]")) == ["Rectangle"]
  tab.press("ctrl+shift+z")
  expect tab.texts(css("dialog [aria-pressed=true]")) == ["Hexagon"]
}

test "a number is undone and redone from its field, and one that isn't entered is just put back" {
  tab = open_finished_example()
  enter(tab, "Number of colors", "7")
  tab.press("ctrl+z")
  expect colors_and_ships(tab) == ["", "55", "Finished"]
  tab.press("tab")
  expect colors_and_ships(tab) == ["", "55", "Finished"]
  tab.press("ctrl+shift+z")
  expect colors_and_ships(tab) == ["7", "77", "Ready"]

  tab.type("Number of colors", "9")
  for key in ["ctrl+z", "tab"] {
    tab.press(key)
    expect colors_and_ships(tab) == ["7", "77", "Ready"]
  }
}

test "typing in the title is undone from its field" {
  tab = open_finished_example()
  tab.type("Game title", "abc")
  tab.press("ctrl+z")
  expect tab.value("Game title") == "Harbor Lights" and summary_of(tab, "Request") == "Finished"
}

test "the latest change is undone, and not the latest typing" {
  tab = open_tab("/")
  go_to(tab, "Box")
  enter(tab, "Depth (mm)", "40")
  for target in ["Fold it in six", "Rulebook pages"] { tab.click(target) }
  tab.press("ctrl+z")
  expect tab.value("Harbor board") == "quarters" and tab.value("Depth (mm)") == "40"
  expect tab.is_focused("Rulebook pages")
}

test "a part that has just been added is undone from its name" {
  tab = open_tab("/")
  tab.click("Add bits")
  tab.press("ctrl+z")
  expect tab.count(css(".ordered")) == 9 and not tab.is_visible("Done")
}

test "a change is undone while a sheet is enlarged" {
  tab = open_tab("/")
  tab.click("Fold it in six")
  go_to(tab, "Sheets")
  tab.click("Enlarge sheet 1 of Tokens, 2 mm punchboard")
  tab.press("ctrl+z")
  expect summary_of(tab, "Request") == "1 to fix"
}

type Place = parts | sheets | box | request | editor | sheet | last_sheet | menu | question

// Goes somewhere without changing the game, and gives some of the controls that are there.
fn visit(place: Place, tab: BrowserTab) -> List<Text> {
  match place {
    :parts => ["Game title", "Most players", "Number of colors", "Color 2", "Add bits"]
    :sheets => {
      go_to(tab, "Sheets")
      ["Sheet for cards", "Margin (mm)"]
    }
    :box => {
      go_to(tab, "Box")
      ["Depth (mm)", "Harbor board"]
    }
    :request => {
      go_to(tab, "Request")
      ["Your name or studio", "Email for quotes", "Notes for the factory", "250"]
    }
    :editor => {
      tab.click("Edit Coins")
      ["Name", "Diameter (mm)", "Thickness", "3 players", "In player colors", "Done"]
    }
    :sheet | :last_sheet => {
      go_to(tab, "Sheets")
      tab.click("Enlarge sheet 2 of Tokens, 2 mm punchboard")
      if place == :sheet { return ["Close", "Next sheet"] }

      // That disables the button that has the focus.
      tab.click("Next sheet")
      []
    }
    :menu => {
      tab.click("New")
      []
    }
    :question => {
      tab.click("Start your own game")
      []
    }
  }
}

test "wherever the focus is, the keys give the games that the buttons do" {
  set_time_limit(120s)
  tab = open_in_chromium()  // It has an undo of its own.
  tab.type("Color 1", "Rust")
  for button in ["Fold it in six", "List 70", "Undo last change"] { tab.click(button) }
  earlier = stored_game(tab)
  tab.click("Redo")
  later = stored_game(tab)

  controls = visit(each(Place.all), tab)
  for i in 0..=controls.size {
    tab.press("ctrl+z")
    expect stored_game(tab) == earlier
    tab.press("ctrl+shift+z")
    expect stored_game(tab) == later
    if controls.get(i) is some(control) { tab.focus(control) }
  }
}

test "in any number field, Ctrl+Z puts back what isn't entered, and then undoes what is" {
  set_time_limit(120s)
  (tab, field) = (open_finished_example(), each(NumberEntry.all))
  go_to_field(tab, field)
  (shown, finished) = (tab.value(field.label), stored_game(tab))
  enter(tab, field.label, "{field.number}")
  changed = stored_game(tab)

  tab.type(field.label, "{field.number + 1}")
  for (key, number, game) in [
    ("ctrl+z", "{field.number}", changed),
    ("ctrl+z", shown, finished),
    ("ctrl+shift+z", "{field.number}", changed),
    ("tab", "{field.number}", changed),
  ] {
    tab.press(key)
    expect tab.value(field.label) == number and stored_game(tab) == game
  }
}

test "Ctrl+Z puts back an emptied field, and an entry that changed nothing isn't in Undo's way" {
  tab = open_finished_example()
  enter(tab, "Number of colors", "7")
  tab.type("Number of colors", "")
  tab.press("ctrl+z")
  expect colors_and_ships(tab) == ["7", "77", "Ready"]
  enter(tab, "Number of colors", each("7", "7,5"))
  tab.press("ctrl+z")
  expect colors_and_ships(tab) == ["", "55", "Finished"]
}

test "Redo drops a number that isn't entered, unless there's nothing to redo" {
  tab = open_tab("/")
  for button in ["Fold it in six", "Undo last change"] { tab.click(button) }
  for left in ["", "9"] {
    tab.type("Number of colors", "9")
    tab.press("ctrl+shift+z")
    expect colors_and_ships(tab) == [left, "55", "Ready"]
  }
}

test "with nothing to undo, the key doesn't fall back on the browser's own undo" {
  (tab, other) = (open_in_chromium(), open_tab("/"))
  tab.type("Game title", "Tide")
  other.click("List 70")
  tab.press("ctrl+z")
  expect tab.value("Game title") == "Tide" and other.value("Game title") == "Tide"
}

test "Undo can't put another game under a number that's being typed" {
  tab = open_game(with_named_parts([("Coins", coin_of(20), 30)]))
  open_file(tab, project_file.write(with_named_parts([("Cards", poker, 30)])))
  tab.click("Replace it")
  tab.click("Edit Cards")
  tab.type(each("In every game", "On your parts list"), "99")
  tab.press("ctrl+z")
  expect tab.value("Name") == "Cards"
}

test "a number that went with its editor isn't in Ctrl+Z's way" {
  (tab, other) = (open_tab("/"), open_tab("/"))
  tab.click("Edit Coins")
  tab.type("In every game", "99")
  other.click("List 70")
  tab.click("Fold it in six")
  tab.press("ctrl+z")
  expect summary_of(tab, "Request") == "1 to fix"
}

test "Ctrl+Z puts back only the number that's being typed, each time that one is" {
  tab = open_in_chromium()
  go_to(tab, "Box")
  tab.type("Length (mm)", "300")
  for typed in ["310", "320"] {
    tab.type("Width (mm)", typed)
    tab.press("ctrl+z")
    expect (tab.value("Length (mm)"), tab.value("Width (mm)")) == ("300", "290")
  }
}
