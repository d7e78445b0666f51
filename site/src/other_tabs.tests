// What's entered for one part never changes another part or another game, and Undo never erases
// another tab's change.
import json
import test_tabs { BrowserTab, css, open_tab }
import ./rules/parts { Deck, Design }
import ./rules/example
import ./rules/need { Amount }
import ./rules/project { Project }
import ./rules/project_file
import ./rules/sample { coin_of, with_named_parts }
import ./views/readings { finding_titles, stored_game }
import ./views/steps { enter, go_to, miss_game, open_file, open_game, store_game }

with test_tabs

fn game_of(name: Str, design: Design, needed: Amount) -> Project {
  with_named_parts([(name, design, needed)])
}

// The editor is open on 54 Cards, with 99 typed and not yet entered.
fn typing_for_cards() -> BrowserTab {
  tab = open_game(game_of("Cards", :deck(Deck {}), 54))
  tab.click("Edit Cards")
  tab.type("In every game", "99")
  tab
}

fn expect_30_coins(tab: BrowserTab) {
  expect not tab.is_visible("Done")
  expect tab.texts(css(".part-name button")) == ["Coins"] and tab.texts(css(".ordered")) == ["30"]
}

test "a game that's opened in another tab closes the editor, and drops what's being typed" {
  tab = typing_for_cards()
  other = open_tab("/")
  open_file(other, project_file.write(game_of("Coins", coin_of(20), 30)))
  other.click("Replace it")
  for each_tab in [tab, other] {
    expect_30_coins(each_tab)
    each_tab.reload()
    expect_30_coins(each_tab)
  }
}

test "a game that this tab only learns of as it saves closes the editor, and drops what's typed" {
  tab = typing_for_cards()
  miss_game(tab, json.encode(game_of("Coins", coin_of(20), 30)))
  way_out = each("Done", "enter", "tab", "escape")
  if way_out == "Done" { tab.click("Done") } else { tab.press(way_out) }
  expect_30_coins(tab)
  tab.reload()
  expect_30_coins(tab)
}

// Each of these is aimed at one part of the example.
type Entry = name | shape | size | thickness | need | exception | listed | in_colors | remove | fold

fn make(entry: Entry, tab: BrowserTab) {
  match entry {
    :name => tab.type("Name", "Doubloons")
    :shape => tab.click("Hexagon")
    :size => enter(tab, "Diameter (mm)", "33")
    :thickness => tab.type("Thickness", "thin")
    :need => enter(tab, "Plus, for each player", "33")
    :exception => enter(tab, "3 players", "33")
    :listed => enter(tab, "On your parts list", "33")
    :in_colors => tab.click("In player colors")
    :remove => tab.click("Remove")
    :fold => tab.type("Harbor board", "eighths")
  }
}

fn retitled() -> Project { Project { ..example.harbor_lights(), title: "Moths" } }

// Each of the example's ids now belongs to another of its parts.
fn renumbered() -> Project {
  var project = example.harbor_lights()
  for edit part in project.parts { part.id = part.id % project.parts.size + 1 }
  project
}

test "no entry for a part reaches a game that this tab hasn't shown" {
  set_time_limit(120s)
  (tab, entry, newer) = (open_tab("/"), each(Entry.all), [retitled(), renumbered()][each(0, 1)])
  if entry == :fold { go_to(tab, "Box") } else { tab.click("Edit Coins") }
  miss_game(tab, json.encode(newer))
  make(entry, tab)
  expect stored_game(tab) == json.encode(newer)
  expect tab.value("Game title") == newer.title and tab.is_disabled("Undo last change")
  expect not tab.is_visible("Done") and tab.count(css(".toast")) == 0
}

test "a fix is only made in a game that this tab hasn't shown if that has the same finding" {
  fix = each("Fold it in six", "List 70", "Order 90 Voyage cards")
  tab = open_tab("/")
  miss_game(tab, json.encode(renumbered()))
  tab.click(fix)
  expect stored_game(tab) == json.encode(renumbered()) and tab.is_visible(fix)

  miss_game(tab, json.encode(retitled()))
  tab.reload()
  miss_game(tab, json.encode(example.harbor_lights()))
  tab.click(fix)
  expect tab.value("Game title") == "Harbor Lights" and not tab.is_visible(fix)
}

test "any change that this tab hears of closes the editor, and drops what's being typed" {
  (tab, newer) = (open_tab("/"), [retitled(), renumbered()][each(0, 1)])
  tab.click("Edit Coins")
  tab.type(each("Diameter (mm)", "In every game", "3 players", "On your parts list"), "33")
  expect tab.is_visible("Done")
  tab.hide()
  store_game(tab, json.encode(newer))
  tab.show()
  expect not tab.is_visible("Done") and stored_game(tab) == json.encode(newer)

  tab.click("Edit Coins")
  tab.click("Done")
  expect stored_game(tab) == json.encode(newer)
}

test "a part that's added to a game that this tab hasn't shown can be edited" {
  tab = open_tab("/")
  miss_game(tab, json.encode(game_of("Coins", coin_of(20), 30)))
  tab.click("Add a deck")
  enter(tab, "In every game", "99")
  tab.click("Done")
  expect tab.texts(css(".ordered")) == ["30", "99"]
}

test "a save that a full storage refused isn't taken for another tab's" {
  tab = open_tab("/")
  tab.click("Edit Coins")
  tab.set_storage_full(true)
  enter(tab, "In every game", "11")
  enter(tab, "Plus, for each player", "13")
  expect tab.is_visible("76 ordered")
}

test "two tabs' changes are both kept, and Undo can't erase the other's" {
  tab = open_tab("/")
  other = open_tab("/")
  tab.click("List 70")
  other.click("Fold it in six")
  expect tab.is_disabled("Undo last change")
  for each_tab in [tab, other] {
    expect finding_titles(each_tab)
      == ["Ships: your list is short for 5 colors", "2 extra cards cost a whole sheet"]
  }
}

test "Undo can't erase a change that this tab slept through" {
  tab = open_tab("/")
  tab.click("List 70")
  miss_game(tab, `{"title": "Moths"}`)
  tab.click("Undo last change")
  tab.reload()
  expect tab.value("Game title") == "Moths"
}

test "no two moves erase a change that this tab slept through" {
  tab = open_tab("/")
  for button in ["List 70", "Fold it in six", "Undo last change"] { tab.click(button) }
  miss_game(tab, `{"title": "Moths"}`)
  for move in [each("ctrl+z", "ctrl+shift+z", "edit"), each("ctrl+z", "ctrl+shift+z", "edit")] {
    if move == "edit" {
      tab.type("Most players", "6")
    } else {
      tab.press_in("Save to a file", move)
    }
  }

  tab.reload()
  expect tab.value("Game title") == "Moths"
}
