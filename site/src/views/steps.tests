// Steps that several page tests take.
import json
import test_tabs { BrowserTab, css, open_tab }
import ../rules/project { Project }

// Opens the page as if the browser had kept this game.
pub fn open_game(project: Project) -> BrowserTab {
  tab = open_tab("/")
  tab.store(:local, "project", json.encode(project))
  tab.reload()
  tab
}

pub fn open_file(tab: BrowserTab, text: Str) {
  tab.add_file("game.json", "application/json", text.bytes)
  tab.type(css("input[type=file]"), "game.json")
}

// Types into a field, and then finishes the entry.
pub fn enter(tab: BrowserTab, field: Str, text: Str) {
  tab.type(field, text)
  tab.press_in(field, "enter")
}

pub fn go_to(tab: BrowserTab, step: Str) { tab.click(css("[role=tab] b", text: step)) }

pub fn finish_example(tab: BrowserTab) {
  tab.click("Fold it in six")
  go_to(tab, "Request")
  tab.click("Finish the request")
}

// Each kind of number field, the step or the example's part that has it, and a new number for it.
pub table NumberEntry | place: Str     | label: Str              | number: Int {
  colors              | "Parts"        | "Number of colors"      | 7
  card_width          | "Contracts"    | "Width (mm)"            | 41
  card_height         | "Contracts"    | "Height (mm)"           | 64
  diameter            | "Coins"        | "Diameter (mm)"         | 25
  token_height        | "Cargo crates" | "Height (mm)"           | 25
  board_width         | "Player mats"  | "Open width (mm)"       | 250
  board_height        | "Player mats"  | "Open height (mm)"      | 150
  bit_length          | "Ships"        | "Length (mm)"           | 25
  bit_width           | "Ships"        | "Width (mm)"            | 25
  bit_thickness       | "Ships"        | "Thickness (mm)"        | 25
  in_every_game       | "Coins"        | "In every game"         | 15
  per_player          | "Coins"        | "Plus, for each player" | 15
  exception           | "Coins"        | "3 players"             | 80
  listed              | "Coins"        | "On your parts list"    | 1000
  margin              | "Sheets"       | "Margin (mm)"           | 12
  bleed               | "Sheets"       | "Bleed (mm)"            | 2
  box_length          | "Box"          | "Length (mm)"           | 300
  box_width           | "Box"          | "Width (mm)"            | 300
  box_depth           | "Box"          | "Depth (mm)"            | 80
  pages               | "Box"          | "Rulebook pages"        | 24
}

pub fn go_to_field(tab: BrowserTab, field: NumberEntry) {
  if field.place is "Parts" | "Sheets" | "Box" { return go_to(tab, field.place) }
  go_to(tab, "Parts")
  tab.click("Edit {field.place}")
}
