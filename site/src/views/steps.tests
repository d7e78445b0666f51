// Steps that several page tests take.
import json
import test_tabs { BrowserTab, css, open_tab }
import ../rules/project { Project }
import ./readings { game_key }

// Opens the page as if the browser had kept this game.
pub fn open_game(project: Project) -> BrowserTab {
  tab = open_tab("/")
  store_game(tab, json.encode(project))
  tab.reload()
  tab
}

// Opens the example with its board folded in six and its request finished, at the Parts step.
pub fn open_finished_example() -> BrowserTab {
  tab = open_tab("/")
  finish_example(tab)
  go_to(tab, "Parts")
  tab
}

// Asking about the layout moves a test from the simulated browser to Chromium.
pub fn open_in_chromium() -> BrowserTab {
  tab = open_tab("/")
  _ = tab.bounding_box(css("main"))
  tab
}

// Saves a game's JSON as another tab would.
pub fn store_game(tab: BrowserTab, game: Str) { tab.store(:local, game_key, game) }

// The same, but as if this tab were frozen, so that it doesn't hear of the change.
pub fn miss_game(tab: BrowserTab, game: Str) { tab.store(:local, game_key, game, is_heard: false) }

pub fn open_file(tab: BrowserTab, text: Str) {
  tab.add_file("game.json", "application/json", text.bytes)
  tab.type(css("input[type=file]"), "game.json")
}

// Types into a field, and then finishes the entry.
pub fn enter(tab: BrowserTab, field: Str, text: Str) {
  tab.type(field, text)
  tab.press_in(field, "enter")
}

pub fn go_to(tab: BrowserTab, step: Str) { tab.click(css("[role=tab] b", text: step)) }

pub fn finish_request(tab: BrowserTab) {
  go_to(tab, "Request")
  tab.click("Finish the request")
}

pub fn finish_example(tab: BrowserTab) {
  tab.click("Fold it in six")
  finish_request(tab)
}

// Each kind of number field, the step or the example's part that has it, and a new number for it.
pub table NumberEntry | place: Str     | label: Str              | number: Int {
  colors              | "Parts"        | "Number of colors"      | 7
  card_width          | "Contracts"    | "Width (mm)"            | 41
  card_height         | "Contracts"    | "Height (mm)"           | 64
  diameter            | "Coins"        | "Diameter (mm)"         | 25
  token_height        | "Cargo crates" | "Height (mm)"           | 25
  board_width         | "Player mats"  | "Open width (mm)"       | 250
  board_height        | "Player mats"  | "Open height (mm)"      | 150
  bit_length          | "Ships"        | "Length (mm)"           | 25
  bit_width           | "Ships"        | "Width (mm)"            | 25
  bit_thickness       | "Ships"        | "Thickness (mm)"        | 25
  in_every_game       | "Coins"        | "In every game"         | 15
  per_player          | "Coins"        | "Plus, for each player" | 15
  exception           | "Coins"        | "3 players"             | 80
  listed              | "Coins"        | "On your parts list"    | 1000
  margin              | "Sheets"       | "Margin (mm)"           | 12
  bleed               | "Sheets"       | "Bleed (mm)"            | 2
  box_length          | "Box"          | "Length (mm)"           | 300
  box_width           | "Box"          | "Width (mm)"            | 300
  box_depth           | "Box"          | "Depth (mm)"            | 80
  pages               | "Box"          | "Rulebook pages"        | 24
}

pub fn go_to_field(tab: BrowserTab, field: NumberEntry) {
  if field.place is "Parts" | "Sheets" | "Box" { return go_to(tab, field.place) }
  go_to(tab, "Parts")
  tab.click("Edit {field.place}")
}
