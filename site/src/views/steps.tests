// Steps that several page tests take.
import json
import test_tabs { BrowserTab, css, open_tab }
import ../rules/project { Project }

// Opens the page as if the browser had kept this game.
pub fn open_game(project: Project) -> BrowserTab {
  tab = open_tab("/")
  tab.store(:local, "project", json.encode(project))
  tab.reload()
  tab
}

pub fn open_file(tab: BrowserTab, text: Str) {
  tab.add_file("game.json", "application/json", text.bytes)
  tab.type(css("input[type=file]"), "game.json")
}

// Types into a field, and then finishes the entry.
pub fn enter(tab: BrowserTab, field: Str, text: Str) {
  tab.type(field, text)
  tab.press_in(field, "enter")
}

pub fn go_to(tab: BrowserTab, step: Str) { tab.click(css("[role=tab] b", text: step)) }

pub fn finish_example(tab: BrowserTab) {
  tab.click("Fold it in six")
  go_to(tab, "Request")
  tab.click("Finish the request")
}
