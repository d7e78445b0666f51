// What several page tests read from the page.
import test_tabs { BrowserTab, css }

// Where the browser keeps the game.
pub const game_key = "project"

// The figure on each step's tab, in order.
pub fn summaries(tab: BrowserTab) -> List<Text> { tab.texts(css("[role=tab] small")) }

pub fn summary_of(tab: BrowserTab, step: Str) -> Text {
  summaries(tab)[tab.texts(css("[role=tab] b")).find(step) else panic("there's no such step")]
}

// The titles of the findings under Checks.
pub fn finding_titles(tab: BrowserTab) -> List<Text> { tab.texts(css(".checks .findings strong")) }

pub fn finding_titles_in_editor(tab: BrowserTab) -> List<Text> {
  tab.texts(css("dialog .findings strong"))
}

// The JSON that the browser has kept.
pub fn stored_game(tab: BrowserTab) -> Text? { tab.stored(:local, game_key) }
