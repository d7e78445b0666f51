// What several page tests read from the page.
import test_tabs { BrowserTab, css }

// Where the browser keeps the game.
pub const game_key = "project"

// The figure on each step's tab, in order.
pub fn summaries(tab: BrowserTab) -> List<Text> { tab.texts(css("[role=tab] small")) }

pub fn summary_of(tab: BrowserTab, step: Str) -> Text {
  summaries(tab)[tab.texts(css("[role=tab] b")).find(step) else panic("there's no such step")]
}

// The titles of the findings under Checks.
pub fn finding_titles(tab: BrowserTab) -> List<Text> { tab.texts(css(".checks .findings strong")) }

pub fn finding_titles_in_editor(tab: BrowserTab) -> List<Text> {
  tab.texts(css("dialog .findings strong"))
}

pub fn finding_details(tab: BrowserTab) -> List<Text> { tab.texts(css(".checks .findings p")) }

// What the Request step says beside its button.
pub fn request_status(tab: BrowserTab) -> List<Text> { tab.texts(css("footer [role=status]")) }

// The figures under "What to order" in the part editor.
pub fn order_in_editor(tab: BrowserTab) -> List<Text> { tab.texts(css("dialog output > *")) }

// The JSON that the browser has kept.
pub fn stored_game(tab: BrowserTab) -> Text? { tab.stored(:local, game_key) }

// The specification's tables are found by their titles, since not every game has all four.
pub table SpecificationTable | title: Str {
  components                 | "Components in each game"
  colors                     | "Pieces by color"
  sheets                     | "Sample sheets for each game"
  prices                     | "Please quote for"
}

// A table's rows, with the cells under these headings, or else with them all. There are none if the
// page doesn't show that table.
pub fn rows_of(
  tab: BrowserTab,
  which: SpecificationTable,
  headings: [Text] = [],
) -> List<List<Text>> {
  selector = "article table[aria-label='{which.title}']"
  shown = tab.texts(css("{selector} th"))
  if shown.is_empty() { return [] }

  wanted = if headings.is_empty() { shown[..] } else { headings }
  picked = wanted.map(heading => shown.find(heading) else panic("there's no such heading"))
  tab.texts(css("{selector} td")).chunks(shown.size).map(row => picked.map(column => row[column]))
}

pub fn column_of(tab: BrowserTab, which: SpecificationTable, heading: Str) -> List<Text> {
  rows_of(tab, which, [heading]).map(row => row[0])
}
