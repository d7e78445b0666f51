import test_tabs { css, open_tab }
import ./readings { finding_titles, finding_titles_in_editor }
import ./steps { enter }

with test_tabs

test "the example's four findings are each put right by a click" {
  tab = open_tab("/")
  expect finding_titles(tab) == [
    "Harbor board won't fit in the box",
    "Coins: your list runs out with 5 players",
    "Ships: your list is short for 5 colors",
    "2 extra cards cost a whole sheet",
  ]
  expect not tab.is_visible("Everything adds up")
  for remedy in ["Fold it in six", "List 70", "List 55", "Order 90 Voyage cards"] {
    tab.click(remedy)
  }

  expect tab.is_visible("Everything adds up")
  expect tab.is_visible("840 × 560 mm, folded in six to 280 × 280 mm")
  expect tab.texts(css(".ordered")) == ["90", "18", "70", "70", "45", "24", "1", "5", "55"]
}

test "the editor shows a part's own findings as they arise" {
  tab = open_tab("/")
  tab.click("Edit Contracts")
  expect finding_titles_in_editor(tab).is_empty()
  enter(tab, "On your parts list", "50")
  expect finding_titles_in_editor(tab) == ["Contracts: your list runs out with 3–5 players"]
}

test "Show goes to where each finding is" {
  tab = open_tab("/")
  tab.click("Show: Harbor board won't fit in the box")
  expect tab.is_focused(css("#boards")) and tab.is_visible("Sticks out by 130 mm")
  tab.click("Show: 2 extra cards cost a whole sheet")
  expect tab.is_visible("Only 2 cards")
  tab.click("Show: Coins: your list runs out with 5 players")
  expect tab.value("Name") == "Coins"
  tab.click("Done")
  tab.click("Start your own game")
  tab.click("Show: There's no valid email address")
  expect tab.is_focused("Email for quotes")
}

test "a double click on a remedy doesn't also take the next one" {
  tab = open_tab("/")
  tab.type("Most players", "6")
  expect tab.count(css(".listed .danger")) == 7
  tab.double_click("List 96")
  expect tab.count(css(".listed .danger")) == 6
}
