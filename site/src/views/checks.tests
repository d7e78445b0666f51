import test_tabs { css, open_tab }
import ../rules/game_box { StockBox }
import ../rules/parts { Board, Deck }
import ../rules/sample { coin_of, with_named_parts }
import ./readings {
  finding_details, finding_titles, finding_titles_in_editor, order_in_editor, request_status,
  summaries, summary_of,
}
import ./steps { enter, go_to, open_game }

with test_tabs

test "the example's four findings are each put right by a click" {
  tab = open_tab("/")
  expect finding_titles(tab) == [
    "Harbor board won't fit in the box",
    "Coins: your list runs out with 5 players",
    "Ships: your list is short for 5 colors",
    "2 extra cards cost a whole sheet",
  ]
  expect not tab.is_visible("Everything adds up")
  for remedy in ["Fold it in six", "List 70", "List 55", "Order 90 Voyage cards"] {
    tab.click(remedy)
  }

  expect tab.is_visible("Everything adds up")
  expect tab.is_visible("840 × 560 mm, folded in six to 280 × 280 mm")
  expect tab.texts(css(".ordered")) == ["90", "18", "70", "70", "45", "24", "1", "5", "55"]
}

test "the editor shows a part's own findings as they arise" {
  tab = open_tab("/")
  tab.click("Edit Contracts")
  expect finding_titles_in_editor(tab).is_empty()
  enter(tab, "On your parts list", "50")
  expect finding_titles_in_editor(tab) == ["Contracts: your list runs out with 3–5 players"]
}

test "Show goes to where each finding is" {
  tab = open_tab("/")
  tab.click("Show: Harbor board won't fit in the box")
  expect tab.is_focused(css("#boards")) and tab.is_visible("Sticks out by 130 mm")
  tab.click("Show: 2 extra cards cost a whole sheet")
  expect tab.is_visible("Only 2 cards")
  tab.click("Show: Coins: your list runs out with 5 players")
  expect tab.value("Name") == "Coins"
  tab.click("Done")
  tab.click("Start your own game")
  tab.click("Show: There's no valid email address")
  expect tab.is_focused("Email for quotes")
}

test "a double click on a remedy doesn't also take the next one" {
  tab = open_tab("/")
  tab.type("Most players", "6")
  expect tab.count(css(".listed .danger")) == 7
  tab.double_click("List 96")
  expect tab.count(css(".listed .danger")) == 6
}

test "a small board that folds too thick for the box is put right by leaving it flat" {
  mat = Board { width: 200, height: 200, fold: :eighths, thickness: :chunky }
  var project = with_named_parts([("Mat", :board(mat), 1)])
  project.box.depth = 20
  tab = open_game(project)
  expect finding_titles(tab) == ["Mat won't fit in the box"]
  expect tab.texts(css(".remedies button")) == ["Leave it flat", "Use the Pocket box", "Show"]

  tab.click("Leave it flat")
  expect summary_of(tab, "Box") == "3.8 mm of 20"
  go_to(tab, "Request")
  expect request_status(tab) == ["Every check has passed."]
}

test "a board that only just fits is worth a look, and blocks nothing" {
  tab = open_game(with_named_parts([("Map", :board(Board { width: 578, height: 500 }), 1)]))
  expect finding_titles(tab) == ["Map only just fits"]
  expect finding_details(tab)
    == ["There's 1 mm to spare, so it may jam if it's cut slightly large."]
  go_to(tab, "Request")
  expect request_status(tab) == ["Nothing blocks this, though 1 check is worth a look."]
}

test "a token that's too large for the punchboard is offered a larger box" {
  var project = with_named_parts([("Dials", coin_of(80), 4)])
  project.box = StockBox.pocket.inside()
  tab = open_game(project)
  expect finding_titles(tab) == ["Dials won't fit on a punchboard"]
  expect finding_details(tab) == [
    "One piece is 80 × 80 mm. The punchboard is 120 × 90 mm, and margin and bleed take 11 mm from each edge.",
  ]

  tab.click("Use the Small square box")
  expect summaries(tab) == ["4 pieces", "1 sheet", "2.8 mm of 45", "Ready"]
}

test "an unlisted part that no supported player count needs is pointed out, and isn't ordered" {
  var project = with_named_parts([("Cards", :deck(Deck {}), 54), ("Solo", :deck(Deck {}), 0)])
  project.parts[1].need.set_exception(1, 18)
  tab = open_game(project)
  expect finding_titles(tab) == ["Solo: not used with 2–4 players"]
  expect finding_details(tab) == ["None will be ordered."]
  tab.click("Edit Solo")
  expect order_in_editor(tab) == ["0 ordered", "No player count needs any."]
}
