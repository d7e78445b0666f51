import test_tabs { BrowserTab, css, open_tab }
import ../rules/need { Amount, Need }
import ../rules/parts { Deck, Part }
import ../rules/sample { coin_of, game_with, in_six_colors, with_named_parts, workers }
import ./readings { column_of, finding_titles, order_in_editor, summaries }
import ./steps { enter, finish_request, go_to, open_game }

with test_tabs

fn in_list(tab: BrowserTab) -> List<Text> { tab.texts(css(".listed > *, .ordered, .colors")) }

test "the list and the editor show the split, and unmarking a part loses none of its numbers" {
  tab = open_game(game_with(workers()))
  marked: List<Text> = ["31 ordered", "7 of each color, and 3 neutral", "31 needed for 4 colors"]
  expect in_list(tab) == ["Not listed", "31", "7 of each color, and 3 neutral"]
  tab.click("Edit Workers")
  expect tab.is_checked("In player colors") and order_in_editor(tab) == marked

  tab.click("In player colors")
  expect order_in_editor(tab) == ["23 ordered", "23 needed with 4 players"]
  expect in_list(tab) == ["Not listed", "23"]
  tab.click("In player colors")
  expect order_in_editor(tab) == marked
  tab.press("ctrl+z")
  expect not tab.is_checked("In player colors") and tab.is_visible("23 ordered")
}

test "short and spare are measured from a set in every color" {
  tab = open_game(game_with(workers()))
  tab.click("Edit Workers")
  enter(tab, "On your parts list", "30")
  expect in_list(tab) == ["30", "1 short", "31", "7 of each color, and 3 neutral"]
  expect finding_titles(tab) == ["Workers: your list is short for 4 colors"]

  tab.click(css("dialog button", text: "List 31"))
  expect in_list(tab) == ["31", "31", "7 of each color, and 3 neutral"]
    and finding_titles(tab).is_empty()

  enter(tab, "On your parts list", "32")
  expect in_list(tab) == ["32", "4 spare", "35", "8 of each color, and 3 neutral"]
  expect order_in_editor(tab)
    == ["35 ordered", "8 of each color, and 3 neutral", "31 needed for 4 colors, and 4 spare"]
}

test "in six colors, a list is measured and rounded up by six" {
  tab = open_game(in_six_colors(workers()))
  tab.click("Edit Workers")
  enter(tab, "On your parts list", "44")
  expect in_list(tab) == ["44", "1 short", "45", "7 of each color, and 3 neutral"]
  expect finding_titles(tab) == ["Workers: your list is short for 6 colors"]

  enter(tab, "On your parts list", "45")
  expect in_list(tab) == ["45", "45", "7 of each color, and 3 neutral"]
    and finding_titles(tab).is_empty()

  enter(tab, "On your parts list", "46")
  expect in_list(tab) == ["46", "6 spare", "51", "8 of each color, and 3 neutral"]
  expect order_in_editor(tab)
    == ["51 ordered", "8 of each color, and 3 neutral", "45 needed for 6 colors, and 6 spare"]
}

fn actions(need: Need) -> Part {
  Part { id: 1, name: "Actions", design: :deck(Deck {}), need, is_in_colors: true }
}

test "the fix for extra cards drops one of each color" {
  tab = open_game(game_with(Part { ..actions(Need { per_player: 12 }), listed: 55 }))
  expect tab.texts(css(".ordered")) == ["56"]
  expect finding_titles(tab) == ["2 extra cards cost a whole sheet"]
  go_to(tab, "Sheets")
  expect tab.texts(css("figcaption")) == ["54 cards", "Only 2 cards"]

  tab.click("Order 52 Actions")
  expect tab.texts(css(".sheet-count")) == ["1 sheet"]
  go_to(tab, "Parts")
  expect in_list(tab) == ["52", "4 spare", "52", "13 of each color"]
}

test "in six colors, the fix for extra cards drops one of all six" {
  tab = open_game(in_six_colors(Part { ..actions(Need { per_player: 9 }), listed: 55 }))
  expect in_list(tab) == ["55", "6 spare", "60", "10 of each color"]
  expect finding_titles(tab) == ["6 extra cards cost a whole sheet"]
  go_to(tab, "Sheets")
  expect tab.texts(css("figcaption")) == ["54 cards", "Only 6 cards"]
  expect tab.texts(css(".legend button")) == ["Actions × 60"]

  tab.click("Order 54 Actions")
  expect tab.texts(css(".sheet-count")) == ["1 sheet"]
  go_to(tab, "Parts")
  expect in_list(tab) == ["54", "54", "9 of each color"]
}

test "extra cards that the colors need have no fix" {
  var part = Part { ..actions(Need { per_player: 10 }), is_in_colors: false }
  part.need.set_exception(2, 28)
  tab = open_game(game_with(part))
  expect summaries(tab)[..2] == ["40 pieces", "1 sheet"]
  for button in ["Edit Actions", "In player colors", "Done"] { tab.click(button) }
  expect summaries(tab)[..2] == ["56 pieces", "2 sheets"]
  expect finding_titles(tab) == ["2 extra cards cost a whole sheet"]
  expect tab.texts(css(".remedies button")) == ["Show"]
}

test "sorting the table changes neither the game nor the order of the specification" {
  tab = open_tab("/")
  tab.click(css("th button", text: "Order"))
  expect tab.texts(css(".ordered")) == ["1", "5", "18", "24", "45", "55", "70", "70", "92"]
  expect tab.is_disabled("Undo last change")

  tab.click(css("tbody tr:nth-of-type(1) button"))
  expect tab.value("Name") == "Harbor board"
  tab.type("Fold", "sixths")
  tab.click("Done")
  finish_request(tab)
  names = column_of(tab, :components, "Part")
  expect names.first() == "Voyage cards" and names.last() == "Ships"
}

test "a long list is shown fifty parts to a page, and the tabs count them all" {
  lines = List.filled_by(60, i => ("Token {i + 1}", coin_of(20), Amount(4)))
  (tab, names) = (open_game(with_named_parts(lines)), lines.map(line => line.0))
  expect tab.texts(css(".part-name button")) == names[..50]
  expect summaries(tab)[..2] == ["240 pieces", "3 sheets"]

  tab.click("Next page")
  expect tab.texts(css(".part-name button")) == names[50..]
  expect summaries(tab)[..2] == ["240 pieces", "3 sheets"]
}
