import test_tabs { BrowserTab, css, open_tab }
import ../rules/sample { game_with, workers }
import ./steps { go_to, open_file, open_game }

with test_tabs

fn blockers(tab: BrowserTab) -> List<Text> {
  tab.texts(css(".checks [data-severity=blocker] strong"))
}

fn request(tab: BrowserTab) -> Text { tab.texts(css("[role=tab] small"))[3] }

test "there are as many colors as the most players" {
  tab = open_game(game_with(workers()))
  expect tab.texts(css("#colors label")) == ["Color 1", "Color 2", "Color 3", "Color 4"]
  expect [1, 2, 3, 4].map(n => tab.value("Color {n}")) == ["Red", "Blue", "Green", "Yellow"]
  tab.type("Most players", "12")
  expect tab.count(css("#colors input")) == 12 and tab.value("Color 12") == "Teal"
}

test "a name that a factory couldn't go by blocks finishing, while a part is in colors" {
  (name, title) = each(
    (" red ", "Colors 1 and 2 have the same name"),
    ("", "Color 2 has no name"),
    ("neutral", "Color 2 is called Neutral"),
  )
  tab = open_game(game_with(workers()))
  tab.type("Color 2", name)
  go_to(tab, "Request")
  expect blockers(tab) == [title] and tab.is_disabled("Finish the request")
  tab.click("Show: {title}")
  expect tab.is_focused(css("#colors")) and tab.value("Color 2") == name

  for button in ["Edit Workers", "In player colors", "Done"] { tab.click(button) }
  expect blockers(tab).is_empty() and request(tab) == "Ready"
}

test "a name that's out of use blocks nothing, and is kept" {
  tab = open_game(game_with(workers()))
  tab.type("Color 4", "Red")
  expect blockers(tab) == ["Colors 1 and 4 have the same name"]
  tab.type("Most players", "3")
  tab.reload()
  expect request(tab) == "Ready" and not tab.is_visible("Color 4")
  tab.type("Most players", "4")
  expect tab.value("Color 4") == "Red" and request(tab) == "1 to fix"
}

test "a new name makes the request a draft, is undone in one step, and is saved in the file" {
  tab = open_game(game_with(workers()))
  go_to(tab, "Request")
  tab.click("Finish the request")
  go_to(tab, "Parts")
  for typed in ["N", "Na", "Navy"] { tab.type("Color 2", typed) }
  expect request(tab) == "Ready"
  tab.click("Save to a file")
  tab.click("Undo last change")
  expect request(tab) == "Finished" and tab.value("Color 2") == "Blue"

  other = open_tab("/", browser: "laptop")
  open_file(other, tab.downloads()[0].text())
  expect other.value("Color 2") == "Navy" and other.is_visible("7 of each color, and 3 neutral")
}
