import test_tabs { BrowserTab, css, open_tab }
import ../rules/sample { game_with, in_six_colors, workers }
import ./readings { summary_of }
import ./steps { enter, finish_request, go_to, open_file, open_game }

with test_tabs

fn blockers(tab: BrowserTab) -> List<Text> {
  tab.texts(css(".checks [data-severity=blocker] strong"))
}

fn order(tab: BrowserTab) -> List<Text> { tab.texts(css(".ordered, .colors")) }

fn note(tab: BrowserTab) -> Text { tab.texts(css("#colors [role=status]")).join("") }

test "unless a number is entered, there are as many colors as the most players" {
  tab = open_game(game_with(workers()))
  expect tab.texts(css(".names label")) == ["Color 1", "Color 2", "Color 3", "Color 4"]
  expect [1, 2, 3, 4].map(n => tab.value("Color {n}")) == ["Red", "Blue", "Green", "Yellow"]
  expect tab.value("Number of colors") == ""
    and tab.attribute("Number of colors", "placeholder") == "4"
  tab.type("Most players", "12")
  expect tab.value("Number of colors") == ""
    and tab.attribute("Number of colors", "placeholder") == "12"
  expect tab.count(css(".names input")) == 12 and tab.value("Color 12") == "Teal"
}

test "a name that a factory couldn't go by blocks finishing, while a part is in colors" {
  (name, title) = each(
    (" red ", "Colors 1 and 2 have the same name"),
    ("", "Color 2 has no name"),
    ("neutral", "Color 2 is called Neutral"),
  )
  tab = open_game(game_with(workers()))
  tab.type("Color 2", name)
  go_to(tab, "Request")
  expect blockers(tab) == [title] and tab.is_disabled("Finish the request")
  tab.click("Show: {title}")
  expect tab.is_focused(css("#colors")) and tab.value("Color 2") == name

  for button in ["Edit Workers", "In player colors", "Done"] { tab.click(button) }
  expect blockers(tab).is_empty() and summary_of(tab, "Request") == "Ready"
}

test "a color's name that's out of use blocks nothing, and is kept" {
  tab = open_game(game_with(workers()))
  tab.type("Color 4", "Red")
  expect blockers(tab) == ["Colors 1 and 4 have the same name"]
  tab.type("Most players", "3")
  tab.reload()
  expect summary_of(tab, "Request") == "Ready" and not tab.is_visible("Color 4")
  tab.type("Most players", "4")
  expect tab.value("Color 4") == "Red" and summary_of(tab, "Request") == "1 to fix"
}

test "a color's new name makes the request a draft, is undone in one step, and is saved in the file" {
  tab = open_game(game_with(workers()))
  finish_request(tab)
  go_to(tab, "Parts")
  for typed in ["N", "Na", "Navy"] { tab.type("Color 2", typed) }
  expect summary_of(tab, "Request") == "Ready"
  tab.click("Save to a file")
  tab.click("Undo last change")
  expect summary_of(tab, "Request") == "Finished" and tab.value("Color 2") == "Blue"

  other = open_tab("/", browser: "laptop")
  open_file(other, tab.downloads()[0].text())
  expect other.value("Color 2") == "Navy" and other.is_visible("7 of each color, and 3 neutral")
}

test "the order has a set for each color, and goes by the most players once the field is cleared" {
  tab = open_game(game_with(workers()))
  for (typed, colors, total) in [("6", 6, "45"), ("4", 4, "31"), ("12", 12, "87"), ("", 4, "31")] {
    enter(tab, "Number of colors", typed)
    expect order(tab) == [total, "7 of each color, and 3 neutral"]
    expect tab.count(css(".names input")) == colors and note(tab) == ""
  }
}

test "a number of colors that can't be right is refused, with the reason" {
  (tab, saved) = (open_game(game_with(workers())), each("6", ""))
  enter(tab, "Number of colors", saved)
  enter(tab, "Number of colors", each("13", "six", "0", "-6", "6.5"))
  expect tab.value("Number of colors") == saved
  expect order(tab)[0] == if saved == "6" { "45" } else { "31" }
  expect tab.has_text(css(".toast"), "“Number of colors” takes a whole number from 1 to 12")
}

test "the slider changes the set, and leaves the number of colors" {
  tab = open_game(in_six_colors(workers()))
  tab.type("Most players", "5")
  expect tab.value("Number of colors") == "6" and order(tab)[0] == "45"
  tab.type("Fewest players", "4")
  expect tab.value("Number of colors") == "6"
    and order(tab) == ["33", "5 of each color, and 3 neutral"]
}

test "a number of colors that the slider passes is kept, but every player still gets a color" {
  tab = open_game(in_six_colors(workers()))
  tab.type("Most players", "7")
  tab.reload()
  expect tab.value("Number of colors") == "6" and tab.value("Color 7") == "Orange"
  expect order(tab) == ["52", "7 of each color, and 3 neutral"]
  expect note(tab)
    == "That's too few for 7 players to have one each, so the game comes in 7 colors."

  tab.type("Most players", each("6", "4"))
  expect order(tab)[0] == "45" and note(tab) == "" and not tab.is_visible("Color 7")
}

test "a number of colors below the most players is kept, and every name in use is checked" {
  tab = open_game(game_with(workers()))
  typed = each("1", "3")
  enter(tab, "Number of colors", typed)
  expect tab.value("Number of colors") == typed
    and order(tab)[0] == "31"
    and summary_of(tab, "Request") == "Ready"
  expect note(tab)
    == "That's too few for 4 players to have one each, so the game comes in 4 colors."
  tab.type("Color 4", "")
  expect blockers(tab) == ["Color 4 has no name"]
}

test "a color beyond the players has its name checked while it's in use, and kept while it isn't" {
  tab = open_game(in_six_colors(workers()))
  tab.type("Color 6", "red")
  expect blockers(tab) == ["Colors 1 and 6 have the same name"]
    and summary_of(tab, "Request") == "1 to fix"
  enter(tab, "Number of colors", "5")
  expect summary_of(tab, "Request") == "Ready" and not tab.is_visible("Color 6")
  enter(tab, "Number of colors", "6")
  expect tab.value("Color 6") == "red" and summary_of(tab, "Request") == "1 to fix"
}

test "a new number of colors makes the request a draft, is undone, and is saved in the file" {
  tab = open_game(in_six_colors(workers()))
  finish_request(tab)
  go_to(tab, "Parts")
  enter(tab, "Number of colors", "7")
  expect summary_of(tab, "Request") == "Ready" and order(tab)[0] == "52"
  tab.click("Undo last change")
  expect summary_of(tab, "Request") == "Finished"
    and tab.value("Number of colors") == "6"
    and order(tab)[0] == "45"

  tab.click("Save to a file")
  other = open_tab("/", browser: "laptop")
  open_file(other, tab.downloads()[0].text())
  expect other.value("Number of colors") == "6" and order(other)[0] == "45"
}

test "a new game has the number of colors blank" {
  tab = open_tab("/")
  enter(tab, "Number of colors", "7")
  for button in ["Start your own game", "Replace it"] { tab.click(button) }
  expect tab.value("Number of colors") == "" and tab.count(css(".names input")) == 4
}
