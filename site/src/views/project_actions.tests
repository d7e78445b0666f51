import test_tabs { css, open_tab }
import time
import ./readings { finding_titles_in_editor, rows_of, summaries }
import ./steps { enter, finish_example, finish_request, go_to, open_file }

with test_tabs

test "a game goes from a blank page to a finished request" {
  tab = open_tab("/")
  tab.click("Start your own game")
  expect not tab.is_visible("Start your own game")
  for (step, empty) in [
    ("Sheets", "There's nothing to print yet."),
    ("Box", "0.8 mm"),
    ("Request", "4 to fix"),
  ] {
    go_to(tab, step)
    expect tab.is_visible(empty)
  }

  tab.type("Game title", "Moths")
  tab.type("Your name or studio", "Ada")
  tab.type("Email for quotes", "ada@example.com")
  go_to(tab, "Parts")
  tab.click("Add a deck")
  expect tab.is_focused("Name") and finding_titles_in_editor(tab) == ["A part has no name"]
  tab.type("Name", "Wings")
  enter(tab, "In every game", "56")
  expect finding_titles_in_editor(tab) == ["2 extra cards cost a whole sheet"]
  tab.click("Done")
  finish_request(tab)
  expect rows_of(tab, :components) == [["Wings", "deck", "63 × 88 mm", "300 gsm ivory core", "56"]]
  expect rows_of(tab, :sheets) == [["Poker cards, 300 gsm ivory core", "650 × 590 mm", "56", "2"]]
}

test "work isn't replaced without asking, and Undo brings it back" {
  tab = open_tab("/")
  tab.type("Game title", "Mine")
  for (answer, title) in [("Cancel", "Mine"), ("Replace it", "")] {
    tab.click("New")
    tab.click("A blank game")
    tab.click(answer)
    expect tab.value("Game title") == title
  }

  tab.click("Undo last change")
  expect tab.value("Game title") == "Mine"
}

test "a blank game is replaced by the example without asking, and Undo brings it back" {
  tab = open_tab("/")
  for button in ["Start your own game", "New", "The example game"] { tab.click(button) }
  expect not tab.is_visible("Replace it") and tab.value("Game title") == "Harbor Lights"
  expect summaries(tab) == ["380 pieces", "9 sheets", "Too small", "1 to fix"]

  tab.click("Undo last change")
  expect tab.value("Game title") == ""
  expect summaries(tab) == ["0 pieces", "0 sheets", "0.8 mm of 70", "4 to fix"]
}

test "a saved file opens in another browser" {
  tab = open_tab("/")
  tab.type("Most players", "6")
  tab.click("Save to a file")
  expect tab.downloads()[0].name == "harbor-lights.punchlist.json"

  other = open_tab("/", browser: "laptop")
  open_file(other, tab.downloads()[0].text())
  expect other.is_visible("1–6 players")
  expect other.texts(css(".ordered")) == tab.texts(css(".ordered"))
}

test "a finished request is still finished when its file is opened" {
  tab = open_tab("/")
  finish_example(tab)
  tab.click("Save to a file")

  other = open_tab("/", browser: "laptop")
  open_file(other, tab.downloads()[0].text())
  go_to(other, "Request")
  expect other.is_visible("Finished")
  expect other.texts(css("article td")) == tab.texts(css("article td"))
}

test "a file that isn't a game is refused" {
  tab = open_tab("/")
  open_file(tab, `{"name": "something else"}`)
  expect tab.has_text(css(".toast"), "“game.json” isn't a game that was saved by Punchlist.")
  expect tab.value("Game title") == "Harbor Lights"
}

test "a file can't finish a request whose board doesn't fit" {
  tab = open_tab("/")
  open_file(tab, project_file.write(Project {
    ..example.harbor_lights(),
    title: "Forged",
    finished_on: time.Date.of(2027, 1, 8),
  }))

  go_to(tab, "Request")
  expect tab.value("Game title") == "Forged" and tab.is_disabled("Finish the request")
}

test "the large sheet is saved in the file, and a new game has the standard one" {
  tab = open_tab("/")
  go_to(tab, "Sheets")
  tab.type("Sheet for boards", "large")
  tab.click("Save to a file")

  other = open_tab("/", browser: "laptop")
  open_file(other, tab.downloads()[0].text())
  go_to(other, "Sheets")
  expect other.value("Sheet for boards") == "large"
  for button in ["Start your own game", "Replace it"] { other.click(button) }
  go_to(other, "Sheets")
  expect other.value("Sheet for boards") == "standard"
}

test "a title's marks stay with their letters, in the name of every download" {
  tab = open_tab("/")
  tab.type("Game title", "हिंदी खेल")
  finish_example(tab)
  for button in ["Save to a file", "Download CSV"] { tab.click(button) }
  expect tab.downloads().map(file => file.name) == ["हिंदी-खेल.punchlist.json", "हिंदी-खेल-request.csv"]
}
