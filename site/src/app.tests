import test_tabs { css, open_tab, role }
import ./rules/sample { coin_of, cube_of, hex_tile, with_parts }
import ./views/readings { finding_titles, order_in_editor, rows_of, summaries }
import ./views/steps { enter, finish_request, go_to, open_game, store_game }

with test_tabs

test "the example goes to a finished request just as README.md shows" {
  tab = open_tab("/")
  expect summaries(tab) == ["380 pieces", "9 sheets", "Too small", "1 to fix"]
  expect finding_titles(tab).size == 4
  tab.click("Fold it in six")
  expect summaries(tab)[2..] == ["52 mm of 70", "Ready"]

  for fix in ["List 70", "List 55", "Order 90 Voyage cards"] { tab.click(fix) }
  expect summaries(tab) == ["378 pieces", "8 sheets", "51.4 mm of 70", "Ready"]
  expect tab.is_visible("Everything adds up")

  finish_request(tab)
  expect rows_of(tab, :prices, ["Copies", "Sheets in all"])
    == [["1000", "8000"], ["2000", "16000"], ["5000", "40000"]]
  for button in [
    "Print or save as PDF",
    "Copy for an email",
    "Download CSV",
    "Start your own game",
  ] {
    expect tab.is_visible(button)
  }
}

test "the order follows the player counts" {
  tab = open_tab("/")
  expect tab.texts(css(".ordered")) == ["92", "18", "70", "70", "45", "24", "1", "5", "55"]
  tab.type("Most players", "6")
  expect tab.is_visible("1–6 players")
  expect tab.texts(css(".ordered")) == ["96", "18", "78", "82", "48", "27", "1", "6", "66"]
}

test "the example's ships come in a set for each color, whoever needs the most" {
  tab = open_tab("/")
  expect tab.texts(css(".colors")) == ["11 of each color"]
  tab.type("Fewest players", "3")
  expect tab.texts(css(".ordered")).last() == "25" and not tab.has_text(css(".checks"), "Ships")
  tab.click("Edit Ships")
  expect order_in_editor(tab)
    == ["25 ordered", "5 of each color", "20 needed for 5 colors, and 5 spare"]
}

test "in seven colors the example has more ships, and no more of anything else" {
  tab = open_tab("/")
  expect tab.value("Number of colors") == ""
    and tab.attribute("Number of colors", "placeholder") == "5"
  enter(tab, "Number of colors", "7")
  expect tab.count(css(".names input")) == 7
  expect (tab.value("Color 1"), tab.value("Color 7")) == ("Red", "Orange")
  expect tab.texts(css(".ordered")) == ["92", "18", "70", "70", "45", "24", "1", "5", "77"]
  expect tab.texts(css(".colors")) == ["11 of each color"] and tab.is_visible("55 short")
  expect tab.is_visible("Ships: your list is short for 7 colors") and tab.is_visible("9 sheets")
  tab.click("List 77")
  expect not tab.has_text(css(".checks"), "Ships")
}

test "each player count's need is shown, and marked if the list falls short of it" {
  tab = open_tab("/")
  expect tab.texts(css("tbody tr:nth-of-type(4) .need-bars b")) == ["22", "34", "46", "58", "70"]
  expect tab.texts(css("tbody tr:nth-of-type(9) .need-bars b")) == ["4", "22", "12", "16", "20"]
  expect (tab.attribute(css("tbody tr:nth-of-type(4) li:first-child .bar"), "style")
    else "").contains("height: 31%")
  expect tab.texts(css(".need-bars .short b")) == ["70"]
  expect tab.texts(css(".listed small")) == ["2 spare", "12 short", "3 spare", "33 short"]
}

test "the game is still there after a reload, and the same in another tab" {
  tab = open_tab("/")
  other = open_tab("/")
  tab.type("Game title", "Tidewater")
  tab.type("Fewest players", "3")
  expect other.value("Fewest players") == "3"
  tab.reload()
  expect tab.value("Game title") == "Tidewater" and tab.is_visible("3–5 players")
}

test "Next leads through the steps, and the tabs sum each one up" {
  tab = open_tab("/")
  expect summaries(tab) == ["380 pieces", "9 sheets", "Too small", "1 to fix"]
  marks = [1, 2, 3].map(
    step => tab.attribute(css("[role=tab]:nth-of-type({step}) .mark"), "data-severity") else ""
  )
  expect marks == ["warning", "saving", "blocker"] and tab.count(css(".mark")) == 3
  tab.click("Fold it in six")
  expect summaries(tab)[2..] == ["52 mm of 70", "Ready"]
  for step in ["Sheets", "Box", "Request"] {
    tab.click("Next: {step}")
    expect tab.texts(css("[aria-selected=true] b")) == [step]
  }
}

test "every step fits a phone, even with twelve players" {
  tab = open_tab("/")
  tab.resize(360, 740)
  tab.type("Most players", "12")
  tab.click("Fold it in six")
  for step in ["Parts", "Sheets", "Box", "Request"] {
    go_to(tab, step)
    expect not tab.overflows_horizontally(css("html"))
  }

  tab.click("Finish the request")
  expect not tab.overflows_horizontally(css("html"))
}

test "a saved game that can't be read is owned up to" {
  tab = open_tab("/")
  expect tab.count(role(:alert)) == 0
  store_game(tab, `{"bleed": -1}`)
  tab.reload()
  expect tab.has_text(role(:alert), "couldn't be read")
}

test "the largest order of the largest boards can be shown at every step" {
  tab = open_tab("/")
  tab.click("Fold it in six")
  for part in ["Harbor board", "Ships", "Contracts"] {
    tab.click("Edit {part}")
    enter(tab, "On your parts list", "15000")
    tab.click("Done")
  }

  go_to(tab, "Sheets")
  expect tab.texts(css(".sheet-count"))[1..4] == ["171 sheets", "3 punchboards", "15,000 sheets"]
  go_to(tab, "Box")
  expect tab.is_visible("180,000 mm") and tab.is_visible("The lid may not close")
  finish_request(tab)
  expect tab.is_visible("Finished")
}

// Each punchboard of 16 tiles has room for 8 coins, so the 15,000 tiles take 937 and a half. The
// half has room for 4 and 50, and the other 7,450 coins go 100 to a punchboard.
test "the largest order of tiles and coins fills the end of every row" {
  var project = with_parts([(hex_tile, 1), (coin_of(20), 1)])
  for edit part in project.parts { part.listed = 15_000 }
  tab = open_game(project)
  go_to(tab, "Sheets")
  expect tab.texts(css(".sheet-count")) == ["1,013 punchboards"]
  expect tab.texts(css("figcaption")) == ["24 tokens", "24 tokens", "24 tokens", "50 tokens"]
}

test "clicking and typing at random never breaks the page" {
  set_time_limit(120s)
  open_tab("/").run_random_steps(120)
}

test "the largest orders in twelve colors are rounded up, laid out and packed" {
  var project = with_parts([(hex_tile, 1), (coin_of(20), 11), (cube_of(60), 1)])
  if each(false, true) { project.color_count = 12 } else { project.players.most = 12 }
  for edit part in project.parts { (part.listed, part.is_in_colors) = (15_000, true) }
  tab = open_game(project)
  expect tab.texts(css(".ordered")) == ["15,001", "15,011", "15,001"]
  go_to(tab, "Sheets")
  expect tab.texts(css(".job hgroup p")) == ["30,012 tokens on 285 × 285 mm."]

  // Each cube has a bag of its own, and they stand nine to a level, in 1,667 levels.
  go_to(tab, "Box")
  expect tab.is_visible("100,020 mm")
  finish_request(tab)
  expect rows_of(tab, :colors).size == 3 * 13
}
