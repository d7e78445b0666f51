import test_tabs { css, open_tab }

with test_tabs

test "the order follows the player counts" {
  tab = open_tab("/")
  expect tab.texts(css(".ordered")) == ["92", "18", "70", "70", "45", "24", "1", "5", "22"]
  tab.type("Most players", "6")
  expect tab.is_visible("1–6 players")
  expect tab.texts(css(".ordered")) == ["96", "18", "78", "82", "48", "27", "1", "6", "24"]
}

test "each player count's need is shown, and marked if the list falls short of it" {
  tab = open_tab("/")
  expect tab.texts(css("tbody tr:nth-of-type(4) .need-bars b")) == ["22", "34", "46", "58", "70"]
  expect tab.texts(css("tbody tr:nth-of-type(9) .need-bars b")) == ["4", "22", "12", "16", "20"]
  expect tab.texts(css(".need-bars .short b")) == ["70"]
  expect tab.texts(css(".listed small")) == ["2 spare", "12 short", "3 spare"]
}

test "the game is still there after a reload, and the same in another tab" {
  tab = open_tab("/")
  other = open_tab("/")
  tab.type("Game title", "Tidewater")
  tab.type("Fewest players", "3")
  expect other.value("Fewest players") == "3"
  tab.reload()
  expect tab.value("Game title") == "Tidewater" and tab.is_visible("3–5 players")
}

test "Next leads through the steps, and the tabs sum each one up" {
  tab = open_tab("/")
  expect tab.texts(css("[role=tab] small")) == ["347 pieces", "9 sheets", "40 mm of 70", "1 to fix"]
  for step in ["Sheets", "Box", "Request"] {
    tab.click("Next: {step}")
    expect tab.texts(css("[aria-selected=true] b")) == [step]
  }
}
