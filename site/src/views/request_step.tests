import test_tabs { BrowserTab, css, open_tab }
import ./readings { column_of, request_status }
import ./steps { enter, finish_example, go_to }

with test_tabs

test "a board that exceeds the box blocks finishing, to the millimeter" {
  tab = open_tab("/")
  go_to(tab, "Request")
  expect tab.is_disabled("Finish the request")
  expect request_status(tab) == ["You can't finish yet. Harbor board won't fit in the box."]

  for (length, is_blocked) in [("419", true), ("420", false)] {
    go_to(tab, "Box")
    enter(tab, "Length (mm)", length)
    go_to(tab, "Request")
    expect tab.is_disabled("Finish the request") == is_blocked
  }
}

test "a request needs a name, an email address and a print run" {
  tab = open_tab("/")
  tab.click("Fold it in six")
  go_to(tab, "Request")
  expect request_status(tab) == ["Nothing blocks this, though 3 checks are worth a look."]
  tab.type("Your name or studio", " ")
  tab.type("Email for quotes", "mara@")
  for run in ["1,000", "2,000", "5,000"] { tab.click(run) }
  expect tab.is_disabled("Finish the request")
  expect request_status(tab) == [
    "You can't finish yet. Your name is missing. There's no valid email address. No print run is chosen.",
  ]
}

test "the specification orders what the rules need, even where the list was short" {
  tab = open_tab("/")
  finish_example(tab)
  expect column_of(tab, :components, "Part")[3] == "Coins"
  expect column_of(tab, :components, "Quantity")
    == ["92", "18", "70", "70", "45", "24", "1", "5", "55"]
  expect column_of(tab, :components, "Size")[8] == "up to 18 × 14 × 10 mm"
  expect column_of(tab, :colors, "Color") == ["Red", "Blue", "Green", "Yellow", "Black"]
  expect column_of(tab, :colors, "Quantity") == ["11", "11", "11", "11", "11"]
  expect column_of(tab, :sheets, "Sheets") == ["3", "1", "3", "1", "1"]
  expect column_of(tab, :prices, "Copies") == ["1000", "2000", "5000"]
  expect column_of(tab, :prices, "Sheets in all") == ["9000", "18000", "45000"]
  expect tab.is_visible("about 52 mm") and tab.is_visible("Mara Lindqvist, mara@example.com")
}

test "the specification can be copied and downloaded" {
  tab = open_tab("/")
  finish_example(tab)
  tab.click("Copy for an email")
  expect (tab.copied() else "").contains(
    "- Coins | tokens | 20 mm round | 2 mm punchboard | Quantity: 70\n"
  )
  tab.click("Download CSV")
  expect tab.downloads().map(file => file.name) == ["harbor-lights-request.csv"]
  expect tab.downloads()[0].text().contains("Coins,tokens,20 mm round,2 mm punchboard,70\r\n")
}

test "the factory is told how a hexagon is measured, on the page, in the email and in the CSV" {
  tab = open_tab("/")
  finish_example(tab)
  expect column_of(tab, :components, "Size")[5] == "52 mm hexagon, flat to flat"
  tab.click("Copy for an email")
  expect (tab.copied() else "").contains(
    "- Island tiles | tokens | 52 mm hexagon, flat to flat | 2 mm"
  )
  tab.click("Download CSV")
  expect tab.downloads()[0]
    .text()
    .contains(`Island tiles,tokens,"52 mm hexagon, flat to flat",2 mm`)
}

test "a finished request lasts until the game changes, in any tab" {
  tab = open_tab("/")
  finish_example(tab)
  tab.reload()
  go_to(tab, "Request")
  expect tab.is_visible("Download CSV") and tab.is_visible("Finished")

  other = open_tab("/")
  other.type("Most players", "6")
  expect not tab.is_visible("Download CSV") and tab.is_visible("Finish the request")
  other.click("Undo last change")
  tab.click("Reopen")
  expect tab.is_visible("Finish the request")
}

test "a printout has just the specification" {
  tab = open_tab("/")
  finish_example(tab)
  tab.set_printing(true)
  expect tab.is_visible(css("article"))
  for target in ["Punchlist", "Game title", "Checks", "Download CSV", "Finished"] {
    expect not tab.is_visible(target)
  }
}

test "the rulebook, the print runs and the notes reach the specification" {
  tab = open_tab("/")
  go_to(tab, "Box")
  enter(tab, "Rulebook pages", "40")
  go_to(tab, "Request")
  for run in ["5,000", "250"] { tab.click(run) }
  tab.type("Notes for the factory", "Linen finish, please.")
  finish_example(tab)
  expect tab.is_visible("40 pages, up to 280 × 280 mm") and tab.is_visible("about 53.5 mm")
  expect column_of(tab, :prices, "Copies") == ["250", "1000", "2000"]
  expect tab.texts(css("article li")).last() == "Linen finish, please."
}

test "no long word pushes the quantities off the paper" {
  set_time_limit(120s)
  long = "harbor_coins_final_".repeat(8)
  tab = open_tab("/")
  for field in ["Game title", "Color 2"] { tab.type(field, long) }
  tab.click("Edit Coins")
  tab.type("Name", long)
  tab.click("Done")
  go_to(tab, "Request")
  for field in ["Your name or studio", "Notes for the factory"] { tab.type(field, long) }
  finish_example(tab)
  tab.resize(718, 1000)
  tab.set_printing(true)
  for cell in tab.bounding_boxes(css("article td:last-child")) {
    expect cell.x + cell.width <= 718.0
  }

  expect not tab.overflows_horizontally(css("html"))
}
