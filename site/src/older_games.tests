// An older game keeps all its figures, and its specification.
import test_tabs { BrowserTab, css, open_tab }
import ./views/steps { enter, go_to, open_file, store_game }

with test_tabs

// The last build in which a bit had one size saved this game, and wrote this email for it.
const rails = `{"title":"Rails","players":{"fewest":2,"most":5},"parts":[{"id":1,"name":"Map","design":{"board":{"width":790,"height":525,"fold":"sixths","thickness":"standard"}},"need":{"shared":1,"per_player":0,"exceptions":[]}},{"id":2,"name":"Tickets","design":{"deck":{"width":44,"height":67,"stock":"ivory_core"}},"need":{"shared":144,"per_player":0,"exceptions":[]}},{"id":3,"name":"Trains","design":{"bits":{"material":"plastic","size":26}},"need":{"shared":0,"per_player":48,"exceptions":[]}}],"card_sheet":"press","board_sheet":"standard","margin":8,"bleed":3,"box":{"length":290,"width":290,"depth":70},"rulebook_pages":12,"print_runs":["of_1000"],"designer":"Ada","email":"ada@example.com","notes":"","finished_on":"2027-01-08"}`

const rails_email = """
  Request for quotation: Rails

  From: Ada, ada@example.com
  Date: 2027-01-08
  Plays with: 2–5 players
  Box, inside: 290 × 290 × 70 mm
  Packed height: about 116.8 mm
  Rulebook: 12 pages, up to 280 × 280 mm

  Components in each game
  - Map | board | 790 × 525 mm, folded in six to 264 × 263 mm | 2 mm board | Quantity: 1
  - Tickets | deck | 44 × 67 mm | 300 gsm ivory core | Quantity: 144
  - Trains | bits | up to 26 mm | Plastic | Quantity: 240

  Sample sheets for each game
  - Boards, 2 mm | 1020 × 720 mm | Pieces: 1 | Sheets: 1
  - Mini cards, 300 gsm ivory core | 650 × 590 mm | Pieces: 144 | Sheets: 2

  Please quote for
  - Copies: 1000 | Sheets in all: 3000 | Unit price: ____ | Tooling: ____ | Lead time: ____

  Notes
  - Sizes are after trimming. The sample sheets allow 3 mm of bleed round each piece, and a margin of 8 mm.
  - The contents may stand 46.8 mm above the box. Please advise on its depth.

  """

type Source = browser | file

fn open_older(game: Str, source: Source) -> BrowserTab {
  tab = open_tab("/")
  match source {
    :browser => {
      store_game(tab, game)
      tab.reload()
    }
    :file => open_file(tab, "\{\"punchlist_project\":{game}}")
  }

  tab
}

test "an older game opens with its bits as cubes, and is still the same request" {
  tab = open_older(rails, each(Source.all))
  expect tab.is_visible("up to 26 mm") and tab.is_visible("The lid may not close")
  go_to(tab, "Request")
  tab.click("Copy for an email")
  expect tab.copied() == rails_email

  // By now it has been saved in today's form.
  for button in ["Reopen", "Undo last change"] { tab.click(button) }
  tab.reload()
  go_to(tab, "Request")
  tab.click("Copy for an email")
  expect tab.copied() == rails_email
}

test "an older game's bits can be given their real size, and keep it in the browser and in a file" {
  tab = open_older(rails, each(Source.all))
  tab.click("Edit Trains")
  enter(tab, "Width (mm)", "10")
  enter(tab, "Thickness (mm)", "8")
  expect not tab.is_checked("In player colors")
  is_marked = each(false, true)
  if is_marked { tab.click("In player colors") }
  tab.click("Done")
  tab.click("Save to a file")
  other = open_tab("/", browser: "laptop")
  open_file(other, tab.downloads()[0].text())
  tab.reload()
  for each_tab in [tab, other] {
    expect each_tab.is_visible("up to 26 × 10 × 8 mm")
    expect each_tab.is_visible("48 of each color") == is_marked
    expect each_tab.is_visible("37.1 mm of 70") and not each_tab.is_visible("The lid may not close")
    go_to(each_tab, "Box")
    expect each_tab.count(css(`.side-view rect[data-tone="3"]`)) == 4
  }
}

// The last build that had no number of colors saved this game.
const workshop = `{"title":"Sample","players":{"fewest":2,"most":4},"color_names":["Red","Blue","Green","Yellow","Black","White","Orange","Purple","Pink","Brown","Gray","Teal"],"parts":[{"id":1,"name":"Workers","design":{"bits":{"stet_version":2,"material":"wood","length":16,"width":16,"thickness":16}},"need":{"shared":3,"per_player":5,"exceptions":[[3,22]]},"is_in_colors":true}],"card_sheet":"press","board_sheet":"standard","margin":8,"bleed":3,"box":{"length":290,"width":290,"depth":70},"rulebook_pages":12,"print_runs":["of_1000"],"designer":"Ada","email":"ada@example.com","notes":""}`

test "an older game in colors opens with their number blank, and goes by its most players" {
  tab = open_older(workshop, each(Source.all))
  expect tab.value("Number of colors") == "" and tab.count(css(".names input")) == 4
  expect tab.texts(css(".ordered, .colors")) == ["31", "7 of each color, and 3 neutral"]
}
