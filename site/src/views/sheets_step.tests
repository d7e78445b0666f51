import random
import test_tabs { BrowserTab, css, open_tab }
import ../rules/need
import ../rules/parts { Board, Deck, Design }
import ../rules/project { Project }
import ../rules/sample { coin_of, hex_tile, with_named_parts, with_parts }
import ./readings { column_of, finding_titles, rows_of }
import ./steps { enter, finish_request, go_to, open_game }

with test_tabs

fn open_sheets() -> BrowserTab {
  tab = open_tab("/")
  go_to(tab, "Sheets")
  tab
}

test "each job says how many sheets it takes, and what's on each" {
  tab = open_sheets()
  expect tab.texts(css(".sheet-count"))
    == ["3 sheets", "1 sheet", "3 punchboards", "1 sheet", "1 sheet"]
  expect tab.is_visible("9 sheets")
  expect tab.is_visible("110 cards on 650 × 590 mm. A sheet holds 54, so there's room for 52 more.")
  expect tab.texts(css(".job:nth-of-type(1) figcaption"))
    == ["54 cards", "54 cards", "Only 2 cards"]
  expect tab.texts(css(".job:nth-of-type(3) figcaption")) == ["24 tokens", "40 tokens", "75 tokens"]
  expect tab.texts(css(".job:nth-of-type(3) .legend li"))
    == ["Coins × 70", "Cargo crates × 45", "Island tiles × 24"]
}

test "every ordered token is drawn, in its own shape" {
  tab = open_sheets()
  drawn = ["circle", "rect", "polygon"].map(shape => tab.count(css(".chipboard {shape}.piece")))
  expect drawn == [70, 45, 24]
}

test "a card is drawn inside the margin and its bleed" {
  tab = open_sheets()
  enter(tab, "Margin (mm)", "10")
  enter(tab, "Bleed (mm)", "2")
  second = css(".spill g:nth-of-type(2) .piece")
  expect ["x", "y", "width", "height"].map(name => tab.attribute(second, name) else "")
    == ["79", "12", "63", "88"]
  bleed = css(".spill g:nth-of-type(2) .bleed")
  expect ["x", "y", "width", "height"].map(name => tab.attribute(bleed, name) else "")
    == ["77", "10", "67", "92"]
}

test "dropping the spares saves the sheet" {
  tab = open_sheets()
  tab.click("Order 90 Voyage cards")
  expect tab.texts(css(".job:nth-of-type(1) figcaption")) == ["54 cards", "54 cards"]
  expect tab.is_visible("108 cards on 650 × 590 mm. A sheet holds 54, and none is wasted.")
}

test "a long job shows its ends, and the rest are a click away" {
  // SRA3 holds 6 by 3 poker cards.
  tab = open_sheets()
  tab.type("Sheet for cards", "digital")
  expect tab.texts(css(".sheet-count"))[0] == "7 sheets"
  expect tab.texts(css(".job:nth-of-type(1) figcaption"))
    == ["18 cards", "18 cards", "18 cards", "Only 2 cards"]
  tab.click("3 more")
  expect tab.is_visible("Sheet 4 of 7: 18 cards")
  for _ in 0..3 { tab.click("Next sheet") }
  expect tab.is_visible("Sheet 7 of 7: 2 cards") and tab.is_disabled("Next sheet")
}

test "a board that's too large to print is said to be left out" {
  tab = open_sheets()
  tab.click("Edit Harbor board")
  enter(tab, "Open width (mm)", "1100")
  tab.click("Done")
  expect tab.is_visible("Harbor board is too large for its sheet, so it isn't counted here.")
  expect tab.is_visible("8 sheets")
}

test "tiles and a few coins take one punchboard, in the drawing, the box and the specification" {
  tab = open_game(with_parts([(hex_tile, 16), (coin_of(20), 4)]))
  go_to(tab, "Sheets")
  expect tab.texts(css(".sheet-count")) == ["1 punchboard"]
  expect tab.texts(css("figcaption")) == ["20 tokens"] and tab.count(css(".chipboard .piece")) == 20
  expect finding_titles(tab).is_empty()
  go_to(tab, "Box")
  expect tab.texts(css(".total > *"))[0] == "2.8 mm"
  finish_request(tab)
  expect rows_of(tab, :prices, ["Copies", "Sheets in all"]) == [["1000", "1000"]]
}

test "coins cost a punchboard only once the rows' ends are full" {
  var project = with_parts([(hex_tile, 16), (coin_of(20), 9)])
  expect finding_titles(open_game(project)) == ["1 extra token costs a whole punchboard"]

  project.parts[1].need.shared = 8
  project.parts[1].listed = 10
  tab = open_game(project)
  go_to(tab, "Sheets")
  expect tab.texts(css("figcaption")) == ["24 tokens", "Only 2 tokens"]
  expect finding_titles(tab) == ["2 extra tokens cost a whole punchboard"]
  tab.click("Order 8 Part 2")
  expect tab.texts(css("figcaption")) == ["24 tokens"]
}

// A sheet holds 40 of these either way round.
fn leaders_and_events(events: need.Amount) -> Project {
  with_named_parts([
    ("Leaders", :deck(Deck { width: 65, height: 100 }), 7),
    ("Events", :deck(Deck { width: 100, height: 65 }), events),
  ])
}

test "a deck that was entered sideways shares one grid with the rest" {
  tab = open_game(leaders_and_events(32))
  go_to(tab, "Sheets")
  expect tab.texts(css(".sheet-count")) == ["1 sheet"] and finding_titles(tab).is_empty()
  expect tab.texts(css(".job hgroup p"))
    == ["39 cards on 650 × 590 mm. A sheet holds 40, so there's room for 1 more."]
  expect tab.count(css(`.sheet .piece[width="65"][height="100"]`)) == 39
  expect [11, 117, 223, 329, 435].map(y => tab.count(css(".sheet .piece[y='{y}']")))
    == [8, 8, 8, 8, 7]

  finish_request(tab)
  expect column_of(tab, :components, "Size") == ["65 × 100 mm", "100 × 65 mm"]
  expect rows_of(tab, :prices, ["Copies", "Sheets in all"]) == [["1000", "1000"]]
}

test "a sideways deck's spares are dropped to save a sheet" {
  var project = leaders_and_events(33)
  project.parts[1].listed = 35
  tab = open_game(project)
  go_to(tab, "Sheets")
  expect tab.texts(css("figcaption")) == ["40 cards", "Only 2 cards"]
  expect finding_titles(tab) == ["2 extra cards cost a whole sheet"]
  tab.click("Order 33 Events")
  expect tab.texts(css(".sheet-count")) == ["1 sheet"]
}

// A sheet holds 18 of these either way round, and would hold 21 if they lay both ways.
test "cards are never turned to fill each other's spaces" {
  tab = open_game(with_parts([
    (:deck(Deck { width: 85, height: 155 }), 36),
    (:deck(Deck { width: 155, height: 85 }), 6),
  ]))
  go_to(tab, "Sheets")
  expect tab.texts(css("figcaption")) == ["18 cards", "18 cards", "6 cards"]
  expect tab.texts(css(".job hgroup p"))
    == ["42 cards on 650 × 590 mm. A sheet holds 18, so there's room for 12 more."]
  expect finding_titles(tab).is_empty()
}

fn card_job(decks: [Deck], counts: [Int]) -> Job {
  var project = with_parts(decks.map(deck => (Design.deck(deck), need.Amount(1))))
  project.card_sheet = :digital
  for i, count in counts { project.parts[i].listed = need.Quantity(count) }
  printing.jobs(project)[0]
}

test "any room that a job is said to have is there, for either of its decks" (seed: u64) {
  var rng = random.new(seed)
  (a, b) = (40 + rng.below(90), 40 + rng.below(90))
  decks = [Deck { width: a, height: b }, Deck { width: b, height: a }]
  (first, second) = (1 + rng.below(60), 1 + rng.below(60))
  job = card_job(decks, [first, second])
  expect describe(job).contains("A sheet holds")
  (_, some(rest)) = describe(job).cut_text("room for ") else return
  room = rest.cut(' ').0.to_int() else panic("it's a number")
  expect room > 0
  for more in [room, room + 1] {
    expected = job.layout.sheet_count + more - room
    expect card_job(decks, [first + more, second]).layout.sheet_count == expected
    expect card_job(decks, [first, second + more]).layout.sheet_count == expected
  }
}

fn map_and_mats() -> Project {
  with_named_parts([
    ("Map", :board(Board { width: 1120, height: 560, fold: :eighths }), 1),
    ("Mats", :board(Board { width: 270, height: 140, fold: :flat }), 4),
  ])
}

test "a board that folds into the box can be priced on the large sheet" {
  tab = open_game(map_and_mats())
  go_to(tab, "Request")
  expect tab.is_disabled("Finish the request")
  expect finding_titles(tab) == ["Map won't fit on a sheet"]
  tab.click("Use the large sheet")
  go_to(tab, "Sheets")
  expect tab.value("Sheet for boards") == "large" and finding_titles(tab).is_empty()
  expect tab.texts(css(".sheet-count")) == ["1 sheet"] and tab.count(css(".sheet .piece")) == 5
  expect tab.texts(css(".job hgroup p")) == ["5 boards on 1420 × 1020 mm."]
  expect tab.attribute(css("svg.sheet"), "viewBox") == "0 0 1420 1020"
  go_to(tab, "Box")
  expect tab.texts(css(".total > *"))[0] == "20.8 mm"

  tab.click("Undo last change")
  go_to(tab, "Sheets")
  expect tab.value("Sheet for boards") == "standard"
  expect finding_titles(tab) == ["Map won't fit on a sheet"]

  tab.click("Use the large sheet")
  finish_request(tab)
  expect rows_of(tab, :sheets) == [["Boards, 2 mm", "1420 × 1020 mm", "5", "1"]]
  tab.click("Copy for an email")
  expect (tab.copied() else "").contains("- Boards, 2 mm | 1420 × 1020 mm | Pieces: 5 | Sheets: 1")
  tab.click("Download CSV")
  expect tab.downloads()[0].text().contains(`"Boards, 2 mm",1420 × 1020 mm,5,1`)
}

test "the sheet for boards goes for every job of boards, and no other" {
  tab = open_sheets()
  expect tab.value("Sheet for boards") == "standard"
  before = tab.texts(css(".job hgroup p"))
  expect before[3..] == ["1 board on 1020 × 720 mm.", "5 boards on 1020 × 720 mm."]
  tab.type("Sheet for boards", "large")
  tab.reload()
  go_to(tab, "Sheets")
  after = tab.texts(css(".job hgroup p"))
  expect after[..3] == before[..3]
  expect after[3..] == ["1 board on 1420 × 1020 mm.", "5 boards on 1420 × 1020 mm."]
}
