import json
import test_tabs { BrowserTab, css, open_tab, wait }
import time
import ../rules/model { Figures }
import ../rules/need
import ../rules/project { Project }
import ../rules/sample { coin_of, drawn_game, game_with, with_parts, workers }
import ./readings { rows_of }
import ./steps { enter, finish_example, finish_request, go_to, open_file, open_game, store_game }

with test_tabs

fn figures_on_page(tab: BrowserTab) -> Figures {
  Figures {
    parts: rows_of(tab, :components, ["Part", "Quantity"]),
    colors: rows_of(tab, :colors, ["Part", "Color", "Quantity"]),
    jobs: rows_of(tab, :sheets, ["Sheet size", "Pieces", "Sheets"]),
    runs: rows_of(tab, :prices, ["Copies", "Sheets in all"]),
  }
}

// The rules' own tests and claims say what the email and the CSV of a game hold.
fn expect_request_for(project: Project, tab: BrowserTab) {
  expect figures_on_page(tab) == model.figures(project)

  dated = Project { ..project, finished_on: time.date(Clock.now()) }
  document = specification.write(finishing.finish(dated) else panic("it's ready"))
  tab.click("Copy for an email")
  tab.click("Download CSV")
  expect tab.copied() == document.as_text()
  expect tab.downloads().last()?.body == document.as_csv().bytes
}

test "the specification's tables come in order, and close up if there are no colors" {
  tab = open_tab("/")
  finish_example(tab)
  expect tab.texts(css("article h3")) == [
    "Components in each game",
    "Pieces by color",
    "Sample sheets for each game",
    "Please quote for",
    "Notes",
  ]
  expect tab.texts(css("article th")).join(", ")
    == [
      "Part, Kind, Size, Material, Quantity",
      "Part, Color, Quantity",
      "Job, Sheet size, Pieces, Sheets",
      "Copies, Sheets in all, Unit price, Tooling, Lead time",
    ].join(", ")

  plain = open_game(with_parts([(coin_of(20), 4)]))
  finish_request(plain)
  expect plain.texts(css("article h3"))
    == ["Components in each game", "Sample sheets for each game", "Please quote for", "Notes"]
}

test "every step gives the figures that the slow model does" {
  set_time_limit(120s)
  project = drawn_game(u64(each(0..40)))
  (tab, expected) = (open_game(project), model.figures(project))
  expect tab.texts(css(".ordered")).filter(it => it != "0") == expected.parts.map(part => part[1])
  go_to(tab, "Sheets")
  expect tab.texts(css(".sheet-count")).map(it => Text(it.cut(' ').0))
    == expected.jobs.map(job => job[2])
  finish_request(tab)
  expect_request_for(project, tab)
}

test "the specification shows a long parts list in full, though the Parts step has it in pages" {
  project = with_parts(List.filled_by(120, i => (coin_of(10 + i), need.Amount(1 + i % 3))))
  tab = open_game(project)
  finish_request(tab)
  expect_request_for(project, tab)
}

test "the specification shows a long table of colors in full" {
  var project = with_parts(List.filled(90, (coin_of(10), need.Amount(1))))
  project.players.most = 12
  for edit part in project.parts { (part.need.per_player, part.is_in_colors) = (1, true) }
  tab = open_game(project)
  finish_request(tab)
  expect figures_on_page(tab).colors.size == 90 * 13
  expect_request_for(project, tab)
}

test "the table of colors is only there while a part is marked" {
  tab = open_game(game_with(workers()))
  finish_request(tab)
  expect figures_on_page(tab).colors.map(row => row[1..].join(" "))
    == ["Red 7", "Blue 7", "Green 7", "Yellow 7", "Neutral 3"]
  expect tab.is_visible("Pieces by color")
  expect_request_for(game_with(workers()), tab)

  go_to(tab, "Parts")
  for button in ["Edit Workers", "In player colors", "Done"] { tab.click(button) }
  finish_request(tab)
  expect figures_on_page(tab).parts == [["Workers", "23"]] and not tab.is_visible("Pieces by color")
}

test "the example in seven colors has a row for each, and still plays with 1–5" {
  tab = open_tab("/")
  enter(tab, "Number of colors", "7")
  finish_example(tab)
  tab.click("Copy for an email")
  tab.click("Download CSV")
  (email, csv) = (tab.copied() else "", tab.downloads()[0].text())
  expect tab.has_text(css("article"), "1–5 players")
  expect email.contains("Plays with: 1–5 players") and csv.contains("Plays with,1–5 players")

  names = ["Red", "Blue", "Green", "Yellow", "Black", "White", "Orange"]
  expect figures_on_page(tab).colors.map(row => row.join(" "))
    == names.map(name => "Ships {name} 11")
  expect email.lines().filter(line => line.starts_with("- Ships"))[1..].join("\n")
    == names.map(name => "- Ships | {name} | Quantity: 11").join("\n")
  expect csv.lines().filter(line => line.starts_with("Ships"))[1..].join("\n")
    == names.map(name => "Ships,{name},11").join("\n")
}

test "a list that's rounded up past 15,000 can be finished, saved and opened again" {
  tab = open_game(game_with(workers()))
  tab.click("Edit Workers")
  enter(tab, "On your parts list", "15000")
  tab.click("Done")
  finish_request(tab)
  tab.click("Save to a file")
  other = open_tab("/", browser: "laptop")
  open_file(other, tab.downloads()[0].text())
  tab.reload()
  for each_tab in [tab, other] {
    go_to(each_tab, "Request")
    expect figures_on_page(each_tab).parts == [["Workers", "15003"]]
    expect figures_on_page(each_tab).colors.map(row => row[2])
      == ["3750", "3750", "3750", "3750", "3"]
  }
}

test "the request that's on show follows another tab from one finished game to the next" {
  tab = open_game(drawn_game(0))
  finish_request(tab)
  for seed in 1..=12 {
    project = Project { ..drawn_game(u64(seed)), finished_on: time.date(Clock.now()) }
    store_game(tab, json.encode(project))
    wait(1s)  // A page may only begin ten downloads at a time.
    expect_request_for(project, tab)
  }
}
