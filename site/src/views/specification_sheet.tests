import json
import test_tabs { BrowserTab, css, wait }
import time
import ../rules/model { Figures }
import ../rules/need
import ../rules/project { Project }
import ../rules/sample { coin_of, drawn_game, with_parts }
import ./steps { go_to, open_game }

with test_tabs

// The cells under some headings, in the table that has those.
fn columns(tab: BrowserTab, headings: [Text]) -> List<List<Text>> {
  for position in 1..=3 {
    section = "article > section:nth-of-type({position})"
    shown = tab.texts(css("{section} th"))
    picked = headings.filter_map(heading => shown.find(heading))
    if picked.size < headings.size { continue }
    return tab.texts(css("{section} td"))
      .chunks(shown.size)
      .map(row => picked.map(column => row[column]))
  }

  []
}

fn figures_on_page(tab: BrowserTab) -> Figures {
  Figures {
    parts: columns(tab, ["Part", "Quantity"]),
    jobs: columns(tab, ["Sheet size", "Pieces", "Sheets"]),
    runs: columns(tab, ["Copies", "Sheets in all"]),
  }
}

fn finish(tab: BrowserTab) {
  go_to(tab, "Request")
  tab.click("Finish the request")
}

// The rules' own tests and claims say what the email and the CSV of a game hold.
fn expect_request_for(project: Project, tab: BrowserTab) {
  expect figures_on_page(tab) == model.figures(project)

  dated = Project { ..project, finished_on: time.date(Clock.now()) }
  document = specification.write(finishing.finish(dated) else panic("it's ready"))
  tab.click("Copy for an email")
  tab.click("Download CSV")
  expect tab.copied() == document.as_text()
  expect tab.downloads().last()?.body == document.as_csv().bytes
}

test "every step gives the figures that the slow model does" {
  set_time_limit(120s)
  project = drawn_game(u64(each(0..40)))
  (tab, expected) = (open_game(project), model.figures(project))
  expect tab.texts(css(".ordered")).filter(it => it != "0") == expected.parts.map(part => part[1])
  go_to(tab, "Sheets")
  expect tab.texts(css(".sheet-count")).map(it => Text(it.cut(' ').0))
    == expected.jobs.map(job => job[2])
  finish(tab)
  expect_request_for(project, tab)
}

test "a long parts list is shown in full, though the Parts step has it in pages" {
  project = with_parts(List.filled_by(120, i => (coin_of(10 + i), need.Amount(1 + i % 3))))
  tab = open_game(project)
  finish(tab)
  expect_request_for(project, tab)
}

test "the request that's on show follows another tab from one finished game to the next" {
  tab = open_game(drawn_game(0))
  finish(tab)
  for seed in 1..=12 {
    project = Project { ..drawn_game(u64(seed)), finished_on: time.date(Clock.now()) }
    tab.store(:local, "project", json.encode(project))
    wait(1s)  // A page may only begin ten downloads at a time.
    expect_request_for(project, tab)
  }
}
