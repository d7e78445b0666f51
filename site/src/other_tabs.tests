// What's entered for one part never changes another part, or another game.
import json
import test_tabs { BrowserTab, css, open_tab }
import ./rules/parts { Deck, Design }
import ./rules/need { Amount }
import ./rules/project { Project }
import ./rules/project_file
import ./rules/sample { coin_of, with_parts }
import ./views/steps { enter, go_to, open_file, open_game }

with test_tabs

fn game_of(name: Str, design: Design, needed: Amount) -> Project {
  var project = with_parts([(design, needed)])
  project.parts[0].name = name
  project
}

// The editor is open on 54 Cards, with 99 typed and not yet entered.
fn typing_for_cards() -> BrowserTab {
  tab = open_game(game_of("Cards", :deck(Deck {}), 54))
  tab.click("Edit Cards")
  tab.type("In every game", "99")
  tab
}

fn expect_30_coins(tab: BrowserTab) {
  expect not tab.is_visible("Done")
  expect tab.texts(css(".part-name button")) == ["Coins"] and tab.texts(css(".ordered")) == ["30"]
}

test "a game that's opened in another tab closes the editor, and drops what's being typed" {
  tab = typing_for_cards()
  other = open_tab("/")
  open_file(other, project_file.write(game_of("Coins", coin_of(20), 30)))
  other.click("Replace it")
  for each_tab in [tab, other] {
    expect_30_coins(each_tab)
    each_tab.reload()
    expect_30_coins(each_tab)
  }
}

test "so does one that this tab only learns of as it saves" {
  tab = typing_for_cards()
  tab.store(:local, "project", json.encode(game_of("Coins", coin_of(20), 30)), is_heard: false)
  way_out = each("Done", "enter", "tab", "escape")
  if way_out == "Done" { tab.click("Done") } else { tab.press(way_out) }
  expect_30_coins(tab)
  tab.reload()
  expect_30_coins(tab)
}
