import test_tabs { css, open_tab }
import ../rules/game_box { GameBox }
import ../rules/parts { Deck }
import ../rules/project { Project }
import ../rules/sample { folded_example, with_parts }
import ./steps { enter, finish_request, go_to, open_game }

with test_tabs

test "the layers are listed from the top down, and add up to the height" {
  tab = open_tab("/")
  go_to(tab, "Box")
  expect tab.is_visible("This leaves out Harbor board, which won't fit.")
  tab.click("Fold it in six")
  expect tab.count(css(".alert")) == 0
  expect tab.texts(css(".layers span"))
    == ["Rulebook", "Decks and bags", "Player mats", "Harbor board", "3 punchboards of 2 mm"]
  expect tab.texts(css(".layers b")) == ["1 mm", "28.6 mm", "4.5 mm", "12 mm", "6 mm"]
  expect tab.texts(css(".total > *")) == ["52 mm", "fits in a box 70 mm deep"]
}

test "the drawings have each pile, and the rulebook's top is at the packed height" {
  tab = open_tab("/")
  go_to(tab, "Box")
  tab.click("Fold it in six")
  expect tab.count(css(".exploded [data-contents=board] .top")) == 1 + 2
  expect tab.attribute(css(".side-view [data-contents=rulebook] rect"), "y") == "-51.98"

  // The punchboards are 6 mm high, 2 mm in from each wall, and lifted 58 mm above the 70 mm box.
  expect tab.attribute(css(".exploded [data-contents=punchboards] .right"), "points")
    == "0.0,-129.4 247.9,-232.0 247.9,-238.0 0.0,-135.4"
  expect tab.attribute(css(".side-view .lid"), "d") == "M0 -70H290"
}

test "a shallow box is warned of, and can be deepened" {
  tab = open_tab("/")
  go_to(tab, "Box")
  tab.click("Fold it in six")
  enter(tab, "Depth (mm)", "30")
  expect tab.texts(css(".total > *")) == ["52 mm", "is too high for a box 30 mm deep"]
  tab.click("Make it 52 mm deep")
  expect tab.texts(css(".total > *")) == ["52 mm", "fits in a box 52 mm deep"]
}

// The height that the Box step gives, whether the lid is warned of, and what the factory is told.
fn lid_of(project: Project) -> (Text, Bool, Bool) {
  tab = open_game(project)
  go_to(tab, "Box")
  (height, is_warned) =
    (tab.texts(css(".total strong"))[0], tab.is_visible("The lid may not close"))
  finish_request(tab)
  expect tab.is_visible("about {height}")
  (height, is_warned, tab.has_text(css("article"), "above the box"))
}

test "a deck is divided as far as it takes to close the lid" {
  (length, width, depth, height, is_over) = each(
    (190, 130, 20, "18.1 mm", false),
    (190, 130, 35, "18.1 mm", false),
    (190, 130, 36, "35.5 mm", false),
    (125, 95, 35, "35.5 mm", true),
  )
  project = Project { ..with_parts([(:deck(Deck {}), 112)]), box: GameBox { length, width, depth } }
  expect lid_of(project) == (height, is_over, is_over)
}

test "the drawing shows a deck as it was divided to close the lid" {
  project = with_parts([(:deck(Deck {}), 112)])
  tab = open_game(Project { ..project, box: GameBox { length: 190, width: 130, depth: 35 } })
  go_to(tab, "Box")
  expect tab.count(css(".exploded [data-contents=decks_and_bags] .top")) == 2
  expect tab.count(css(".side-view [data-contents=decks_and_bags] rect[height='17.36']")) == 2
}

test "the example's decks and bags are divided further only if that closes the lid" {
  (depth, height, is_over) =
    each((70, "52 mm", false), (50, "45.2 mm", false), (45, "37.8 mm", false), (30, "52 mm", true))
  var project = folded_example()
  project.box.depth = depth
  expect lid_of(project) == (height, is_over, is_over)
}
