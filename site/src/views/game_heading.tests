import random
import test_tabs { BrowserTab, css, open_blank_tab }
import ../rules/need { PlayerCount, Players }
import ../rules/project { Project }
import ./readings { stored_game, summary_of }
import ./steps { finish_example, open_game }

with test_tabs

const slider = "[aria-label='Player counts']"

fn open_with(fewest: PlayerCount, most: PlayerCount, width: Int) -> BrowserTab {
  tab = open_game(Project { players: Players { fewest, most } })
  tab.resize(width, 740)
  tab
}

// How far a number's middle is from the slider's left edge.
fn place_of(count: PlayerCount, tab: BrowserTab) -> F64 {
  number = tab.bounding_boxes(css(".scale span"))[count - 1]
  number.x + number.width / 2.0 - tab.bounding_box(css(slider)).x
}

// The same for a handle. It's 16 pixels wide, and stays inside its own field.
fn handle_of(field: Str, tab: BrowserTab) -> F64 {
  [least, most, now] = [
    tab.attribute(field, "min") else "",
    tab.attribute(field, "max") else "",
    tab.value(field),
  ].filter_map(it => it.to_float()) else panic("they're numbers")
  box = tab.bounding_box(field)
  along = if most > least { (now - least) / (most - least) } else { 0.0 }
  box.x + 8.0 + along * (box.width - 16.0) - tab.bounding_box(css(slider)).x
}

// How far each handle is from its number, in whole pixels.
fn offsets(fewest: PlayerCount, most: PlayerCount, width: Int) -> List<F64> {
  tab = open_with(fewest, most, width)
  [
    (handle_of("Fewest players", tab) - place_of(fewest, tab)).round(),
    (handle_of("Most players", tab) - place_of(most, tab)).round(),
  ]
}

test "each handle is centered on its number" {
  set_time_limit(120s)
  (fewest, most) = each((1, 12), (1, 2), (6, 7))
  expect offsets(fewest, most, each(360, 1280)) == [0.0, 0.0]
}

test "with one player count, the handles stand on either side of its number" {
  expect offsets(4, 4, 1280) == [-8.0, 8.0]
}

fn drag(from: F64, to: F64, tab: BrowserTab) {
  tab.point_at(css(slider), from, 12.0)
  tab.pointer_down()
  tab.point_at(css(slider), to, 12.0)
  tab.pointer_up()
}

test "either handle can be dragged to a number, however close the other is" {
  set_time_limit(120s)
  (most, aside) = each((6, 8.0), (7, 0.0), (8, 0.0))
  for is_low in [true, false] {
    tab = open_with(6, most, 360)
    if is_low {
      drag(place_of(6, tab) - aside, place_of(2, tab), tab)
    } else {
      drag(place_of(most, tab) + aside, place_of(11, tab), tab)
    }

    expect tab.is_visible(if is_low { "2–{most} players" } else { "6–11 players" })
  }
}

// The finished example on a phone, with one step to undo behind it and one to redo ahead.
fn open_on_phone() -> BrowserTab {
  tab = open_blank_tab()
  tab.add_touch_screen()
  tab.resize(390, 800)
  tab.visit("/")
  finish_example(tab)
  for button in ["Reopen", "Undo last change"] { tab.click(button) }
  scroll_to_top(tab)
  tab
}

fn scroll_to_top(tab: BrowserTab) {
  tab.scroll_by(css(slider), 0.0, -5000.0)
  expect scrolled(tab) == 0.0
}

fn scrolled(tab: BrowserTab) -> F64 { -tab.bounding_box(css(".top-bar")).y }

fn swipe(tab: BrowserTab, from: F64, right: F64, down: F64) {
  tab.finger_down(css(slider), from, 12.0)
  tab.finger_move(css(slider), from + right, 12.0 + down)
  tab.finger_up()
}

fn expect_players(tab: BrowserTab, fewest: Int, most: Int, request: Str) {
  expect tab.texts(css(".players output")) == ["{fewest}–{most} players"]
  expect (tab.value("Fewest players"), tab.value("Most players")) == ("{fewest}", "{most}")
  expect summary_of(tab, "Request") == request
}

test "a swipe up from the slider only scrolls, and one along it drags the handle" {
  set_time_limit(120s)
  tab = open_on_phone()
  for count in [3, 10, 5] {
    swipe(tab, place_of(count, tab), 0.0, -100.0)
    expect scrolled(tab) > 50.0
    expect_players(tab, 1, 5, "Finished")
    scroll_to_top(tab)
  }

  swipe(tab, place_of(5, tab), place_of(7, tab) - place_of(5, tab), 0.0)
  expect_players(tab, 1, 7, "Ready")
  tab.click("Undo last change")
  expect_players(tab, 1, 5, "Finished")
}

test "a swipe that scrolls leaves the game and its history alone, however it wanders" {
  set_time_limit(120s)
  var rng = random.new(each(0..3))
  tab = open_on_phone()
  saved = stored_game(tab)
  for _ in 0..6 {
    // The finger trembles, sets off more or less upward, and then veers to one side.
    var x = place_of(1 + rng.below(12), tab)
    tab.finger_down(css(slider), x, 12.0)
    for (reach, y) in [(4, 12.0), (40, -60.0), (150, -110.0)] {
      x = (x + F64(rng.below(2 * reach + 1) - reach)).clamp(0.0, 350.0)
      tab.finger_move(css(slider), x, y)
      expect stored_game(tab) == saved
    }

    tab.finger_up()
    expect scrolled(tab) > 0.0 and stored_game(tab) == saved
    expect_players(tab, 1, 5, "Finished")
    scroll_to_top(tab)
  }

  tab.click("Redo")
  expect_players(tab, 1, 5, "Ready")
  for _ in 0..3 { tab.click("Undo last change") }
  expect tab.is_visible("Fold it in six") and tab.is_disabled("Undo last change")
}

test "the mouse, the keys and a tap still work after a touch that scrolled or was cut short" {
  set_time_limit(120s)
  tab = open_on_phone()
  if each(false, true) {
    swipe(tab, place_of(10, tab), 0.0, -100.0)
  } else {
    tab.finger_down(css(slider), place_of(10, tab), 12.0)
    tab.cancel_touch()
  }

  scroll_to_top(tab)
  expect_players(tab, 1, 5, "Finished")
  tab.press_in("Most players", "right")
  expect_players(tab, 1, 6, "Ready")
  drag(place_of(6, tab), place_of(8, tab), tab)
  tab.reload()
  expect_players(tab, 1, 8, "Ready")

  swipe(tab, place_of(1, tab), place_of(2, tab) - place_of(1, tab), 0.0)
  tab.finger_down(css(slider), place_of(11, tab), 12.0)
  tab.finger_up()
  tab.reload()
  expect_players(tab, 2, 11, "Ready")
}
