import test_tabs { BrowserTab, css }
import ../rules/need { PlayerCount, Players }
import ../rules/project { Project }
import ./steps { open_game }

with test_tabs

const slider = "[aria-label='Player counts']"

fn open_with(fewest: PlayerCount, most: PlayerCount, width: Int) -> BrowserTab {
  tab = open_game(Project { players: Players { fewest, most } })
  tab.resize(width, 740)
  tab
}

// How far a number's middle is from the slider's left edge.
fn place_of(count: PlayerCount, tab: BrowserTab) -> F64 {
  number = tab.bounding_boxes(css(".scale span"))[count - 1]
  number.x + number.width / 2.0 - tab.bounding_box(css(slider)).x
}

// The same for a handle. It's 16 pixels wide, and stays inside its own field.
fn handle_of(field: Str, tab: BrowserTab) -> F64 {
  [least, most, now] = [
    tab.attribute(field, "min") else "",
    tab.attribute(field, "max") else "",
    tab.value(field),
  ].filter_map(it => it.to_float()) else panic("they're numbers")
  box = tab.bounding_box(field)
  along = if most > least { (now - least) / (most - least) } else { 0.0 }
  box.x + 8.0 + along * (box.width - 16.0) - tab.bounding_box(css(slider)).x
}

// How far each handle is from its number, in whole pixels.
fn offsets(fewest: PlayerCount, most: PlayerCount, width: Int) -> List<F64> {
  tab = open_with(fewest, most, width)
  [
    (handle_of("Fewest players", tab) - place_of(fewest, tab)).round(),
    (handle_of("Most players", tab) - place_of(most, tab)).round(),
  ]
}

test "each handle is centered on its number" {
  set_time_limit(120s)
  (fewest, most) = each((1, 12), (1, 2), (6, 7))
  expect offsets(fewest, most, each(360, 1280)) == [0.0, 0.0]
}

test "with one player count, the handles stand on either side of its number" {
  expect offsets(4, 4, 1280) == [-8.0, 8.0]
}

fn drag(from: F64, to: F64, tab: BrowserTab) {
  tab.point_at(css(slider), from, 12.0)
  tab.pointer_down()
  tab.point_at(css(slider), to, 12.0)
  tab.pointer_up()
}

test "either handle can be dragged to a number, however close the other is" {
  set_time_limit(120s)
  (most, aside) = each((6, 8.0), (7, 0.0), (8, 0.0))
  for is_low in [true, false] {
    tab = open_with(6, most, 360)
    if is_low {
      drag(place_of(6, tab) - aside, place_of(2, tab), tab)
    } else {
      drag(place_of(most, tab) + aside, place_of(11, tab), tab)
    }

    expect tab.is_visible(if is_low { "2–{most} players" } else { "6–11 players" })
  }
}
