import test_tabs { BrowserTab, css, open_tab, wait }
import ./readings { order_in_editor, stored_game }
import ./steps { enter }

with test_tabs

test "a new deck is named, sized and counted" {
  tab = open_tab("/")
  tab.click("Add a deck")
  tab.type("Name", "Omens")
  tab.click("Tarot")
  enter(tab, "In every game", "10")
  enter(tab, "Plus, for each player", "3")
  expect order_in_editor(tab) == ["25 ordered", "25 needed with 5 players"]
  tab.click("Done")
  expect tab.texts(css(".part-name button")).last() == "Omens"
  expect tab.texts(css(".part-name small")).last() == "70 × 120 mm"
  expect tab.texts(css(".ordered")).last() == "25"
}

test "an exception raises the order, until it's cleared" {
  tab = open_tab("/")
  tab.click("Edit Coins")
  expect tab.attribute("3 players", "placeholder") == "46"
  enter(tab, "3 players", "80")
  expect order_in_editor(tab) == ["80 ordered", "80 needed with 3 players"]
  enter(tab, "3 players", "")
  expect order_in_editor(tab) == ["70 ordered", "70 needed with 5 players"]
}

test "the parts list can add spares, but not cut the order" {
  tab = open_tab("/")
  tab.click("Edit Coins")
  enter(tab, "On your parts list", "75")
  expect order_in_editor(tab) == ["75 ordered", "70 needed with 5 players, and 5 spare"]
  for listed in ["1", ""] {
    enter(tab, "On your parts list", listed)
    expect tab.is_visible("70 ordered")
  }
}

test "a number that can't be right is refused, with the reason" {
  tab = open_tab("/")
  tab.click("Edit Coins")
  tab.type("Diameter (mm)", each("", "4", "-5", "20.5", "1501"))
  tab.click("Done")
  expect tab.is_visible("20 mm round")
  expect tab.has_text(css(".toast"), "“Diameter (mm)” takes a whole number from 5 to 1500")
}

test "an entry that's left unfinished is kept by Done" {
  tab = open_tab("/")
  tab.click("Edit Coins")
  tab.click("Hexagon")
  tab.type("Flat to flat (mm)", "25")
  tab.click("Done")
  expect tab.is_visible("25 mm hexagon, flat to flat")
}

test "a part that another tab removes closes its editor" {
  tab = open_tab("/")
  other = open_tab("/")
  tab.click("Edit Ships")
  other.click("Edit Ships")
  expect tab.is_visible("Done")
  other.click("Remove")
  expect not tab.is_visible("Done") and tab.count(css(".ordered")) == 8
}

test "a refused entry goes back to the saved number" {
  tab = open_tab("/")
  tab.click("Edit Coins")
  enter(tab, "On your parts list", "lots")
  enter(tab, "In every game", "1000")
  expect tab.value("On your parts list") == "58" and tab.value("In every game") == "10"
}

test "a part that Undo brings back doesn't reopen its editor" {
  tab = open_tab("/")
  tab.type("Fewest players", "2")
  tab.click("Edit Solo rival deck")
  tab.click(css("dialog button", text: "Remove it"))
  tab.click("Undo last change")
  expect tab.is_visible("Edit Solo rival deck") and not tab.is_visible("Done")
}

test "an entry that's left unfinished is kept by Escape" {
  tab = open_tab("/")
  tab.click("Edit Coins")
  tab.type("In every game", "40")
  tab.press("escape")
  expect not tab.is_visible("Done") and tab.texts(css(".ordered"))[3] == "100"
  expect tab.is_focused("Edit Coins")
}

type WayOut = done | escape | click_outside | swipe

fn leave_by(way: WayOut, tab: BrowserTab) {
  match way {
    :done => tab.click("Done")
    :escape => tab.press("escape")
    :click_outside => {
      tab.point_at(css("dialog"), -300.0, 300.0)
      tab.pointer_down()
      tab.pointer_up()
    }
    :swipe => {
      tab.finger_down(css("dialog"), 200.0, 100.0)
      tab.finger_move(css("dialog"), 490.0, 100.0)
      tab.finger_up()
      wait(1s)
    }
  }
}

test "every way out of the editor saves what Enter would have" {
  set_time_limit(120s)
  field = each("Name", "Diameter (mm)", "3 players", "On your parts list")
  (entered, left) = (open_tab("/"), open_tab("/", browser: "laptop"))
  entered.click("Edit Coins")
  enter(entered, field, "40")

  left.click("Edit Coins")
  left.type(field, "40")
  leave_by(each(WayOut.all), left)
  expect not left.is_visible("Done") and stored_game(left) is not none
  expect stored_game(left) == stored_game(entered)
}

test "the reason for a refusal doesn't cover the editor's buttons" {
  tab = open_tab("/")
  tab.resize(each(360, 1280), 740)
  tab.click("Edit Coins")
  enter(tab, "In every game", "4000")
  wait(1s)
  for button in tab.bounding_boxes(css("dialog footer button")) {
    expect not button.overlaps(tab.bounding_box(css(".toast")))
  }
}
