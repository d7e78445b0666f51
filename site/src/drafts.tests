// Any change makes a finished request a draft again.
import random
import test_tabs { BrowserTab, css, open_tab }
import ./rules/sample { coin_of, with_parts }
import ./views/readings { column_of, summary_of }
import ./views/steps { enter, go_to, open_finished_example, open_game }

with test_tabs

// Each of these uses a control of its own on the example, and none of them blocks finishing.
type Edit =
  | title
  | players
  | color_count
  | color
  | short_list
  | spares
  | name
  | design
  | need
  | exception
  | listed
  | in_colors
  | add_part
  | remove_part
  | card_sheet
  | board_sheet
  | margin
  | bleed
  | stock_box
  | length
  | width
  | depth
  | rulebook
  | fold

fn make(change: Edit, tab: BrowserTab) {
  match change {
    :name | :design | :need | :exception | :listed | :in_colors | :remove_part =>
      tab.click("Edit Coins")
    :card_sheet | :board_sheet | :margin | :bleed => go_to(tab, "Sheets")
    :stock_box | :length | :width | :depth | :rulebook | :fold => go_to(tab, "Box")
    else => {}
  }

  match change {
    :title => tab.type("Game title", "Tide")
    :players => tab.type("Fewest players", "2")
    :color_count => enter(tab, "Number of colors", "7")
    :color => tab.type("Color 2", "Navy")
    :short_list => tab.click("List 70")
    :spares => tab.click("Order 90 Voyage cards")
    :name => tab.type("Name", "Doubloons")
    :design => tab.type("Thickness", "thin")
    :need => enter(tab, "In every game", "11")
    :exception => enter(tab, "3 players", "1")
    :listed => enter(tab, "On your parts list", "59")
    :in_colors => tab.click("In player colors")
    :add_part => {
      tab.click("Add a board")
      tab.type("Name", "Score track")
    }
    :remove_part => tab.click("Remove")
    :card_sheet => tab.type("Sheet for cards", "b1")
    :board_sheet => tab.type("Sheet for boards", "large")
    :margin => enter(tab, "Margin (mm)", "9")
    :bleed => enter(tab, "Bleed (mm)", "2")
    :stock_box => tab.click(css(".choice b", text: "Deep square"))
    :length => enter(tab, "Length (mm)", "291")
    :width => enter(tab, "Width (mm)", "291")
    :depth => enter(tab, "Depth (mm)", "71")
    :rulebook => enter(tab, "Rulebook pages", "20")
    :fold => tab.type("Harbor board", "eighths")
  }
}

test "every kind of change makes a finished request a draft, in this tab and the next" {
  set_time_limit(120s)
  tab = open_finished_example()
  expect summary_of(tab, "Request") == "Finished"
  make(each(Edit.all), tab)
  for each_tab in [tab, open_tab("/")] { expect summary_of(each_tab, "Request") == "Ready" }
}

test "looking round, or an entry that changes nothing, leaves a request finished" {
  tab = open_finished_example()
  tab.click("Edit Coins")
  enter(tab, "In every game", "1000")
  tab.click("Done")
  go_to(tab, "Box")
  tab.click(css(".choice b", text: "Big square"))
  tab.click("Save to a file")
  expect summary_of(tab, "Request") == "Finished"
}

type Move = slide(most: Int) | finish | reopen | undo | redo | reload

// The game, as far as these moves change it.
data Version { most_players: Int = 4, is_finished: Bool = false }

// What one tab can undo and redo.
data Memory { past: List<Version> = [], future: List<Version> = [] }

fn possible_moves(now: Version, memory: Memory) -> List<Move> {
  var moves: List<Move> = [:slide(4), :slide(5), :reload]
  moves.append(if now.is_finished { [Move.reopen] } else { [Move.finish, :finish] })
  if not memory.past.is_empty() { moves.append([:undo, :undo]) }
  if not memory.future.is_empty() { moves.append([:redo, :redo]) }
  moves
}

fn take_move(move: Move, tab: BrowserTab) {
  go_to(tab, "Request")
  match move {
    :slide(most) => tab.type("Most players", "{most}")
    :finish => tab.click("Finish the request")
    :reopen => tab.click("Reopen")
    :undo => tab.click("Undo last change")
    :redo => tab.click("Redo")
    :reload => tab.reload()
  }
}

fn after_move(move: Move, now: Version, edit memory: Memory) -> Version {
  next = match move {
    :slide(most) => if most == now.most_players { now } else { Version { most_players: most } }
    :finish | :reopen => Version { ..now, is_finished: move == :finish }
    :undo => memory.past.pop() else panic("there's a step to undo")
    :redo => memory.future.pop() else panic("there's a step to redo")
    :reload => {
      memory = Memory {}
      now
    }
  }

  if next == now { return now }
  match move {
    :undo => memory.future.push(now)
    :redo => memory.past.push(now)
    else => {
      memory.past.push(now)
      memory.future = []
    }
  }

  next
}

test "whatever two tabs do, a request is only finished as it stood when Finish was pressed" {
  set_time_limit(120s)
  var rng = random.new(each(0..10)), project = with_parts([(coin_of(20), 0)])
  project.parts[0].need.per_player = 10
  tabs = [open_game(project), open_tab("/")]
  var now = Version {}, memories = [Memory {}, Memory {}], approved = Set<Text>(), mine = 0
  for _ in 0..30 {
    if rng.below(4) == 0 { mine = 1 - mine }
    moves = possible_moves(now, memories[mine])
    move = moves[rng.below(moves.size)]
    take_move(move, tabs[mine])
    next = after_move(move, now, edit memories[mine])
    if next != now { memories[1 - mine] = Memory {} }
    now = next

    coins = "{10 * now.most_players}"
    if move == :finish { _ = approved.add(coins) }
    for tab in tabs {
      go_to(tab, "Request")
      shown = column_of(tab, :components, "Quantity")
      expect shown.all(quantity => approved.has(quantity))
      expect shown == if now.is_finished { [coins] } else { [] }
      expect tab.value("Most players") == "{now.most_players}"
    }
  }
}
