// Everything that the designer enters. All that the page shows is worked out from this.
import json { Json }
import time
import ./bounds
import ./colors { ColorCount, ColorNames }
import ./game_box { GameBox, StockBox }
import ./need { Players, Quantity }
import ./outline { Outline }
import ./parts { Part }
import ./sets { Lineup }

pub type Margin = Int where bounds.margin.least <= it <= bounds.margin.most
pub type Bleed = Int where bounds.bleed.least <= it <= bounds.bleed.most
pub type PageCount = Int where bounds.page_count.least <= it <= bounds.page_count.most

pub table CardSheet | label: Str     | outline: Outline {
  digital           | "SRA3 digital" | Outline { width: 450, height: 320 }
  press             | "Card press"   | Outline { width: 650, height: 590 }
  b2                | "B2 offset"    | Outline { width: 707, height: 500 }
  b1                | "B1 offset"    | Outline { width: 1000, height: 707 }
}

pub table BoardSheet | label: Str | outline: Outline {
  standard           | "Standard" | Outline { width: 1020, height: 720 }
  large              | "Large"    | Outline { width: 1420, height: 1020 }
}

// The numbers of copies that a factory can be asked to price.
pub table PrintRun | copies: Int {
  of_250           | 250
  of_500           | 500
  of_1000          | 1000
  of_1500          | 1500
  of_2000          | 2000
  of_3000          | 3000
  of_5000          | 5000
  of_10000         | 10_000
}

pub data Project {
  title: Text = "",
  players: Players = Players { fewest: 2, most: 4 },
  // The number of colors as it was entered. `lineup` has the number that the game comes in.
  color_count: ColorCount? = none,
  color_names: ColorNames = colors.first_names,
  parts: List<Part> = [],
  card_sheet: CardSheet = :press,
  board_sheet: BoardSheet = :standard,
  margin: Margin = 8,
  bleed: Bleed = 3,
  box: GameBox = StockBox.big_square.inside(),
  rulebook_pages: PageCount = 12,
  print_runs: List<PrintRun> = [:of_1000],
  designer: Text = "",
  email: Text = "",
  notes: Text = "",
  // The day on which the request was finished, unless it has been changed since.
  finished_on: time.Date? = none,
}

pub Project is Json { is_saved = true }

pub fn Project.part(self, id: Int) -> Part? { @parts.first_where(part => part.id == id) }

// Does nothing if the part has gone, as when another tab has removed it.
pub fn Project.change_part(edit self, id: Int, change: fn(edit Part)) {
  position = @parts.find_where(part => part.id == id) else return
  change(edit @parts[position])
}

// A new number for one line of the parts list, which may be higher or lower than the old.
pub data Listing { part_id: Int, listed: Quantity }

pub fn Project.relist(edit self, listings: [Listing]) {
  for listing in listings {
    @change_part(listing.part_id, part => part.listed = listing.listed)
  }
}

pub fn Project.unused_id(self) -> Int {
  claim every part in @parts { part.id != result }

  (@parts.map(part => part.id).max() else 0) + 1
}

pub fn Project.ordered_parts(self) -> List<Part> {
  @parts.filter(part => part.ordered(@lineup()) > 0)
}

// A game goes by its most players if the number of colors is blank, or would leave one without any.
pub fn Project.lineup(self) -> Lineup {
  claim result.players == @players
  claim result.colors
    == if @color_count is some(count) and count >= @players.most { count } else { @players.most }

  Lineup { players: @players, colors: max(@color_count else @players.most, @players.most) }
}

// Whatever number of colors is entered, a part that isn't in them is ordered as it was.
pub proof fn colors_leave_other_parts_alone(
  project: Project,
  color_count: ColorCount?,
  part: Part,
) {
  require not part.is_in_colors
  claim part.ordered(Project { ..project, color_count }.lineup()) == part.ordered(project.lineup())
}

pub fn Project.colors_in_use(self) -> [Text] {
  claim result.size == @lineup().colors and (every i, name in result { name == @color_names[i] })

  @color_names[..@lineup().colors]
}

// The chosen print runs, from the smallest up.
pub fn Project.runs(self) -> List<PrintRun> {
  claim every run: PrintRun { result.has(run) == @print_runs.has(run) }
  claim every i in 1..result.size { result[i - 1].copies < result[i].copies }

  PrintRun.all.filter(run => @print_runs.has(run))
}

pub fn Project.choose_run(edit self, run: PrintRun, is_chosen: Bool) {
  @print_runs.retain(other => other != run)
  if is_chosen { @print_runs.push(run) }
}
