// A slow, plain version of the README's rules, for tests to compare with. It works out nothing by
// the real code, so that a slip there can't change it too.
import unicode
import ./layout { Batch, Sheet }
import ./need { PlayerCount }
import ./outline { Outline }
import ./parts { Design, Part }
import ./project { Project }

fn as_laid(piece: Outline, sheet: Sheet) -> Outline {
  turned = Outline { width: piece.height, height: piece.width }
  if sheetful(turned, sheet) > sheetful(piece, sheet) { turned } else { piece }
}

fn sheetful(piece: Outline, sheet: Sheet) -> Int {
  across = (sheet.outline.width - 2 * sheet.margin) / (piece.width + 2 * sheet.bleed)
  down = (sheet.outline.height - 2 * sheet.margin) / (piece.height + 2 * sheet.bleed)
  across * down
}

// An empty rectangle on a sheet.
data Gap { sheet: Size, x: Int, y: Int, width: Int, height: Int }

// The rule, followed slowly: piece by piece, each looks through every empty space from the first.
pub fn slow_spots(batches: [Batch], sheet: Sheet) -> List<(Int, Size, Int, Int, Outline)> {
  pieces = batches
    .flat_map(batch => List.filled(batch.count, (batch.part_id, as_laid(batch.outline, sheet))))
    .sorted_by(((_, outline)) => -outline.height)
  var spaces = List<Gap>(), spots = List<(Int, Size, Int, Int, Outline)>(), sheet_count = 0
  for (part_id, outline) in pieces {
    (width, height) = (outline.width + 2 * sheet.bleed, outline.height + 2 * sheet.bleed)
    at = spaces.find_where(space => space.width >= width and space.height >= height)
      else spaces.size
    if at == spaces.size {
      spaces.push(Gap {
        sheet: sheet_count,
        x: sheet.margin,
        y: sheet.margin,
        width: sheet.outline.width - 2 * sheet.margin,
        height: sheet.outline.height - 2 * sheet.margin,
      })

      sheet_count += 1
    }

    // The piece leaves the end of its row, and after that the space under the row.
    space = spaces.remove(at)
    spaces.insert(at, Gap { ..space, x: space.x + width, width: space.width - width, height })
    spaces.insert(at + 1, Gap { ..space, y: space.y + height, height: space.height - height })
    spots.push((part_id, space.sheet, space.x + sheet.bleed, space.y + sheet.bleed, outline))
  }

  spots
}

fn need_with(players: PlayerCount, part: Part) -> Int {
  if part.need.exceptions.get(players) is some(amount) { return amount }
  part.need.shared + part.need.per_player * players
}

// There are as many colors as were asked for, and then another for each player who has none.
fn colors_of(project: Project) -> Int {
  var count: Int = project.color_count else 0
  while count < project.players.most { count += 1 }
  count
}

// How many there are of each color, and how many are neutral. Pieces are dealt a round at a time.
fn dealt(part: Part, project: Project) -> (Int, Int) {
  var set = 0, most_neutral = 0
  for players in project.players.fewest..=project.players.most {
    neutral = min(need_with(players, part), Int(part.need.shared))
    most_neutral = max(most_neutral, neutral)
    while neutral + set * players < need_with(players, part) { set += 1 }
  }

  while most_neutral + set * colors_of(project) < (part.listed else 0) { set += 1 }
  (set, most_neutral)
}

fn quantity(part: Part, project: Project) -> Int {
  if part.is_in_colors {
    (set, neutral) = dealt(part, project)
    return set * colors_of(project) + neutral
  }

  var most: Int = part.listed else 0
  for players in project.players.fewest..=project.players.most {
    most = max(most, need_with(players, part))
  }

  most
}

fn point_to_point(flat_to_flat: Int) -> Int {
  var length = flat_to_flat
  while 3 * length * length < 4 * flat_to_flat * flat_to_flat { length += 1 }
  length
}

// What a piece is printed on, the size of that sheet, and how the piece lies unless a sheet holds
// more of it turned.
fn printed_as(design: Design, project: Project) -> (Text, Outline, Outline)? {
  match design {
    :deck(deck) => (
      "cards {min(deck.width, deck.height)} {max(deck.width, deck.height)} {deck.stock.name}",
      project.card_sheet.outline,
      Outline { width: min(deck.width, deck.height), height: max(deck.width, deck.height) },
    )
    :tokens(tokens) => (
      "tokens {tokens.thickness.name}",
      Outline { width: project.box.length - 5, height: project.box.width - 5 },
      Outline {
        width: tokens.width,
        height: match tokens.shape {
          :round => Int(tokens.width)
          :rectangle => Int(tokens.height)
          :hexagon => point_to_point(tokens.width)
        },
      },
    )
    :board(board) => (
      "boards {board.thickness.name}",
      match project.board_sheet {
        :standard => Outline { width: 1020, height: 720 }
        :large => Outline { width: 1420, height: 1020 }
      },
      Outline { width: board.width, height: board.height },
    )
    :bits(_) => none
  }
}

// What a factory prices by: each part's name and quantity, its number in each color, each job's
// sheet size, pieces and sheets, and each print run's copies and sheets in all.
pub data Figures {
  parts: List<List<Text>> = [],
  colors: List<List<Text>> = [],
  jobs: List<List<Text>> = [],
  runs: List<List<Text>> = [],
}

fn by_color(part: Part, project: Project) -> List<List<Text>> {
  (set, neutral) = dealt(part, project)
  var rows = List<List<Text>>()
  for color in 0..colors_of(project) {
    rows.push([part.name.trim(), unicode.trim(project.color_names[color]), "{set}"])
  }

  rows.push([part.name.trim(), "Neutral", "{neutral}"])
  rows.filter(row => row[2] != "0")
}

pub fn figures(project: Project) -> Figures {
  var found = Figures {}, jobs = Map<Text, (Outline, List<Batch>)>()
  for part in project.parts {
    count = quantity(part, project)
    if count == 0 { continue }
    found.parts.push([part.name.trim(), "{count}"])
    if part.is_in_colors { found.colors.append(by_color(part, project)) }
    (stock, sheet, outline) = printed_as(part.design, project) else continue
    jobs.get_or_insert(stock, (sheet, [])).1.push(Batch { part_id: part.id, outline, count })
  }

  var per_game = 0
  for _, (outline, batches) in jobs {
    spots = slow_spots(batches, Sheet { outline, margin: project.margin, bleed: project.bleed })
    sheets = Set.of(spots.map(spot => spot.1)).size
    found.jobs.push(["{outline.width} × {outline.height} mm", "{spots.size}", "{sheets}"])
    per_game += sheets
  }

  for copies in project.print_runs.map(run => run.copies).sorted() {
    found.runs.push(["{copies}", "{copies * per_game}"])
  }

  found
}
