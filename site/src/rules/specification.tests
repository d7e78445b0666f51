import csv
import ./model { Figures }
import ./need { Need }
import ./parts { Bits, Board, Deck, Part, Shape, Tokens }
import ./project { Project }
import ./sample { drawn_game, game_with, with_parts, workers }

fn written(project: Project) -> Specification {
  write(finishing.finish(project) else panic("it's ready"))
}

test "the email has every fact, part, job and print run" {
  var project = with_parts([(:deck(Deck {}), 56), (:deck(Deck {}), 0), (:board(Board {}), 1)])
  project.parts[0].listed = 60
  project.print_runs = [:of_2000, :of_500]
  project.notes = "Linen finish.\n\n  Ship to Rotterdam. "

  // The height is 8 mm of board, 18.6 mm of cards and 0.72 mm of rulebook.
  expect written(project).as_text() == """
    Request for quotation: Sample

    From: Ada, ada@example.com
    Plays with: 2–4 players
    Box, inside: 290 × 290 × 70 mm
    Packed height: about 27.4 mm
    Rulebook: 12 pages, up to 280 × 280 mm

    Components in each game
    - Part 1 | deck | 63 × 88 mm | 300 gsm ivory core | Quantity: 60
    - Part 3 | board | 500 × 500 mm, folded in four to 250 × 250 mm | 2 mm board | Quantity: 1

    Sample sheets for each game
    - Poker cards, 300 gsm ivory core | 650 × 590 mm | Pieces: 60 | Sheets: 2
    - Boards, 2 mm | 1020 × 720 mm | Pieces: 1 | Sheets: 1

    Please quote for
    - Copies: 500 | Sheets in all: 1500 | Unit price: ____ | Tooling: ____ | Lead time: ____
    - Copies: 2000 | Sheets in all: 6000 | Unit price: ____ | Tooling: ____ | Lead time: ____

    Notes
    - Sizes are after trimming. The sample sheets allow 3 mm of bleed round each piece, and a margin of 8 mm.
    - Linen finish.
    - Ship to Rotterdam.

    """
}

test "the factory is told if the lid may not close" {
  var project = with_parts([(:bits(Bits {}), 1)])
  expect written(project).notes.size == 1
  project.box.depth = 16
  expect written(project).notes[1]
    == "The contents may stand 0.8 mm above the box. Please advise on its depth."
}

test "a name can't break the CSV, or run in it as a formula" {
  var project = with_parts([(:deck(Deck {}), 10)])
  project.parts[0].name = `=1+1, "big"`
  expect written(project)
    .as_csv()
    .contains(`"'=1+1, ""big""","deck","63 × 88 mm","300 gsm ivory core","10"`)
}

// What a factory would cut, given only these words: the shape, its width between opposite sides and
// a rectangle's height. It's none if the words leave that open.
fn as_cut(size: Str) -> (Shape, Int, Int?)? {
  match size.words().list() {
    [diameter, "mm", "round"] => (Shape.round, try diameter.to_int(), none)
    [width, "×", height, "mm"] => (Shape.rectangle, try width.to_int(), height.to_int())
    [width, "mm", "hexagon,", "flat", "to", "flat"] => (Shape.hexagon, try width.to_int(), none)
    else => none
  }
}

type Side = Int where 5 <= it <= 200

test "a factory that has only the specification cuts the tokens that were entered" (
  shape: Shape,
  width: Side,
  height: Side,
) {
  document = written(with_parts([(:tokens(Tokens { shape, width, height }), 1)]))
  entered: (Shape, Int, Int?) = (shape, width, if shape == :rectangle { height } else { none })
  text = document.as_text()
  line = text.lines().first_where(it => it.starts_with("- Part 1")) else ""
  row = csv.rows(document.as_csv(), ',').first_where(it => it[0] == "Part 1") else []
  for size in [document.tables[0].rows[0][2][..], line.split_text(" | ").list()[2], row[2][..]] {
    expect as_cut(size) == some(entered)
  }
}

// Reads the email as a factory would, by the label in front of each number.
fn figures_in_email(text: Str) -> Figures {
  var found = Figures {}, title = ""
  for line in text.lines() {
    row = line.strip_prefix("- ") else {
      title = line
      continue
    }

    cells = row.split_text(" | ").list()
    if title == "Pieces by color" {
      found.colors.push(color_row_in(row))
    } else if labeled(cells, "Quantity") is some(quantity) {
      found.parts.push([cells[..cells.size - 4].join(" | "), quantity])
    } else if labeled(cells, "Sheets") is some(sheets) {
      found.jobs.push([cells[1], labeled(cells, "Pieces") else "", sheets])
    } else if labeled(cells, "Sheets in all") is some(sheets) {
      found.runs.push([labeled(cells, "Copies") else "", sheets])
    }
  }

  found
}

// One of the drawn names has a bar in it.
fn color_row_in(row: Str) -> List<Text> {
  cells =
    row.replace("Dés | ", "Dés / ").split_text(" | ").list().map(cell => cell.replace(" / ", " | "))
  [cells[0], cells[1], cells[2].strip_prefix("Quantity: ") else ""]
}

fn labeled(cells: [Str], label: Str) -> Text? {
  cell = try cells.last_where(it => it.starts_with("{label}: "))
  Text(cell[label.size + 2..])
}

// The cells under some headings, in the CSV's table that has those.
fn csv_columns(text: Str, headings: [Text]) -> List<List<Text>> {
  rows = csv.rows(text, ',')
  top = rows.find_where(row => headings.all(heading => row.has(heading))) else return []
  columns = headings.filter_map(heading => rows[top].find(heading))
  var found = List<List<Text>>()
  for row in rows[top + 1..] {
    if row == [""] { break }
    found.push(columns.map(column => csv.unescape_formula(row[column])))
  }

  found
}

fn figures_in_csv(text: Str) -> Figures {
  Figures {
    parts: csv_columns(text, ["Part", "Quantity"]),
    colors: csv_columns(text, ["Part", "Color", "Quantity"]),
    jobs: csv_columns(text, ["Sheet size", "Pieces", "Sheets"]),
    runs: csv_columns(text, ["Copies", "Sheets in all"]),
  }
}

test "the email and the CSV give the figures that the slow model does" (seed: u64) {
  project = drawn_game(seed)
  (document, expected) = (written(project), model.figures(project))
  expect figures_in_email(document.as_text()) == expected
  expect figures_in_csv(document.as_csv()) == expected
}

test "the largest figures are written in full, with no commas" {
  var project = with_parts([(:board(Board { width: 560, height: 560 }), 1)])
  project.parts[0].listed = 15_000
  project.print_runs = [:of_10000]
  document = written(project)
  expected = Figures {
    parts: [["Part 1", "15000"]],
    jobs: [["1020 × 720 mm", "15000", "15000"]],
    runs: [["10000", "150000000"]],
  }

  expect figures_in_email(document.as_text()) == expected
  expect figures_in_csv(document.as_csv()) == expected
}

test "the colors come after the components, which keep one line for each part" {
  var project = game_with(workers())
  project.color_names[1] = " Navy\u{a0}"
  project.parts.push(Part {
    id: 2,
    name: "Cards",
    design: :deck(Deck {}),
    need: Need { shared: 9 },
  })

  document = written(project)
  expect document.as_text().contains("""
    Components in each game
    - Workers | bits | up to 16 mm | Painted wood | Quantity: 31
    - Cards | deck | 63 × 88 mm | 300 gsm ivory core | Quantity: 9

    Pieces by color
    - Workers | Red | Quantity: 7
    - Workers | Navy | Quantity: 7
    - Workers | Green | Quantity: 7
    - Workers | Yellow | Quantity: 7
    - Workers | Neutral | Quantity: 3

    Sample sheets for each game
    """)
  expect document.as_csv().contains("Pieces by color\r\nPart,Color,Quantity\r\nWorkers,Red,7\r\n")
}

test "rows of zero are left out, and so is a table with no rows" {
  var project = game_with(Part { ..workers(), need: Need { shared: 3 } })
  expect written(project).tables[1].rows == [["Workers", "Neutral", "3"]]

  project.parts[0].is_in_colors = false
  project.parts.push(Part { ..workers(), id: 2, need: Need {} })
  expect written(project).tables.map(table => table.title)
    == ["Components in each game", "Please quote for"]
}

test "a part's rows by color add up to its line" (seed: u64) {
  var project = drawn_game(seed)
  for edit part in project.parts { (part.name, part.is_in_colors) = ("Part {part.id}", true) }
  tables = written(project).tables
  for line in tables[0].rows {
    rows = tables[1].rows.filter(row => row[0] == line[0])
    expect rows.sum(row => row[2].to_int() else panic("it's a number")) == line[4].to_int()
  }
}

test "the number of colors changes neither the player counts nor a part that isn't in colors" (
  seed: u64,
) {
  var project = Project { ..drawn_game(seed), color_count: none }
  for edit part in project.parts { part.name = "Part {part.id}" }
  plain = project.parts.filter(part => not part.is_in_colors).map(part => part.name)
  (blank, chosen) =
    (written(project), written(Project { ..project, color_count: 1 + Int(seed % 12) }))
  expect chosen.facts[1].label == "Plays with" and chosen.facts[1] == blank.facts[1]
  expect chosen.tables[0].rows.filter(row => plain.has(row[0]))
    == blank.tables[0].rows.filter(row => plain.has(row[0]))
}
