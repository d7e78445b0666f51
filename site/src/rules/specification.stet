// The document that goes to factories. The page, the plain text and the CSV all show this one
// value.
import csv
import unicode
import ./colors
import ./finishing { Line, Order }
import ./need { Players }
import ./packing { Lid }
import ./parts { Part }
import ./printing { Job }
import ./project { Project }
import ./wording

pub data Fact { label: Text, value: Text }

// The columns from `first_number` on hold numbers. They have no commas, which many factories would
// read as decimal marks.
pub data Table { title: Text, headings: List<Text>, first_number: Int, rows: List<List<Text>> }
  where headings.size > 0 and rows.all(row => row.size == headings.size)

pub data Specification { title: Text, facts: List<Fact>, tables: List<Table>, notes: List<Text> }

pub fn write(order: Order) -> Specification {
  // A game may have no colors to list, and one that has only bits has no sheets.
  spec has_colors = any line in order.lines { line.part.is_in_colors }
  claim result.tables.size
    == 2 + (if has_colors { 1 } else { 0 }) + (if order.jobs.is_empty() { 0 } else { 1 })
  claim lists_components(result.tables[0], order)
  claim if has_colors { lists_colors(result.tables[1], order) }
  claim if not order.jobs.is_empty() { lists_sheets(result.tables[result.tables.size - 2], order) }
  claim lists_print_runs(result.tables[result.tables.size - 1], order)
  claim gives_players(result.facts, order.project.players)

  // Every order has components and a print run, so those two tables are always kept.
  prove order.lines.size > 0
  prove order.project.runs().has(order.project.print_runs[0])

  stack = packing.stack(order.project, order.jobs)
  Specification {
    title: order.project.title.trim(),
    facts: facts(order, stack.height),
    tables: [components(order.lines), by_color(order), sheets(order.jobs), prices(order)].filter(
      table => not table.rows.is_empty()
    ),
    notes: notes(order.project, stack.lid),
  }
}

// The player counts are the game's own, however many colors it comes in.
spec fn gives_players(given: [Fact], players: Players) -> Bool {
  any fact in given {
    fact.label == "Plays with" and fact.value == wording.player_range(players)
  }
}

// Whether a row has this value under this heading.
spec fn Table.says(self, row: Int, heading: Str, value: [u8]) -> Bool {
  any column, other in @headings { other == heading and @rows[row][column] == value }
}

// The same for a number, which has to be in a column that the email labels.
spec fn Table.counts(self, row: Int, heading: Str, number: Int) -> Bool {
  any column, other in @headings {
    other == heading and column >= @first_number and @rows[row][column] == "{number}"
  }
}

spec fn lists_components(table: Table, order: Order) -> Bool {
  table.rows.size == order.lines.size and every i, line in order.lines {
    table.says(i, "Part", line.part.name.trim())
      and table.says(i, "Size", wording.dimensions(line.part.design))
      and table.says(i, "Material", wording.material(line.part.design))
      and table.counts(i, "Quantity", line.quantity)
  }
}

spec fn lists_colors(table: Table, order: Order) -> Bool {
  table.headings == ["Part", "Color", "Quantity"]
    and table.first_number == 2
    and table.rows == order.lines.flat_map(line => color_rows(line, order.project))
}

// The colors come in order and then Neutral, but for any of which there are none.
spec fn are_rows_of(rows: [List<Text>], part: Part, project: Project) -> Bool {
  split = part.split(project.lineup()) else return rows.size == 0
  colored = if split.each_color > 0 { Int(project.lineup().colors) } else { 0 }
  rows.size == colored + (if split.neutral > 0 { 1 } else { 0 }) and every i, row in rows {
    row.size == 3
      and row[0] == part.title()
      and if i < colored {
        row[1] == unicode.trim(project.color_names[i]) and row[2] == "{split.each_color}"
      } else {
        row[1] == "Neutral" and row[2] == "{split.neutral}"
      }
  }
}

spec fn lists_sheets(table: Table, order: Order) -> Bool {
  table.rows.size == order.jobs.size and every i, job in order.jobs {
    table.says(i, "Job", wording.job_title(job.stock))
      and table.says(
        i,
        "Sheet size",
        "{job.layout.sheet.outline.width} × {job.layout.sheet.outline.height} mm",
      )
      and table.counts(i, "Pieces", finishing.pieces_on(job.stock, order.lines))
      and table.counts(i, "Sheets", job.layout.sheet_count)
  }
}

spec fn lists_print_runs(table: Table, order: Order) -> Bool {
  runs = order.project.runs()
  table.rows.size == runs.size and every i, run in runs {
    table.counts(i, "Copies", run.copies)
      and table.counts(
        i,
        "Sheets in all",
        run.copies * order.jobs.sum(job => job.layout.sheet_count),
      )
  }
}

fn facts(order: Order, packed_height: Int) -> List<Fact> {
  claim gives_players(result, order.project.players)

  project = order.project
  rulebook = "{wording.counted(project.rulebook_pages, "page")}, up to {wording.size(packing.rulebook_outline(project.box))}"
  var found: List<Fact> = [
    Fact { label: "From", value: "{project.designer.trim()}, {unicode.trim(project.email)}" },
    Fact { label: "Plays with", value: wording.player_range(project.players) },
    Fact { label: "Box, inside", value: wording.box_size(project.box) },
    Fact { label: "Packed height", value: "about {wording.millimeters(packed_height)}" },
    Fact { label: "Rulebook", value: if project.rulebook_pages == 0 { "none" } else { rulebook } },
  ]
  if project.finished_on is some(day) { found.insert(1, Fact { label: "Date", value: "{day}" }) }
  found
}

fn components(lines: [Line]) -> Table {
  Table {
    title: "Components in each game",
    headings: ["Part", "Kind", "Size", "Material", "Quantity"],
    first_number: 4,
    rows: lines.map(line => component_row(line)),
  }
}

fn component_row(line: Line) -> List<Text> {
  design = line.part.design
  [
    line.part.title(),
    design.kind(),
    wording.dimensions(design),
    wording.material(design),
    "{line.quantity}",
  ]
}

fn by_color(order: Order) -> Table {
  claim lists_colors(result, order)
  claim (result.rows.size > 0) == any line in order.lines { line.part.is_in_colors }

  Table {
    title: "Pieces by color",
    headings: ["Part", "Color", "Quantity"],
    first_number: 2,
    rows: order.lines.flat_map(line => color_rows(line, order.project)),
  }
}

fn color_rows(line: Line, project: Project) -> List<List<Text>> {
  claim are_rows_of(result, line.part, project)
  claim (result.size > 0) == (line.part.is_in_colors and line.part.ordered(project.lineup()) > 0)

  split = line.part.split(project.lineup()) else return []
  var rows = List<List<Text>>()
  if split.each_color > 0 {
    for name in project.colors_in_use() {
      rows.push([line.part.title(), unicode.trim(name), "{split.each_color}"])
    }
  }

  if split.neutral > 0 {
    rows.push([line.part.title(), colors.neutral, "{split.neutral}"])
  }

  rows
}

fn sheets(jobs: [Job]) -> Table {
  Table {
    title: "Sample sheets for each game",
    headings: ["Job", "Sheet size", "Pieces", "Sheets"],
    first_number: 2,
    rows: jobs.map(job => sheet_row(job)),
  }
}

fn sheet_row(job: Job) -> List<Text> {
  [
    wording.job_title(job.stock),
    wording.size(job.layout.sheet.outline),
    "{job.layout.spots.size}",
    "{job.layout.sheet_count}",
  ]
}

// The factory fills in the blank cells.
fn prices(order: Order) -> Table {
  per_game = order.jobs.sum(job => job.layout.sheet_count)
  Table {
    title: "Please quote for",
    headings: ["Copies", "Sheets in all", "Unit price", "Tooling", "Lead time"],
    first_number: 0,
    rows: order.project.runs().map(run => price_row(run.copies, per_game)),
  }
}

fn price_row(copies: Int, sheets_per_game: Int) -> List<Text> {
  ["{copies}", "{copies * sheets_per_game}", "", "", ""]
}

fn notes(project: Project, lid: Lid) -> List<Text> {
  var found: List<Text> = [
    "Sizes are after trimming. The sample sheets allow {project.bleed} mm of bleed round each piece, and a margin of {project.margin} mm.",
  ]
  if lid is :stays_open(excess) {
    found.push(
      "The contents may stand {wording.millimeters(excess)} above the box. Please advise on its depth."
    )
  }

  for line in project.notes.lines() {
    if not line.is_blank() { found.push(unicode.trim(line)) }
  }

  found
}

// For the body of an email, where columns wouldn't line up.
pub fn Specification.as_text(self) -> Text {
  claim result == email_lines(self).join("\n") + "\n"

  var lines: List<Text> = ["Request for quotation: {@title}", ""]
  lines.append(@facts.map(fact => "{fact.label}: {fact.value}"))
  for table in @tables {
    lines.append(["", table.title])
    lines.append(table.rows.map(row => "- {table.row_as_text(row)}"))
  }

  lines.append(["", "Notes"])
  lines.append(@notes.map(note => "- {note}"))
  "{lines.join("\n")}\n"
}

spec fn email_lines(document: Specification) -> [[u8]] {
  ["Request for quotation: {document.title}".bytes, "".bytes]
    + document.facts.map(fact => "{fact.label}: {fact.value}".bytes)
    + document.tables.flat_map(
      table => ["".bytes, table.title.bytes]
        + table.rows.map(row => "- " + row_in_email(table, row))
    )
    + ["".bytes, "Notes".bytes]
    + document.notes.map(note => "- {note}".bytes)
}

spec fn row_in_email(table: Table, row: [Text]) -> [u8] {
  require row.size == table.headings.size

  range_list(0, row.size).map(column => cell_in_email(table, column, row[column])).join(" | ")
}

spec fn cell_in_email(table: Table, column: Int, cell: Str) -> [u8] {
  require 0 <= column < table.headings.size

  if column < table.first_number { return cell }
  if cell == "" { "{table.headings[column]}: ____" } else { "{table.headings[column]}: {cell}" }
}

// Words speak for themselves, but a number needs its heading.
fn Table.row_as_text(self, row: [Text]) -> Text {
  require row.size == @headings.size
  claim result == row_in_email(self, row)

  var cells = List<Text>()
  for column, cell in row {
    cells.push(
      if column < @first_number {
        cell
      } else {
        "{@headings[column]}: {if cell.is_empty() { "____" } else { cell }}"
      }
    )
  }

  cells.join(" | ")
}

pub fn Specification.as_csv(self) -> Text {
  claim result.starts_with("\u{feff}") and reads_as(result.bytes[3..], spreadsheet(self))

  rows = @csv_rows()
  var out = csv.Writer.for_people(',')
  for at, row in rows {
    // The text so far holds just the rows so far.
    invariant csv.is_written_table(out.pending_text(), rows[..at], ',', true)

    spec before = out.pending_text()
    out.write_row(row)
    proof csv.written_table_grows(out.pending_text(), before, rows, at, out)
  }

  text = out.take_text()
  proof csv.written_table_reads_back(text, rows, ',', true)

  // Excel needs the mark at the start to read the file as UTF-8.
  "\u{feff}{text}"
}

fn Specification.csv_rows(self) -> List<List<Text>> {
  claim result == spreadsheet(self)
  claim every row in result { row.size > 0 }

  var rows: List<List<Text>> = [["Request for quotation", @title]]
  for fact in @facts { rows.push([fact.label, fact.value]) }
  for table in @tables {
    rows.append([[""], [table.title], table.headings])
    rows.append(table.rows)
  }

  rows.push([""])
  for note in @notes { rows.push(["Note", note]) }
  rows
}

spec fn spreadsheet(document: Specification) -> [[Text]] {
  [["Request for quotation", document.title]]
    + document.facts.map(fact => [fact.label, fact.value])
    + document.tables.flat_map(table => [[""], [table.title], table.headings] + table.rows)
    + [[""]]
    + document.notes.map(note => ["Note", note])
}

// The text is valid CSV with just these cells, but for any ' that stops one running as a formula.
spec fn reads_as(text: [u8], rows: [[Text]]) -> Bool {
  found = csv.table_of(text, ',')
  csv.is_table(text, ',', Size.largest()) and found.size == rows.size and every i, row in rows {
    found[i].size == row.size
      and every j, cell in row { csv.reads_back_as(found[i][j], cell, true) }
  }
}
