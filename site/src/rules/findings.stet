// Checks a project, and tells the designer what's wrong with it and what would put that right.
import unicode
import ./colors { Misnamed }
import ./finishing { Blocker, Detail }
import ./fixes { Fix }
import ./packing
import ./parts { Fold, Part }
import ./printing { Job }
import ./project { Listing, Project }
import ./sets
import ./spare_cuts
import ./spill
import ./wording { counted }

// A board with less room than this beside it, in millimeters, may jam if it's cut slightly large.
pub const least_clearance = 2

pub table Severity | label: Str {
  blocker          | "Blocks finishing"
  warning          | "Worth a look"
  saving           | "Could save a sheet"
}

pub table Step | label: Str {
  parts        | "Parts"
  sheets       | "Sheets"
  box          | "Box"
  request      | "Request"
}

// Where on the page a finding can be seen. Each case's name is the id of an element.
pub table Place | step: Step {
  title         | :parts
  parts         | :parts
  colors        | :parts
  sheets        | :sheets
  box           | :box
  boards        | :box
  packed_height | :box
  designer      | :request
  email         | :request
  print_runs    | :request
}

pub data Remedy { label: Text, fix: Fix }

// `part_ids` are the parts that it concerns.
pub data Finding {
  key id: Text,
  severity: Severity,
  place: Place,
  part_ids: List<Int> = [],
  title: Text,
  detail: Text,
  remedies: List<Remedy> = [],
}

// The most serious come first.
pub fn check(project: Project, jobs: [Job]) -> List<Finding> {
  // The button that finishes goes by these, so they have to agree with `finishing.finish`.
  claim result.any(finding => finding.severity == :blocker) == not finishing.is_ready(project)

  // A list that runs out at any supported player count, or is short for the colors, is warned of,
  // with the fix for it.
  claim every part in project.parts {
    if runs_out(part, project) {
      any finding in result { offers_enough(finding, part, project) }
    }
  }

  // Every job that spills gets its note, and there's no other note of that kind.
  claim every job in jobs {
    if spill.is_nearly_empty(job.layout) {
      any note in result { tells_of_spill(note, job) }
    }
  }

  claim every note in result {
    if note.severity == :saving {
      any job in jobs {
        spill.is_nearly_empty(job.layout) and tells_of_spill(note, job)
      }
    }
  }

  var found = finishing.blockers(project).map(blocker => explain(blocker, project))
  found.append(project.parts.filter_map(part => check_list(part, project)))
  found.append(project.ordered_parts().filter_map(part => check_clearance(part, project)))
  if check_height(project, jobs) is some(finding) { found.push(finding) }
  found.append(jobs.filter_map(job => check_spill(job, project)))
  found
}

fn explain(blocker: Blocker, project: Project) -> Finding {
  match blocker {
    :outside_box(part) => outside_box(part, project)
    :oversized(part) => oversized(part, project)
    :unnamed(part) => Finding {
      id: "unnamed {part.id}",
      severity: :blocker,
      place: :parts,
      part_ids: [part.id],
      title: "A part has no name",
      detail: "A factory needs something to call the {part.design.kind()}.",
    }
    :misnamed(color) => misnamed(color, project)
    :nothing_ordered => Finding {
      id: "nothing ordered",
      severity: :blocker,
      place: :parts,
      title: "There's nothing to order yet",
      detail: "Add a deck, some tokens or a board, and say how many the rules need.",
    }
    :missing(detail) => {
      (place, title, why) = ask_for(detail)
      Finding { id: "missing {detail.name}", severity: :blocker, place, title, detail: why }
    }
  }
}

table ask_for(detail: Detail) -> (Place, Str, Str) {
  :title      => (:title, "The game has no title", "A working title will do.")
  :designer   => (:designer, "Your name is missing", "Factories need to know who's asking.")
  :email      => (:email, "There's no valid email address", "It's where the quotes will be sent.")
  :print_runs => (:print_runs, "No print run is chosen", "Choose at least one quantity to be priced.")
}

fn misnamed(color: Misnamed, project: Project) -> Finding {
  (number, name) = (color.position + 1, unicode.trim(project.color_names[color.position]))
  (title, detail) = match color.fault {
    :blank =>
      ("Color {number} has no name", "A factory needs to know what color to make those pieces.")
    :called_neutral => (
      "Color {number} is called {colors.neutral}",
      "That's the specification's word for the pieces that belong to no player.",
    )
    :same_as(earlier) => (
      "Colors {earlier + 1} and {number} have the same name",
      "A factory would make both sets “{name}”.",
    )
  }

  Finding { id: "color {number}", severity: :blocker, place: :colors, title, detail }
}

fn outside_box(part: Part, project: Project) -> Finding {
  (box, inside) = (project.box, "the box is {wording.box_size(project.box)} inside")
  var remedies = box_remedies(project)
  var detail = "One piece is {wording.dimensions(part.design)}, and {inside}."
  if part.design is :board(board) {
    state = if board.fold == :flat { "It's" } else { "It folds to" }
    detail = "{state} {wording.size(board.folded())} and {wording.millimeters(board.folded_microns())} thick, but {inside}."
    if box.simplest_fold(board) is some(fold) {
      remedies.insert(0, Remedy { label: how_to_fold(fold), fix: :refold(part.id, fold) })
    }
  }

  Finding {
    id: "outside {part.id}",
    severity: :blocker,
    place: if part.design is :board(_) { :boards } else { :box },
    part_ids: [part.id],
    title: "{part.title()} won't fit in the box",
    detail,
    remedies,
  }
}

fn how_to_fold(fold: Fold) -> Text {
  if fold == :flat { "Leave it flat" } else { fold.label.replace("Folded", "Fold it") }
}

fn box_remedies(project: Project) -> List<Remedy> {
  stock = fixes.smallest_box(project) else return []
  [Remedy { label: "Use the {stock.label} box", fix: :use_box(stock) }]
}

fn oversized(part: Part, project: Project) -> Finding {
  claim result.remedies.any(remedy => remedy.fix is :use_large_sheet)
    == (part.design is :board(_)
      and printing.goes_on_its_sheet(part.design, Project { ..project, board_sheet: :large }))

  stock = printing.stock_of(part.design) else panic("only a printed part can be oversized")
  (sheet, noun) = (printing.sheet_for(stock, project), wording.sheet_noun(stock))
  Finding {
    id: "oversized {part.id}",
    severity: :blocker,
    place: :sheets,
    part_ids: [part.id],
    title: "{part.title()} won't fit on a {noun}",
    detail: "One piece is {wording.size(part.design.outline())}. The {noun} is {wording.size(sheet.outline)}, and margin and bleed take {sheet.margin + sheet.bleed} mm from each edge.",
    remedies: match stock {
      :cards(_) => []
      :punchboard(_) => box_remedies(project)
      :boards(_) => sheet_remedies(part, project)
    },
  }
}

fn sheet_remedies(board: Part, project: Project) -> List<Remedy> {
  if printing.is_oversized(board, Project { ..project, board_sheet: :large }) { return [] }
  [Remedy { label: "Use the large sheet", fix: :use_large_sheet }]
}

// Compares the designer's parts list with the rules, at every supported player count.
fn check_list(part: Part, project: Project) -> Finding? {
  claim (result is not none) == (runs_out(part, project) or part.need.peak(project.players) == 0)
  claim if runs_out(part, project) {
    result is some(finding) and offers_enough(finding, part, project)
  }

  (players, needed) = (project.players, part.needed(project.lineup()))
  if needed == 0 { return unused(part, project) }
  listed = try part.listed
  if listed >= needed { return none }

  (problem, reason) = if part.is_in_colors {
    (
      "is short for {counted(project.lineup().colors, "color")}",
      "it takes {needed.with_commas()} to have {wording.split(sets.needed(part.need, players))}",
    )
  } else {
    (
      "runs out with {wording.player_counts(part.need.counts_short_of(players, listed))}",
      "the rules need up to {needed.with_commas()}",
    )
  }

  Finding {
    id: "short {part.id}",
    severity: :warning,
    place: :parts,
    part_ids: [part.id],
    title: "{part.title()}: your list {problem}",
    detail: "It has {listed.with_commas()}, but {reason}, so that's what is ordered.",
    remedies: [
      Remedy {
        label: "List {needed.with_commas()}",
        fix: :relist([Listing { part_id: part.id, listed: needed }]),
      },
    ],
  }
}

spec fn runs_out(part: Part, project: Project) -> Bool {
  part.listed is some(listed)
    and if part.is_in_colors {
      listed < sets.needed(part.need, project.players).total(project.lineup().colors)
    } else {
      any count in project.players.fewest..=project.players.most { listed < part.need.at(count) }
    }
}

spec fn offers_enough(finding: Finding, part: Part, project: Project) -> Bool {
  enough = Listing { part_id: part.id, listed: part.needed(project.lineup()) }
  finding.severity == :warning
    and finding.part_ids == [part.id]
    and any remedy in finding.remedies { remedy.fix is :relist(listings) and listings == [enough] }
}

fn unused(part: Part, project: Project) -> Finding {
  (listed, ordered) = (part.listed else 0, part.ordered(project.lineup()))
  Finding {
    id: "unused {part.id}",
    severity: :warning,
    place: :parts,
    part_ids: [part.id],
    title: "{part.title()}: not used with {wording.player_range(project.players)}",
    detail: if ordered == 0 {
      "None will be ordered."
    } else if ordered > listed {
      "Your list still has {listed.with_commas()}, so {ordered.with_commas()} are ordered, to have the same number in every color."
    } else {
      "Your list still has {ordered.with_commas()}, so that's what is ordered."
    },
    remedies: [Remedy { label: "Remove it", fix: :remove(part.id) }],
  }
}

fn check_clearance(part: Part, project: Project) -> Finding? {
  :board(board) = part.design else return none
  clearance = project.box.clearance(board.folded())
  if not project.box.holds(part.design) or clearance >= least_clearance { return none }
  Finding {
    id: "tight {part.id}",
    severity: :warning,
    place: :boards,
    part_ids: [part.id],
    title: "{part.title()} only just fits",
    detail: "There's {clearance} mm to spare, so it may jam if it's cut slightly large.",
  }
}

fn check_height(project: Project, jobs: [Job]) -> Finding? {
  stack = packing.stack(project, jobs)
  :stays_open(excess) = stack.lid else return none

  var remedies = box_remedies(project)
  if fixes.enough_depth(project) is some(depth) {
    remedies.insert(0, Remedy { label: "Make it {depth} mm deep", fix: :deepen(depth) })
  }

  Finding {
    id: "height",
    severity: :warning,
    place: :packed_height,
    title: "The lid may not close",
    detail: "Packed, the game is about {wording.millimeters(stack.height)} high, which is {wording.millimeters(excess)} more than the box holds.",
    remedies,
  }
}

fn check_spill(job: Job, project: Project) -> Finding? {
  claim (result is not none) == spill.is_nearly_empty(job.layout)
  claim if result is some(note) { tells_of_spill(note, job) }

  extra = spill.spilled(job.layout).size
  if extra == 0 { return none }

  (piece, sheet) = (wording.piece_noun(job.stock), wording.sheet_noun(job.stock))
  cuts = spare_cuts.cuts_that_save_a_sheet(job, project)
  rest = "{wording.job_title(job.stock)}: the other {(job.layout.spots.size - extra).with_commas()} would take {counted(job.layout.sheet_count - 1, sheet)}."
  advice = if cuts is none {
    "Trim the rules, or put the empty space to use."
  } else {
    "Your list has spares that no player count needs."
  }

  Finding {
    id: "spill {job.layout.batches[0].part_id}",
    severity: :saving,
    place: :sheets,
    part_ids: job.layout.batches.map(batch => batch.part_id),
    title: "{counted(extra, "extra {piece}")} {if extra == 1 { "costs" } else { "cost" }} a whole {sheet}",
    detail: "{rest} {advice}",
    remedies: if cuts is some(found) { [drop_spares(found, project)] } else { [] },
  }
}

// The extra pieces are all those on the last sheet. The others are all the rest, and they lie on
// just the sheets that the note says, with none of those blank.
spec fn tells_of_spill(note: Finding, job: Job) -> Bool {
  (spots, sheets) = (job.layout.spots, job.layout.sheet_count - 1)
  extra = spots.filter(spot => spot.sheet >= sheets)
  others = spots.filter(spot => spot.sheet < sheets)
  (every number in 0..sheets {
    any spot in others { spot.sheet == number }
  })
    and note.title.starts_with(decimal_with_commas(extra.size) + " extra ")
    and note.detail.starts_with(
      "{wording.job_title(job.stock)}: the other "
        + decimal_with_commas(others.size)
        + " would take "
        + decimal_with_commas(sheets)
        + " "
    )
}

fn drop_spares(cuts: [Listing], project: Project) -> Remedy {
  changes = cuts.map(
    cut => "{cut.listed.with_commas()} {project.part(cut.part_id)?.title() else panic("a cut is for a part")}"
  )
  Remedy { label: "Order {wording.series(changes)}", fix: :relist(cuts) }
}
