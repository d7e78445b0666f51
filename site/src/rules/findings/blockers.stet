// Puts each thing that blocks finishing into words, with any remedies for it.
import unicode
import ../colors { Misnamed }
import ../findings { Finding, Remedy }
import ../finishing { Blocker, Detail }
import ../parts { Fold, Part }
import ../places { Place }
import ../printing
import ../project { Project }
import ../wording
import ./box_fit { box_remedies }

pub fn explain(blocker: Blocker, project: Project) -> Finding {
  match blocker {
    :outside_box(part) => outside_box(part, project)
    :oversized(part) => oversized(part, project)
    :unnamed(part) => Finding {
      id: "unnamed {part.id}",
      severity: :blocker,
      place: :parts,
      part_ids: [part.id],
      title: "A part has no name",
      detail: "A factory needs something to call the {part.design.kind()}.",
    }
    :misnamed(color) => misnamed(color, project)
    :nothing_ordered => Finding {
      id: "nothing ordered",
      severity: :blocker,
      place: :parts,
      title: "There's nothing to order yet",
      detail: "Add a deck, some tokens or a board, and say how many the rules need.",
    }
    :missing(detail) => {
      (place, title, why) = ask_for(detail)
      Finding { id: "missing {detail.name}", severity: :blocker, place, title, detail: why }
    }
  }
}

table ask_for(detail: Detail) -> (Place, Str, Str) {
  :title      => (:title, "The game has no title", "A working title will do.")
  :designer   => (:designer, "Your name is missing", "Factories need to know who's asking.")
  :email      => (:email, "There's no valid email address", "It's where the quotes will be sent.")
  :print_runs => (:print_runs, "No print run is chosen", "Choose at least one quantity to be priced.")
}

fn misnamed(color: Misnamed, project: Project) -> Finding {
  (number, name) = (color.position + 1, unicode.trim(project.color_names[color.position]))
  (title, detail) = match color.fault {
    :blank =>
      ("Color {number} has no name", "A factory needs to know what color to make those pieces.")
    :called_neutral => (
      "Color {number} is called {colors.neutral}",
      "That's the specification's word for the pieces that belong to no player.",
    )
    :same_as(earlier) => (
      "Colors {earlier + 1} and {number} have the same name",
      "A factory would make both sets “{name}”.",
    )
  }

  Finding { id: "color {number}", severity: :blocker, place: :colors, title, detail }
}

fn outside_box(part: Part, project: Project) -> Finding {
  (box, inside) = (project.box, "the box is {wording.box_size(project.box)} inside")
  var remedies = box_remedies(project)
  var detail = "One piece is {wording.dimensions(part.design)}, and {inside}."
  if part.design is :board(board) {
    state = if board.fold == :flat { "It's" } else { "It folds to" }
    detail = "{state} {wording.size(board.folded())} and {wording.millimeters(board.folded_microns())} thick, but {inside}."
    if box.simplest_fold(board) is some(fold) {
      remedies.insert(0, Remedy { label: how_to_fold(fold), fix: :refold(part.id, fold) })
    }
  }

  Finding {
    id: "outside {part.id}",
    severity: :blocker,
    place: if part.design is :board(_) { :boards } else { :box },
    part_ids: [part.id],
    title: "{part.title()} won't fit in the box",
    detail,
    remedies,
  }
}

fn how_to_fold(fold: Fold) -> Text {
  if fold == :flat { "Leave it flat" } else { fold.label.replace("Folded", "Fold it") }
}

fn oversized(part: Part, project: Project) -> Finding {
  claim result.remedies.any(remedy => remedy.fix is :use_large_sheet)
    == (part.design is :board(_)
      and printing.goes_on_its_sheet(part.design, Project { ..project, board_sheet: :large }))

  stock = printing.stock_of(part.design) else panic("only a printed part can be oversized")
  (sheet, noun) = (printing.sheet_for(stock, project), wording.sheet_noun(stock))
  Finding {
    id: "oversized {part.id}",
    severity: :blocker,
    place: :sheets,
    part_ids: [part.id],
    title: "{part.title()} won't fit on a {noun}",
    detail: "One piece is {wording.size(part.design.outline())}. The {noun} is {wording.size(sheet.outline)}, and margin and bleed take {sheet.margin + sheet.bleed} mm from each edge.",
    remedies: match stock {
      :cards(_) => []
      :punchboard(_) => box_remedies(project)
      :boards(_) => sheet_remedies(part, project)
    },
  }
}

fn sheet_remedies(board: Part, project: Project) -> List<Remedy> {
  if printing.is_oversized(board, Project { ..project, board_sheet: :large }) { return [] }
  [Remedy { label: "Use the large sheet", fix: :use_large_sheet }]
}
