// Warns of a board that only just fits the box, and of a lid that may not close.
import ../findings { Finding, Remedy }
import ../fixes
import ../packing
import ../parts { Part }
import ../printing { Job }
import ../project { Project }
import ../wording

// A board with less room than this beside it, in millimeters, may jam if it's cut slightly large.
const least_clearance = 2

pub fn check_clearance(part: Part, project: Project) -> Finding? {
  :board(board) = part.design else return none
  clearance = project.box.clearance(board.folded())
  if not project.box.holds(part.design) or clearance >= least_clearance { return none }
  Finding {
    id: "tight {part.id}",
    severity: :warning,
    place: :boards,
    part_ids: [part.id],
    title: "{part.title()} only just fits",
    detail: "There's {clearance} mm to spare, so it may jam if it's cut slightly large.",
  }
}

pub fn check_height(project: Project, jobs: [Job]) -> Finding? {
  stack = packing.stack(project, jobs)
  :stays_open(excess) = stack.lid else return none

  var remedies = box_remedies(project)
  if fixes.enough_depth(project) is some(depth) {
    remedies.insert(0, Remedy { label: "Make it {depth} mm deep", fix: :deepen(depth) })
  }

  Finding {
    id: "height",
    severity: :warning,
    place: :packed_height,
    title: "The lid may not close",
    detail: "Packed, the game is about {wording.millimeters(stack.height)} high, which is {wording.millimeters(excess)} more than the box holds.",
    remedies,
  }
}

// Offers the smallest common box that the whole game fits, if there is one.
pub fn box_remedies(project: Project) -> List<Remedy> {
  stock = fixes.smallest_box(project) else return []
  [Remedy { label: "Use the {stock.label} box", fix: :use_box(stock) }]
}
