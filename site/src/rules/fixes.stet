// The changes that the page offers to make at one click.
import ./game_box { BoxDepth, GameBox, StockBox }
import ./packing
import ./parts { Board, Fold, microns_per_mm }
import ./printing
import ./project { Listing, Project }

pub type Fix =
  | relist(List<Listing>)
  | refold(part_id: Int, fold: Fold)
  | remove(part_id: Int)
  | use_box(StockBox)
  | deepen(BoxDepth)
  | use_large_sheet

pub fn Fix.apply(self, edit project: Project) {
  match self {
    :relist(listings) => project.relist(listings)
    :refold(id, fold) => project.change_part(id, part => {
      if part.design is :board(board) { part.design = :board(Board { ..board, fold }) }
    })
    :remove(id) => project.parts.retain(part => part.id != id)
    :use_box(stock) => project.box = stock.inside()
    :deepen(depth) => project.box.depth = depth
    :use_large_sheet => project.board_sheet = :large
  }
}

pub type Fit = fits(spare_microns: Int) | too_shallow | too_small

// How the game would do in another box, which would also change its punchboards.
pub fn fit_in(box: GameBox, project: Project) -> Fit {
  trial = Project { ..project, box }
  if not trial.parts.all(part => packing.is_packed(part, trial)) { return :too_small }
  match packing.stack(trial, printing.jobs(trial)).lid {
    :closes(spare) => :fits(spare)
    :stays_open(_) => :too_shallow
  }
}

pub fn smallest_box(project: Project) -> StockBox? {
  StockBox.all.first_where(stock => fit_in(stock.inside(), project) is :fits(_))
}

// A depth at which the lid closes. A deeper box may take a piece that was left out as too thick,
// which is why each depth is tried in its turn.
pub fn enough_depth(project: Project) -> BoxDepth? {
  var trial = copy project
  loop {
    stack = packing.stack(trial, printing.jobs(trial))
    if stack.lid is :closes(_) { return trial.box.depth }
    trial.box.depth = try BoxDepth.of(stack.height.ceil_div(microns_per_mm))
  }
}
