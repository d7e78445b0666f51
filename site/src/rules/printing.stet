// Sorts a game's printed parts into print jobs, and lays each job out.
import ./layout { Batch, Layout, Sheet }
import ./outline { Outline, is_same_size }
import ./parts { Deck, Design, Part, Thickness }
import ./project { Project }

// A punchboard is this much shorter and narrower than the inside of the box, so that it lifts out.
pub const punchboard_play = 5

// Parts share sheets if they have the same stock. Cards also need the same size, for the cutter.
pub type Stock = cards(Deck) | punchboard(Thickness) | boards(Thickness)

pub data Job { stock: Stock, layout: Layout }

// Bits aren't printed, so they have no stock.
pub fn stock_of(design: Design) -> Stock? {
  claim match design {
    :deck(deck) =>
      result is some(:cards(cut)) and is_same_card(cut, deck) and cut.width <= cut.height
    :tokens(tokens) => result == Stock.punchboard(tokens.thickness)
    :board(board) => result == Stock.boards(board.thickness)
    :bits(_) => result is none
  }

  match design {
    :deck(deck) => Stock.cards(Deck {
      ..deck,
      width: min(deck.width, deck.height),
      height: max(deck.width, deck.height),
    })
    :tokens(tokens) => Stock.punchboard(tokens.thickness)
    :board(board) => Stock.boards(board.thickness)
    :bits(_) => none
  }
}

spec fn is_same_card(a: Deck, b: Deck) -> Bool {
  a == b or a == Deck { ..b, width: b.height, height: b.width }
}

pub fn sheet_for(stock: Stock, project: Project) -> Sheet {
  claim result.margin == project.margin > 0 and result.bleed == project.bleed > 0
  claim if stock is :punchboard(_) { project.box.clearance(result.outline) > 0 }
  claim (result.outline.width, result.outline.height) == match stock {
    :cards(_) => (project.card_sheet.outline.width, project.card_sheet.outline.height)
    :punchboard(_) => (project.box.length - 5, project.box.width - 5)
    :boards(_) => if project.board_sheet == :large { (1420, 1020) } else { (1020, 720) }
  }

  outline = match stock {
    :cards(_) => project.card_sheet.outline
    :punchboard(_) => Outline {
      width: project.box.length - punchboard_play,
      height: project.box.width - punchboard_play,
    }
    :boards(_) => project.board_sheet.outline
  }

  Sheet { outline, margin: project.margin, bleed: project.bleed }
}

// Whether a part has to be printed, and is too large for its sheet.
pub fn is_oversized(part: Part, project: Project) -> Bool {
  claim result == not goes_on_its_sheet(part.design, project)

  stock = stock_of(part.design) else return false
  not sheet_for(stock, project).holds(part.design.outline())
}

pub spec fn goes_on_its_sheet(design: Design, project: Project) -> Bool {
  if stock_of(design) is some(stock) {
    layout.has_place_for(design.outline(), sheet_for(stock, project))
  }
}

pub fn is_printed_on(stock: Stock, part: Part, project: Project) -> Bool {
  stock_of(part.design) == stock
    and part.ordered(project.lineup()) > 0
    and not is_oversized(part, project)
}

// A deck is handed to the layout upright, however it was entered, so a job's cards all turn alike.
pub fn printed_outline(design: Design) -> Outline {
  claim is_same_size(result, design.outline())

  outline = design.outline()
  if design is :deck(_) and outline.width > outline.height { outline.turned() } else { outline }
}

pub fn batch_of(part: Part, project: Project) -> Batch {
  Batch {
    part_id: part.id,
    outline: printed_outline(part.design),
    count: part.ordered(project.lineup()),
  }
}

fn batches_on(stock: Stock, project: Project) -> List<Batch> {
  project.parts
    .filter(part => is_printed_on(stock, part, project))
    .map(part => batch_of(part, project))
}

pub fn job_for(stock: Stock, project: Project) -> Job {
  claim is_job_of(result, project) and result.stock == stock
  claim if any part in project.parts { belongs_on(stock, part, project) } { has_pieces(result) }

  batches = batches_on(stock, project)
  job = Job { stock, layout: layout.lay_out(batches, sheet_for(stock, project)) }
  prove batches == batches_wanted(stock, project)
  prove if any part in project.parts { belongs_on(stock, part, project) } { batches.size > 0 }
  prove if batches.size > 0 { batches[0].count > 0 and job.layout.spots.size > 0 }
  prove if stock is :cards(card) {
    every batch in batches {
      batch.outline.width == card.width and batch.outline.height == card.height
    }
  }

  job
}

// The job is on the right sheet, has the whole order of each part on its stock and nothing else,
// and uses the room on each sheet before the next. Cards are also one grid.
pub spec fn is_job_of(job: Job, project: Project) -> Bool {
  job.layout.sheet == sheet_for(job.stock, project)
    and is_permutation(job.layout.batches, batches_wanted(job.stock, project))
    and layout.skips_no_space(job.layout.spots, job.layout.sheet)
    and (if job.stock is :cards(card) { is_one_grid(job.layout, card) })
}

// The cards all lie the way that a sheet holds more of, and upright on a tie. They take their
// number divided by what a sheet holds, rounded up.
spec fn is_one_grid(placed: Layout, card: Deck) -> Bool {
  (short, long) = (min(card.width, card.height), max(card.width, card.height))
  upright = layout.grid_size(short, long, placed.sheet)
  sideways = layout.grid_size(long, short, placed.sheet)
  (every spot in placed.spots {
    (spot.outline.width, spot.outline.height)
      == if sideways > upright { (long, short) } else { (short, long) }
  }) and (if placed.spots.size > 0 { layout.takes_fewest_sheets(placed, max(upright, sideways)) })
}

pub spec fn batches_wanted(stock: Stock, project: Project) -> [Batch] {
  project.parts.filter(part => belongs_on(stock, part, project)).map(part => Batch {
    part_id: part.id,
    outline: printed_outline(part.design),
    count: part.ordered(project.lineup()),
  })
}

spec fn has_pieces(job: Job) -> Bool { job.layout.spots.size > 0 and job.layout.sheet_count > 0 }

spec fn belongs_on(stock: Stock, part: Part, project: Project) -> Bool {
  stock_of(part.design) == stock
    and part.ordered(project.lineup()) > 0
    and goes_on_its_sheet(part.design, project)
}

// Each stock that has anything printed on it has exactly one job, and no job is empty.
pub spec fn are_jobs_of(all_jobs: [Job], project: Project) -> Bool {
  (every job in all_jobs { is_job_of(job, project) and has_pieces(job) })
    and all_jobs.all_distinct(job => job.stock)
    and (every part in project.parts {
      if stock_of(part.design) is some(stock) and belongs_on(stock, part, project) {
        all_jobs.count(job => job.stock == stock) == 1
      }
    })
}

// The jobs come in the order of their first parts. An oversized part is in none of them.
pub fn jobs(project: Project) -> List<Job> {
  claim are_jobs_of(result, project)

  var found = List<Job>()
  for part in project.parts {
    stock = stock_of(part.design) else continue
    if is_printed_on(stock, part, project) and not found.any(job => job.stock == stock) {
      found.push(job_for(stock, project))
    }
  }

  found
}

pub fn Job.has_part(self, id: Int) -> Bool { @layout.batches.any(batch => batch.part_id == id) }
