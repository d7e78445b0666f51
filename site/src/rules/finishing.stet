// What stops a request from being finished, and what's ordered once nothing does.
import email { Email }
import unicode
import ./colors { Misnamed }
import ./game_box
import ./layout { Batch }
import ./parts { Part }
import ./printing { Job, Stock }
import ./project { Project }
import ./sets { Lineup }

part proofs/finishing

pub type Detail = title | designer | email | print_runs

pub type Blocker =
  | outside_box(Part)
  | oversized(Part)
  | unnamed(Part)
  | misnamed(Misnamed)
  | nothing_ordered
  | missing(Detail)

fn is_given(detail: Detail, project: Project) -> Bool {
  match detail {
    :title => not project.title.is_blank()
    :designer => not project.designer.is_blank()
    :email => Email.read(unicode.trim(project.email)) is not none
    :print_runs => not project.print_runs.is_empty()
  }
}

// A part that can't go in the box isn't also reported as too large for its sheet.
fn blocker_of(part: Part, project: Project) -> Blocker? {
  if not project.box.holds(part.design) { return Blocker.outside_box(part) }
  if printing.is_oversized(part, project) { return Blocker.oversized(part) }
  if part.name.is_blank() { return Blocker.unnamed(part) }
  none
}

pub fn blockers(project: Project) -> List<Blocker> {
  claim result.is_empty() == is_ready(project)

  var found = project.parts.filter_map(part => blocker_of(part, project))
  if project.parts.any(part => part.is_in_colors) {
    for color in colors.misnamed(project.colors_in_use()) { found.push(:misnamed(color)) }
  }

  if project.ordered_parts().is_empty() { found.push(:nothing_ordered) }
  for detail in Detail.all {
    if not is_given(detail, project) { found.push(:missing(detail)) }
  }

  found
}

// All that finishing takes. It calls none of the checks above, so a slip in one can't change it.
pub spec fn is_ready(project: Project) -> Bool {
  (every part in project.parts {
    game_box.goes_into(part.design, project.box)
      and printing.goes_on_its_sheet(part.design, project)
      and not part.name.is_blank()
  })
    and (if any part in project.parts { part.is_in_colors } {
      colors.are_clear(project.colors_in_use())
    })
    and (any part in project.parts { part.ordered(project.lineup()) > 0 })
    and not project.title.is_blank()
    and not project.designer.is_blank()
    and Email.read(unicode.trim(project.email)) is not none
    and project.print_runs.size > 0
}

pub data Line { part: Part, quantity: Size }

// What goes to the factories. Only `finish` can make one.
pub type Order {
  pub readonly project: Project,
  pub readonly lines: List<Line>,
  pub readonly jobs: List<Job>,
}
  // No table runs out of anything, however many sit down to play.
  claim every part in @project.parts {
    every count in @project.players.fewest..=@project.players.most {
      part.need.at(count) == 0
        or (any line in @lines { line.part == part and line.quantity >= part.need.at(count) })
    }
  }
  // Nor does any player, whichever colors are picked.
  claim every line in @lines {
    if line.part.is_in_colors { serves_every_player(line, @project.lineup()) }
  }
  // Nothing else is ordered.
  claim every line in @lines {
    @project.parts.has(line.part) and line.quantity == line.part.ordered(@project.lineup()) > 0
  }
  // Each part that's ordered has one line, in the order of the parts list, so none is made twice.
  claim @lines.map(line => line.part)
    == @project.parts.filter(part => part.ordered(@project.lineup()) > 0)
  claim if @project.parts.all_distinct(part => part.id) {
    @lines.all_distinct(line => line.part.id)
  }
  // Every board goes in the box.
  claim every part in @project.parts {
    if part.design is :board(board) { game_box.folds_into(board, @project.box) }
  }
  // So does every other piece, and nothing else blocks it.
  claim is_ready(@project)
  // Each printed line is laid out, in full, in one of the jobs whose sheets are counted.
  claim every line in @lines { is_laid_out(line, @jobs) }
  claim printing.are_jobs_of(@jobs, @project)
  // A job prints something, and just as many pieces as the lines on its stock ask for.
  claim every job in @jobs { job.layout.spots.size == pieces_on(job.stock, @lines) > 0 }

// The line is the same number of each color and some neutral pieces. However many sit down, each
// has a color, and those make up all of the need but the neutral part, which is there too.
spec fn serves_every_player(line: Line, lineup: Lineup) -> Bool {
  need = line.part.need
  line.part.split(lineup) is some(split)
    and line.quantity == lineup.colors * split.each_color + split.neutral
    and every count in lineup.players.fewest..=lineup.players.most {
      neutral = min(need.at(count), need.shared)
      count <= lineup.colors
        and split.neutral >= neutral
        and count * split.each_color >= need.at(count) - neutral
    }
}

pub spec fn pieces_on(stock: Stock, lines: [Line]) -> Int {
  lines.filter(line => printing.stock_of(line.part.design) == stock).sum(line => line.quantity)
}

spec fn is_laid_out(line: Line, jobs: [Job]) -> Bool {
  stock = printing.stock_of(line.part.design) else return true
  batch = Batch {
    part_id: line.part.id,
    outline: printing.printed_outline(line.part.design),
    count: line.quantity,
  }

  any job in jobs { job.stock == stock and job.layout.batches.has(batch) }
}

pub fn finish(project: Project) -> Order? {
  claim (result is not none) == is_ready(project)
  claim if result is some(order) { order.project == project }

  if not blockers(project).is_empty() { return none }
  lines =
    project.ordered_parts().map(part => Line { part, quantity: part.ordered(project.lineup()) })
  jobs = printing.jobs(project)
  prove every line in lines { is_laid_out(line, jobs) } by { line_is_laid_out(line, jobs, project) }
  prove every job in jobs { job.layout.spots.size == pieces_on(job.stock, lines) } by {
    job_adds_up(job, lines, project)
  }

  Order { project, lines, jobs }
}
