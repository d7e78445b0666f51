// Finds the few pieces that spill onto a sheet of their own, and the spares that could go instead.
import ./layout { Layout, Spot }
import ./need { Quantity }
import ./printing { Job }
import ./project { Project }

// The pieces on a job's last sheet, if they leave it nearly empty. That's when they cover at most a
// sixth as much as those on the first sheet, or two thirds if there are only one or two.
pub fn spilled(layout: Layout) -> List<Spot> {
  claim result.is_empty()
    or (layout.sheet_count >= 2
      and result == layout.spots.filter(spot => spot.sheet == layout.sheet_count - 1))
  claim result.is_empty() == not is_nearly_empty(layout)

  if layout.sheet_count < 2 { return [] }
  last = layout.spots_on(layout.sheet_count - 1)
  allowed_sixths = if last.size <= 2 { 4 } else { 1 }
  if 6 * area_of(last) <= allowed_sixths * area_of(layout.spots_on(0)) { last } else { [] }
}

pub spec fn is_nearly_empty(layout: Layout) -> Bool {
  first = layout.spots.filter(spot => spot.sheet == 0)
  last = layout.spots.filter(spot => spot.sheet == layout.sheet_count - 1)
  (full, used) = (covered_by(first), covered_by(last))
  layout.sheet_count >= 2 and (6 * used <= full or (last.size <= 2 and 3 * used <= 2 * full))
}

spec fn covered_by(spots: [Spot]) -> Int {
  spots.sum(spot => spot.outline.width * spot.outline.height)
}

fn area_of(spots: [Spot]) -> Int {
  claim result == covered_by(spots)

  spots.sum(spot => spot.outline.area())
}

// Two extra cards never cost a sheet unnoticed, so long as the first sheet has three or more.
pub proof fn two_extra_cards_are_noted(job: Job, project: Project) {
  require printing.is_job_of(job, project) and job.stock is :cards(_)
  require job.layout.sheet_count >= 2
  require job.layout.spots.filter(spot => spot.sheet == 0).size >= 3
  require job.layout.spots.filter(spot => spot.sheet == job.layout.sheet_count - 1).size <= 2
  claim is_nearly_empty(job.layout)

  if job.stock is :cards(card) {
    spec area = card.width * card.height
    prove every batch in printing.batches_wanted(job.stock, project) {
      batch.outline.width * batch.outline.height == area
    }

    prove every batch in job.layout.batches { batch.outline.width * batch.outline.height == area }
    prove every spot in job.layout.spots { spot.outline.width * spot.outline.height == area }
    spec first = job.layout.spots.filter(spot => spot.sheet == 0)
    spec last = job.layout.spots.filter(spot => spot.sheet == job.layout.sheet_count - 1)
    prove covered_by(first) == first.size * area
    prove covered_by(last) == last.size * area
  }
}

// A smaller number for one line of the parts list.
pub data Cut { part_id: Int, listed: Quantity }

pub fn apply_cuts(edit project: Project, cuts: [Cut]) {
  for cut in cuts {
    project.change_part(cut.part_id, part => part.listed = cut.listed)
  }
}

// Cuts to the spares that save the job a sheet, or none if these wouldn't.
pub fn cuts_that_save_a_sheet(job: Job, project: Project) -> List<Cut>? {
  var extra = List.filled(job.layout.batches.size, 0)
  for spot in spilled(job.layout) { extra[spot.batch] += 1 }

  var too_few = -1, enough = extra.sum()
  var cuts = propose_cuts(job, project, extra, enough)
  if not saves_a_sheet(cuts, job, project) { return deeper_cuts(job, project) }

  // One large spare can make room for many small pieces, so close in on just enough of them.
  while enough - too_few > 1 {
    middle = (too_few + enough) / 2
    fewer = propose_cuts(job, project, extra, middle)
    if fewer == cuts or saves_a_sheet(fewer, job, project) {
      (enough, cuts) = (middle, fewer)
    } else {
      too_few = middle
    }
  }

  // Dropping a piece of every color may make more room than was asked of that part.
  has_colors = project.parts.any(part => part.is_in_colors and job.has_part(part.id))
  if has_colors { give_back(cuts, job, project) } else { cuts }
}

// A wide piece may need the room of several narrow spares. So this drops every spare in the job,
// and then gives back those that still fit, in the order of the layout.
fn deeper_cuts(job: Job, project: Project) -> List<Cut>? {
  with_spares = job.layout.batches
    .filter_map(batch => project.part(batch.part_id))
    .filter(part => part.spares(project.lineup()) > 0)
  cuts = with_spares.map(part => Cut { part_id: part.id, listed: part.needed(project.lineup()) })
  if cuts.is_empty() or not saves_a_sheet(cuts, job, project) { return none }
  give_back(cuts, job, project)
}

// Gives each part in turn the longest list that still saves the sheet. A list is rounded up for the
// colors, so the longest has the same number of each.
fn give_back(take cuts: List<Cut>, job: Job, project: Project) -> List<Cut> {
  var needed = List<Cut>()
  for i in 0..cuts.size {
    listed = project.part(cuts[i].part_id)?.listed else panic("only a list adds spares")
    var fits: Int = cuts[i].listed, too_many: Int = listed + 1
    while too_many - fits > 1 {
      middle = (fits + too_many) / 2
      cuts[i].listed = middle
      if saves_a_sheet(cuts, job, project) { fits = middle } else { too_many = middle }
    }

    cuts[i].listed = fits
    if fits < listed { needed.push(cuts[i]) }
  }

  needed
}

fn saves_a_sheet(cuts: [Cut], job: Job, project: Project) -> Bool {
  var trial = project
  apply_cuts(edit trial, cuts)
  printing.job_for(job.stock, trial).layout.sheet_count < job.layout.sheet_count
}

// Drops a spare for each of a batch's `extra` pieces. If its part has too few, the nearest that's
// laid out before it gives stand-ins. A later part's spares wouldn't make any room for it.
fn propose_cuts(job: Job, project: Project, extra: [Int], most_stand_ins: Int) -> List<Cut> {
  var cuts = List<Cut>(), left = 0, allowed = most_stand_ins
  for index, batch in reverse job.layout.batches {
    part = project.part(batch.part_id) else continue
    spares = part.spares(project.lineup())
    own = min(extra[index], spares)
    stand_ins = min(min(left, allowed), spares - own)
    left += extra[index] - own - stand_ins
    allowed -= stand_ins
    if own + stand_ins > 0 {
      colors = if part.is_in_colors { Int(project.lineup().colors) } else { 1 }
      dropped = (own + stand_ins).ceil_div(colors) * colors
      cuts.push(Cut { part_id: part.id, listed: batch.count - dropped })
    }
  }

  cuts
}
