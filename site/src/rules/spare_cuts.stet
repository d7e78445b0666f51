// Finds the spares that could go, so that a job which spills takes fewer sheets.
import ./printing { Job }
import ./project { Listing, Project }
import ./spill

// Cuts to the spares that save the job a sheet, or none if these wouldn't.
pub fn cuts_that_save_a_sheet(job: Job, project: Project) -> List<Listing>? {
  var extra = List.filled(job.layout.batches.size, 0)
  for spot in spill.spilled(job.layout) { extra[spot.batch] += 1 }

  var too_few = -1, enough = extra.sum()
  var cuts = propose_cuts(job, project, extra, enough)
  if not saves_a_sheet(cuts, job, project) { return deeper_cuts(job, project) }

  // One large spare can make room for many small pieces, so close in on just enough of them.
  while enough - too_few > 1 {
    middle = (too_few + enough) / 2
    fewer = propose_cuts(job, project, extra, middle)
    if fewer == cuts or saves_a_sheet(fewer, job, project) {
      (enough, cuts) = (middle, fewer)
    } else {
      too_few = middle
    }
  }

  // Dropping a piece of every color may make more room than was asked of that part.
  has_colors = project.parts.any(part => part.is_in_colors and job.has_part(part.id))
  if has_colors { give_back(cuts, job, project) } else { cuts }
}

// A wide piece may need the room of several narrow spares. So this drops every spare in the job,
// and then gives back those that still fit, in the order of the layout.
fn deeper_cuts(job: Job, project: Project) -> List<Listing>? {
  with_spares = job.layout.batches
    .filter_map(batch => project.part(batch.part_id))
    .filter(part => part.spares(project.lineup()) > 0)
  cuts =
    with_spares.map(part => Listing { part_id: part.id, listed: part.needed(project.lineup()) })
  if cuts.is_empty() or not saves_a_sheet(cuts, job, project) { return none }
  give_back(cuts, job, project)
}

// Gives each part in turn the longest list that still saves the sheet. A list is rounded up for the
// colors, so the longest has the same number of each.
fn give_back(take cuts: List<Listing>, job: Job, project: Project) -> List<Listing> {
  var needed = List<Listing>()
  for i in 0..cuts.size {
    listed = project.part(cuts[i].part_id)?.listed else panic("only a list adds spares")
    var fits: Int = cuts[i].listed, too_many: Int = listed + 1
    while too_many - fits > 1 {
      middle = (fits + too_many) / 2
      cuts[i].listed = middle
      if saves_a_sheet(cuts, job, project) { fits = middle } else { too_many = middle }
    }

    cuts[i].listed = fits
    if fits < listed { needed.push(cuts[i]) }
  }

  needed
}

fn saves_a_sheet(cuts: [Listing], job: Job, project: Project) -> Bool {
  var trial = project
  trial.relist(cuts)
  printing.job_for(job.stock, trial).layout.sheet_count < job.layout.sheet_count
}

// Drops a spare for each of a batch's `extra` pieces. If its part has too few, the nearest that's
// laid out before it gives stand-ins. A later part's spares wouldn't make any room for it.
fn propose_cuts(job: Job, project: Project, extra: [Int], most_stand_ins: Int) -> List<Listing> {
  var cuts = List<Listing>(), left = 0, allowed = most_stand_ins
  for index, batch in reverse job.layout.batches {
    part = project.part(batch.part_id) else continue
    spares = part.spares(project.lineup())
    own = min(extra[index], spares)
    stand_ins = min(min(left, allowed), spares - own)
    left += extra[index] - own - stand_ins
    allowed -= stand_ins
    if own + stand_ins > 0 {
      colors = if part.is_in_colors { Int(project.lineup().colors) } else { 1 }
      dropped = (own + stand_ins).ceil_div(colors) * colors
      cuts.push(Listing { part_id: part.id, listed: batch.count - dropped })
    }
  }

  cuts
}
