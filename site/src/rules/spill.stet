// Finds the few pieces that spill onto a sheet of their own, and the spares that could go instead.
import ./layout { Layout, Spot }
import ./need { Quantity }
import ./printing { Job }
import ./project { Project }

// The pieces on a job's last sheet, if they leave it nearly empty. That's when they cover at most a
// sixth as much as those on the first sheet, or two thirds if there are only one or two.
pub fn spilled(layout: Layout) -> List<Spot> {
  if layout.sheet_count < 2 { return [] }
  last = layout.spots_on(layout.sheet_count - 1)
  allowed_sixths = if last.size <= 2 { 4 } else { 1 }
  if 6 * area_of(last) <= allowed_sixths * area_of(layout.spots_on(0)) { last } else { [] }
}

fn area_of(spots: [Spot]) -> Int { spots.sum(spot => spot.outline.area()) }

// A smaller number for one line of the parts list.
pub data Cut { part_id: Int, listed: Quantity }

pub fn apply_cuts(edit project: Project, cuts: [Cut]) {
  for cut in cuts {
    project.change_part(cut.part_id, part => part.listed = cut.listed)
  }
}

// Cuts to the spares that save the job a sheet, or none if these wouldn't.
pub fn cuts_that_save_a_sheet(job: Job, project: Project) -> List<Cut>? {
  var extra = List.filled(job.layout.batches.size, 0)
  for spot in spilled(job.layout) { extra[spot.batch] += 1 }

  var too_few = -1, enough = extra.sum()
  var cuts = propose_cuts(job, project, extra, enough)
  if not saves_a_sheet(cuts, job, project) { return none }

  // One large spare can make room for many small pieces, so close in on just enough of them.
  while enough - too_few > 1 {
    middle = (too_few + enough) / 2
    fewer = propose_cuts(job, project, extra, middle)
    if fewer == cuts or saves_a_sheet(fewer, job, project) {
      (enough, cuts) = (middle, fewer)
    } else {
      too_few = middle
    }
  }

  cuts
}

fn saves_a_sheet(cuts: [Cut], job: Job, project: Project) -> Bool {
  var trial = project
  apply_cuts(edit trial, cuts)
  printing.job_for(job.stock, trial).layout.sheet_count < job.layout.sheet_count
}

// Drops a spare for each of a batch's `extra` pieces. If its part has too few, the nearest that's
// laid out before it gives stand-ins. A later part's spares wouldn't make any room for it.
fn propose_cuts(job: Job, project: Project, extra: [Int], most_stand_ins: Int) -> List<Cut> {
  var cuts = List<Cut>(), left = 0, allowed = most_stand_ins
  for index, batch in reverse job.layout.batches {
    part = project.part(batch.part_id) else continue
    spares = part.spares(project.players)
    own = min(extra[index], spares)
    stand_ins = min(min(left, allowed), spares - own)
    left += extra[index] - own - stand_ins
    allowed -= stand_ins
    if own + stand_ins > 0 {
      cuts.push(Cut { part_id: part.id, listed: batch.count - own - stand_ins })
    }
  }

  cuts
}
