// Finds the few pieces that spill onto a sheet of their own, and the spares that could go instead.
import ./layout { Layout, Spot }
import ./need { Quantity }
import ./printing { Job }
import ./project { Project }

// The pieces on a job's last sheet, if they leave it nearly empty. That's when they cover at most a
// sixth as much as those on the first sheet, or two thirds if there are only one or two.
pub fn spilled(layout: Layout) -> List<Spot> {
  if layout.sheet_count < 2 { return [] }
  last = layout.spots_on(layout.sheet_count - 1)
  allowed_sixths = if last.size <= 2 { 4 } else { 1 }
  if 6 * area_of(last) <= allowed_sixths * area_of(layout.spots_on(0)) { last } else { [] }
}

fn area_of(spots: [Spot]) -> Int { spots.sum(spot => spot.outline.area()) }

// A smaller number for one line of the parts list.
pub data Cut { part_id: Int, listed: Quantity }

pub fn apply_cuts(edit project: Project, cuts: [Cut]) {
  for cut in cuts {
    project.change_part(cut.part_id, part => part.listed = cut.listed)
  }
}

// Cuts to the spares that save the job a sheet, or none if these wouldn't.
pub fn cuts_that_save_a_sheet(job: Job, project: Project) -> List<Cut>? {
  cuts = propose_cuts(job, project)
  var trial = project
  apply_cuts(edit trial, cuts)
  if printing.job_for(job.stock, trial).layout.sheet_count < job.layout.sheet_count {
    cuts
  } else {
    none
  }
}

// Drops a spare for each spilled piece, from its own part or else from the nearest that's laid out
// before it. A later part only gets the room that's left over, so cutting that wouldn't help.
fn propose_cuts(job: Job, project: Project) -> List<Cut> {
  var extra = List.filled(job.layout.batches.size, 0)
  for spot in spilled(job.layout) { extra[spot.batch] += 1 }

  var cuts = List<Cut>(), left = 0
  for index, batch in reverse job.layout.batches {
    left += extra[index]
    part = project.part(batch.part_id) else continue
    dropped = min(left, part.spares(project.players))
    if dropped > 0 {
      cuts.push(Cut { part_id: part.id, listed: batch.count - dropped })
      left -= dropped
    }
  }

  cuts
}
