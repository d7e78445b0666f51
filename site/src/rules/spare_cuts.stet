// Finds the spares that could go, so that a job which spills takes fewer sheets. A cut is a Listing
// for fewer pieces than are ordered, and each proposal is judged by laying the job out again.
//
// 1. Cut the spares that spill, and just enough others to make room for the pieces that are needed.
// 2. If that doesn't save a sheet, cut every spare in the job.
// 3. If either may have cut too deep, give back the spares that still fit.
import ./parts { Part }
import ./printing { Job }
import ./project { Listing, Project }
import ./sets { Lineup }
import ./spill

// It's none if the job wouldn't take fewer sheets even with no spares.
pub fn cuts_that_save_a_sheet(job: Job, project: Project) -> List<Listing>? {
  if cut_nearest_spares(job, project) is some(cuts) {
    // Dropping a piece of every color may make more room than was asked of that part.
    has_colors = project.parts.any(part => part.is_in_colors and job.has_part(part.id))
    return if has_colors { give_back(cuts, job, project) } else { cuts }
  }

  give_back(try cut_every_spare(job, project), job, project)
}

// The first stage. A piece that spills and is needed gets a stand-in, which is a spare of another
// part that goes in its place. It's none if a stand-in for each doesn't save a sheet.
fn cut_nearest_spares(job: Job, project: Project) -> List<Listing>? {
  var extra = List.filled(job.layout.batches.size, 0)
  for spot in spill.spilled(job.layout) { extra[spot.batch] += 1 }

  var too_few = -1, enough = extra.sum()
  var cuts = propose_cuts(job, project, extra, enough)
  if not saves_a_sheet(cuts, job, project) { return none }

  // One large spare can make room for many small pieces, so close in on just enough stand-ins.
  while enough - too_few > 1 {
    middle = (too_few + enough) / 2
    fewer = propose_cuts(job, project, extra, middle)
    if fewer == cuts or saves_a_sheet(fewer, job, project) {
      (enough, cuts) = (middle, fewer)
    } else {
      too_few = middle
    }
  }

  cuts
}

// Drops a spare for each of a batch's `extra` pieces. If its part has too few, the nearest that's
// laid out before it gives stand-ins. A later part's spares wouldn't make any room for it.
fn propose_cuts(job: Job, project: Project, extra: [Int], most_stand_ins: Int) -> List<Listing> {
  var cuts = List<Listing>(), without_room = 0, allowed = most_stand_ins
  for index, batch in reverse job.layout.batches {
    part = project.part(batch.part_id) else continue
    spares = part.spares(project.lineup())
    own = min(extra[index], spares)
    stand_ins = min(min(without_room, allowed), spares - own)
    without_room += extra[index] - own - stand_ins
    allowed -= stand_ins
    if own + stand_ins > 0 {
      dropped = round_up_for_colors(own + stand_ins, part, project.lineup())
      cuts.push(Listing { part_id: part.id, listed: batch.count - dropped })
    }
  }

  cuts
}

// A part in colors can only drop the same number from each.
fn round_up_for_colors(count: Int, part: Part, lineup: Lineup) -> Int {
  if part.is_in_colors { count.ceil_div(lineup.colors) * lineup.colors } else { count }
}

// The second stage, since a wide piece may need the room of several narrow spares. The cuts are in
// the order of the layout, so the tallest part is the first to get any back.
fn cut_every_spare(job: Job, project: Project) -> List<Listing>? {
  cuts = job.layout.batches
    .filter_map(batch => project.part(batch.part_id))
    .filter(part => part.spares(project.lineup()) > 0)
    .map(part => Listing { part_id: part.id, listed: part.needed(project.lineup()) })
  if cuts.is_empty() or not saves_a_sheet(cuts, job, project) { none } else { cuts }
}

// The third stage gives each part in turn the longest list that still saves the sheet, and leaves
// out any that gets its whole list back. A list is rounded up for the colors, so the longest has
// the same number of each.
fn give_back(take cuts: List<Listing>, job: Job, project: Project) -> List<Listing> {
  var still_cut = List<Listing>()
  for i in 0..cuts.size {
    listed = project.part(cuts[i].part_id)?.listed else panic("only a list adds spares")
    var fits: Int = cuts[i].listed, too_many: Int = listed + 1
    while too_many - fits > 1 {
      middle = (fits + too_many) / 2
      cuts[i].listed = middle
      if saves_a_sheet(cuts, job, project) { fits = middle } else { too_many = middle }
    }

    cuts[i].listed = fits
    if fits < listed { still_cut.push(cuts[i]) }
  }

  still_cut
}

fn saves_a_sheet(cuts: [Listing], job: Job, project: Project) -> Bool {
  var trial = project
  trial.relist(cuts)
  printing.job_for(job.stock, trial).layout.sheet_count < job.layout.sheet_count
}
