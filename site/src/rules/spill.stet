// Finds the few pieces that spill onto a sheet of their own.
import ./layout { Layout, Spot }
import ./printing { Job }
import ./project { Project }

// The pieces on a job's last sheet, if they leave it nearly empty. That's when they cover at most a
// sixth as much as those on the first sheet, or two thirds if there are only one or two.
pub fn spilled(layout: Layout) -> List<Spot> {
  claim result.is_empty()
    or (layout.sheet_count >= 2
      and result == layout.spots.filter(spot => spot.sheet == layout.sheet_count - 1))
  claim result.is_empty() == not is_nearly_empty(layout)

  if layout.sheet_count < 2 { return [] }
  last = layout.spots_on(layout.sheet_count - 1)
  allowed_sixths = if last.size <= 2 { 4 } else { 1 }
  if 6 * area_of(last) <= allowed_sixths * area_of(layout.spots_on(0)) { last } else { [] }
}

pub spec fn is_nearly_empty(layout: Layout) -> Bool {
  first = layout.spots.filter(spot => spot.sheet == 0)
  last = layout.spots.filter(spot => spot.sheet == layout.sheet_count - 1)
  (full, used) = (covered_by(first), covered_by(last))
  layout.sheet_count >= 2 and (6 * used <= full or (last.size <= 2 and 3 * used <= 2 * full))
}

spec fn covered_by(spots: [Spot]) -> Int {
  spots.sum(spot => spot.outline.width * spot.outline.height)
}

fn area_of(spots: [Spot]) -> Int {
  claim result == covered_by(spots)

  spots.sum(spot => spot.outline.area())
}

// Two extra cards never cost a sheet unnoticed, so long as the first sheet has three or more.
pub proof fn two_extra_cards_are_noted(job: Job, project: Project) {
  require printing.is_job_of(job, project) and job.stock is :cards(_)
  require job.layout.sheet_count >= 2
  require job.layout.spots.filter(spot => spot.sheet == 0).size >= 3
  require job.layout.spots.filter(spot => spot.sheet == job.layout.sheet_count - 1).size <= 2
  claim is_nearly_empty(job.layout)

  if job.stock is :cards(card) {
    spec area = card.width * card.height
    prove every batch in printing.batches_wanted(job.stock, project) {
      batch.outline.width * batch.outline.height == area
    }

    prove every batch in job.layout.batches { batch.outline.width * batch.outline.height == area }
    prove every spot in job.layout.spots { spot.outline.width * spot.outline.height == area }
    spec first = job.layout.spots.filter(spot => spot.sheet == 0)
    spec last = job.layout.spots.filter(spot => spot.sheet == job.layout.sheet_count - 1)
    prove covered_by(first) == first.size * area
    prove covered_by(last) == last.size * area
  }
}
