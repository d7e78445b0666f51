// Notes the few extra pieces that cost a whole sheet, and offers to drop spares to save it.
import ../findings { Finding, Remedy }
import ../printing { Job }
import ../project { Listing, Project }
import ../spare_cuts
import ../spill
import ../wording { counted }

pub fn check_spill(job: Job, project: Project) -> Finding? {
  claim (result is not none) == spill.is_nearly_empty(job.layout)
  claim if result is some(note) { tells_of_spill(note, job) }

  extra = spill.spilled(job.layout).size
  if extra == 0 { return none }

  (piece, sheet) = (wording.piece_noun(job.stock), wording.sheet_noun(job.stock))
  cuts = spare_cuts.cuts_that_save_a_sheet(job, project)
  rest = "{wording.job_title(job.stock)}: the other {(job.layout.spots.size - extra).with_commas()} would take {counted(job.layout.sheet_count - 1, sheet)}."
  advice = if cuts is none {
    "Trim the rules, or put the empty space to use."
  } else {
    "Your list has spares that no player count needs."
  }

  Finding {
    id: "spill {job.layout.batches[0].part_id}",
    severity: :saving,
    place: :sheets,
    part_ids: job.layout.batches.map(batch => batch.part_id),
    title: "{counted(extra, "extra {piece}")} {if extra == 1 { "costs" } else { "cost" }} a whole {sheet}",
    detail: "{rest} {advice}",
    remedies: if cuts is some(found) { [drop_spares(found, project)] } else { [] },
  }
}

// The extra pieces are all those on the last sheet. The others are all the rest, and they lie on
// just the sheets that the note says, with none of those blank.
pub spec fn tells_of_spill(note: Finding, job: Job) -> Bool {
  (spots, sheets) = (job.layout.spots, job.layout.sheet_count - 1)
  extra = spots.filter(spot => spot.sheet >= sheets)
  others = spots.filter(spot => spot.sheet < sheets)
  (every number in 0..sheets {
    any spot in others { spot.sheet == number }
  })
    and note.title.starts_with(decimal_with_commas(extra.size) + " extra ")
    and note.detail.starts_with(
      "{wording.job_title(job.stock)}: the other "
        + decimal_with_commas(others.size)
        + " would take "
        + decimal_with_commas(sheets)
        + " "
    )
}

fn drop_spares(cuts: [Listing], project: Project) -> Remedy {
  changes = cuts.map(
    cut => "{cut.listed.with_commas()} {project.part(cut.part_id)?.title() else panic("a cut is for a part")}"
  )
  Remedy { label: "Order {wording.series(changes)}", fix: :relist(cuts) }
}
