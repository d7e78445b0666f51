// Checks a project, and tells the designer what's wrong with it and what would put that right.
import ./findings/blockers
import ./findings/box_fit
import ./finishing
import ./fixes { Fix }
import ./parts { Part }
import ./places { Place }
import ./printing { Job }
import ./project { Listing, Project }
import ./sets
import ./spare_cuts
import ./spill
import ./wording { counted }

pub table Severity | label: Str {
  blocker          | "Blocks finishing"
  warning          | "Worth a look"
  saving           | "Could save a sheet"
}

pub data Remedy { label: Text, fix: Fix }

// `part_ids` are the parts that it concerns.
pub data Finding {
  key id: Text,
  severity: Severity,
  place: Place,
  part_ids: List<Int> = [],
  title: Text,
  detail: Text,
  remedies: List<Remedy> = [],
}

// The most serious come first.
pub fn check(project: Project, jobs: [Job]) -> List<Finding> {
  // The button that finishes goes by these, so they have to agree with `finishing.finish`.
  claim result.any(finding => finding.severity == :blocker) == not finishing.is_ready(project)

  // A list that runs out at any supported player count, or is short for the colors, is warned of,
  // with the fix for it.
  claim every part in project.parts {
    if runs_out(part, project) {
      any finding in result { offers_enough(finding, part, project) }
    }
  }

  // Every job that spills gets its note, and there's no other note of that kind.
  claim every job in jobs {
    if spill.is_nearly_empty(job.layout) {
      any note in result { tells_of_spill(note, job) }
    }
  }

  claim every note in result {
    if note.severity == :saving {
      any job in jobs {
        spill.is_nearly_empty(job.layout) and tells_of_spill(note, job)
      }
    }
  }

  var found = finishing.blockers(project).map(blocker => blockers.explain(blocker, project))
  found.append(project.parts.filter_map(part => check_list(part, project)))
  found.append(project.ordered_parts().filter_map(part => box_fit.check_clearance(part, project)))
  if box_fit.check_height(project, jobs) is some(finding) { found.push(finding) }
  found.append(jobs.filter_map(job => check_spill(job, project)))
  found
}

// Compares the designer's parts list with the rules, at every supported player count.
fn check_list(part: Part, project: Project) -> Finding? {
  claim (result is not none) == (runs_out(part, project) or part.need.peak(project.players) == 0)
  claim if runs_out(part, project) {
    result is some(finding) and offers_enough(finding, part, project)
  }

  (players, needed) = (project.players, part.needed(project.lineup()))
  if needed == 0 { return unused(part, project) }
  listed = try part.listed
  if listed >= needed { return none }

  (problem, reason) = if part.is_in_colors {
    (
      "is short for {counted(project.lineup().colors, "color")}",
      "it takes {needed.with_commas()} to have {wording.split(sets.needed(part.need, players))}",
    )
  } else {
    (
      "runs out with {wording.player_counts(part.need.counts_short_of(players, listed))}",
      "the rules need up to {needed.with_commas()}",
    )
  }

  Finding {
    id: "short {part.id}",
    severity: :warning,
    place: :parts,
    part_ids: [part.id],
    title: "{part.title()}: your list {problem}",
    detail: "It has {listed.with_commas()}, but {reason}, so that's what is ordered.",
    remedies: [
      Remedy {
        label: "List {needed.with_commas()}",
        fix: :relist([Listing { part_id: part.id, listed: needed }]),
      },
    ],
  }
}

spec fn runs_out(part: Part, project: Project) -> Bool {
  part.listed is some(listed)
    and if part.is_in_colors {
      listed < sets.needed(part.need, project.players).total(project.lineup().colors)
    } else {
      any count in project.players.fewest..=project.players.most { listed < part.need.at(count) }
    }
}

spec fn offers_enough(finding: Finding, part: Part, project: Project) -> Bool {
  enough = Listing { part_id: part.id, listed: part.needed(project.lineup()) }
  finding.severity == :warning
    and finding.part_ids == [part.id]
    and any remedy in finding.remedies { remedy.fix is :relist(listings) and listings == [enough] }
}

fn unused(part: Part, project: Project) -> Finding {
  (listed, ordered) = (part.listed else 0, part.ordered(project.lineup()))
  Finding {
    id: "unused {part.id}",
    severity: :warning,
    place: :parts,
    part_ids: [part.id],
    title: "{part.title()}: not used with {wording.player_range(project.players)}",
    detail: if ordered == 0 {
      "None will be ordered."
    } else if ordered > listed {
      "Your list still has {listed.with_commas()}, so {ordered.with_commas()} are ordered, to have the same number in every color."
    } else {
      "Your list still has {ordered.with_commas()}, so that's what is ordered."
    },
    remedies: [Remedy { label: "Remove it", fix: :remove(part.id) }],
  }
}

fn check_spill(job: Job, project: Project) -> Finding? {
  claim (result is not none) == spill.is_nearly_empty(job.layout)
  claim if result is some(note) { tells_of_spill(note, job) }

  extra = spill.spilled(job.layout).size
  if extra == 0 { return none }

  (piece, sheet) = (wording.piece_noun(job.stock), wording.sheet_noun(job.stock))
  cuts = spare_cuts.cuts_that_save_a_sheet(job, project)
  rest = "{wording.job_title(job.stock)}: the other {(job.layout.spots.size - extra).with_commas()} would take {counted(job.layout.sheet_count - 1, sheet)}."
  advice = if cuts is none {
    "Trim the rules, or put the empty space to use."
  } else {
    "Your list has spares that no player count needs."
  }

  Finding {
    id: "spill {job.layout.batches[0].part_id}",
    severity: :saving,
    place: :sheets,
    part_ids: job.layout.batches.map(batch => batch.part_id),
    title: "{counted(extra, "extra {piece}")} {if extra == 1 { "costs" } else { "cost" }} a whole {sheet}",
    detail: "{rest} {advice}",
    remedies: if cuts is some(found) { [drop_spares(found, project)] } else { [] },
  }
}

// The extra pieces are all those on the last sheet. The others are all the rest, and they lie on
// just the sheets that the note says, with none of those blank.
spec fn tells_of_spill(note: Finding, job: Job) -> Bool {
  (spots, sheets) = (job.layout.spots, job.layout.sheet_count - 1)
  extra = spots.filter(spot => spot.sheet >= sheets)
  others = spots.filter(spot => spot.sheet < sheets)
  (every number in 0..sheets {
    any spot in others { spot.sheet == number }
  })
    and note.title.starts_with(decimal_with_commas(extra.size) + " extra ")
    and note.detail.starts_with(
      "{wording.job_title(job.stock)}: the other "
        + decimal_with_commas(others.size)
        + " would take "
        + decimal_with_commas(sheets)
        + " "
    )
}

fn drop_spares(cuts: [Listing], project: Project) -> Remedy {
  changes = cuts.map(
    cut => "{cut.listed.with_commas()} {project.part(cut.part_id)?.title() else panic("a cut is for a part")}"
  )
  Remedy { label: "Order {wording.series(changes)}", fix: :relist(cuts) }
}
