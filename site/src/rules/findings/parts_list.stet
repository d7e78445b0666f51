// Compares the designer's parts list with the rules, at every supported player count.
import ../findings { Finding, Remedy }
import ../need { Quantity }
import ../parts { Part }
import ../project { Listing, Project }
import ../sets { Split }
import ../wording { counted }

pub fn check_list(part: Part, project: Project) -> Finding? {
  claim (result is not none) == (runs_out(part, project) or part.need.peak(project.players) == 0)
  claim if runs_out(part, project) {
    result is some(finding) and offers_enough(finding, part, project)
  }

  needed = part.needed(project.lineup())
  if needed == 0 { return unused(part, project) }
  listed = try part.listed
  if listed >= needed { return none }

  shortage = if part.needed_split(project.lineup()) is some(split) {
    short_for_colors(split, needed, project)
  } else {
    short_for_players(part, listed, needed, project)
  }

  short_list(part, listed, needed, shortage)
}

pub spec fn runs_out(part: Part, project: Project) -> Bool {
  part.listed is some(listed)
    and if part.is_in_colors {
      listed < sets.needed(part.need, project.players).total(project.lineup().colors)
    } else {
      any count in project.players.fewest..=project.players.most { listed < part.need.at(count) }
    }
}

pub spec fn offers_enough(finding: Finding, part: Part, project: Project) -> Bool {
  enough = Listing { part_id: part.id, listed: part.needed(project.lineup()) }
  finding.severity == :warning
    and finding.part_ids == [part.id]
    and any remedy in finding.remedies { remedy.fix is :relist(listings) and listings == [enough] }
}

fn unused(part: Part, project: Project) -> Finding {
  (listed, ordered) = (part.listed else 0, part.ordered(project.lineup()))
  Finding {
    id: "unused {part.id}",
    severity: :warning,
    place: :parts,
    part_ids: [part.id],
    title: "{part.title()}: not used with {wording.player_range(project.players)}",
    detail: if ordered == 0 {
      "None will be ordered."
    } else if ordered > listed {
      "Your list still has {listed.with_commas()}, so {ordered.with_commas()} are ordered, to have the same number in every color."
    } else {
      "Your list still has {ordered.with_commas()}, so that's what is ordered."
    },
    remedies: [Remedy { label: "Remove it", fix: :remove(part.id) }],
  }
}

// What's wrong with a short list, and why more are ordered.
data Shortage { problem: Text, reason: Text }

fn short_for_players(part: Part, listed: Quantity, needed: Quantity, project: Project) -> Shortage {
  counts = part.need.counts_short_of(project.players, listed)
  Shortage {
    problem: "runs out with {wording.player_counts(counts)}",
    reason: "the rules need up to {needed.with_commas()}",
  }
}

fn short_for_colors(split: Split, needed: Quantity, project: Project) -> Shortage {
  Shortage {
    problem: "is short for {counted(project.lineup().colors, "color")}",
    reason: "it takes {needed.with_commas()} to have {wording.split(split)}",
  }
}

fn short_list(part: Part, listed: Quantity, needed: Quantity, shortage: Shortage) -> Finding {
  Finding {
    id: "short {part.id}",
    severity: :warning,
    place: :parts,
    part_ids: [part.id],
    title: "{part.title()}: your list {shortage.problem}",
    detail: "It has {listed.with_commas()}, but {shortage.reason}, so that's what is ordered.",
    remedies: [
      Remedy {
        label: "List {needed.with_commas()}",
        fix: :relist([Listing { part_id: part.id, listed: needed }]),
      },
    ],
  }
}
