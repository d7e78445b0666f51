// Gathers all that's wrong with a project, and what would put it right. Each kind of finding is
// worked out and worded in findings/.
import ./findings/blockers
import ./findings/box_fit
import ./findings/extra_pieces { tells_of_spill }
import ./findings/parts_list { offers_enough, runs_out }
import ./finishing
import ./fixes { Fix }
import ./places { Place }
import ./printing { Job }
import ./project { Project }
import ./spill

pub table Severity | label: Str {
  blocker          | "Blocks finishing"
  warning          | "Worth a look"
  saving           | "Could save a sheet"
}

pub data Remedy { label: Text, fix: Fix }

// `part_ids` are the parts that it concerns.
pub data Finding {
  key id: Text,
  severity: Severity,
  place: Place,
  part_ids: List<Int> = [],
  title: Text,
  detail: Text,
  remedies: List<Remedy> = [],
}

// The most serious come first.
pub fn check(project: Project, jobs: [Job]) -> List<Finding> {
  // The button that finishes goes by these, so they have to agree with `finishing.finish`.
  claim result.any(finding => finding.severity == :blocker) == not finishing.is_ready(project)

  // A list that runs out at any supported player count, or is short for the colors, is warned of,
  // with the fix for it.
  claim every part in project.parts {
    if runs_out(part, project) {
      any finding in result { offers_enough(finding, part, project) }
    }
  }

  // Every job that spills gets its note, and there's no other note of that kind.
  claim every job in jobs {
    if spill.is_nearly_empty(job.layout) {
      any note in result { tells_of_spill(note, job) }
    }
  }

  claim every note in result {
    if note.severity == :saving {
      any job in jobs {
        spill.is_nearly_empty(job.layout) and tells_of_spill(note, job)
      }
    }
  }

  var found = finishing.blockers(project).map(blocker => blockers.explain(blocker, project))
  found.append(project.parts.filter_map(part => parts_list.check_list(part, project)))
  found.append(project.ordered_parts().filter_map(part => box_fit.check_clearance(part, project)))
  if box_fit.check_height(project, jobs) is some(finding) { found.push(finding) }
  found.append(jobs.filter_map(job => extra_pieces.check_spill(job, project)))
  found
}
