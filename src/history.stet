// What a reckoning needs to know of a game's past. The largest game's reports take tens of
// megabytes, so each is cut down to this as it's read.
//
// Each list that has an item for every village is in the reports' order.
import ./harvest
import ./plan { Project }
import ./report { Report }
import ./river { River }
import ./shore { Shore }
import ./weather { Flood }
import ./works { Work }

// How a village fared in one year, in sacks.
pub data Outcome { harvest: Int, lost: Int } where lost >= 0

// This counts by today's rules, so a saved report's own account may differ.
pub fn outcome_of(shore: Shore) -> Outcome {
  Outcome {
    harvest: harvest.expected(shore.village),
    lost: harvest.losses(shore.village, shore.deepest).total(),
  }
}

// What really happened at one village in a year. `days_from` is what each village gave to the works
// that were built here.
pub data Entry { built: List<Work>, days_from: List<Int>, outcome: Outcome }

pub data Year { flood: Flood, villages: List<Entry> }

pub fn year_of(report: Report) -> Year {
  claim result.flood == report.flood and result.villages.size == report.run.shores.size
  claim every at, shore in report.run.shores { result.villages[at].outcome == outcome_of(shore) }

  // Each village has the works that were built there, and no others.
  claim every at, shore in report.run.shores {
    every work: Work {
      result.villages[at].built.has(work) == any finding in report.findings {
        finding.project.village == shore.village.name and finding.project.work == work
      }
    }
  }

  shores = report.run.shores
  villages = shores.map(shore => {
    built = built_at(report, shore.village.name)
    Entry {
      built: built.map(project => project.work),
      days_from: shores.map(helper => built.sum(project => project.days_from(helper.village.name))),
      outcome: outcome_of(shore),
    }
  })

  Year { flood: report.flood, villages }
}

fn built_at(report: Report, village: Str) -> List<Project> {
  report.findings
    .filter(finding => finding.project.village == village)
    .map(finding => finding.project)
}

// A game doesn't keep the river that it started on, so this undoes the first year's lasting works.
// A repair can't be undone, but every replay has it anyway. `course` is the game's river in any
// year, since only its villages change.
pub fn first_river(course: River, first: Report) -> River {
  var river = copy course
  for edit reach in river.reaches {
    for edit village in reach.villages {
      village = first.run.shore_of(village.name).village
      for project in built_at(first, village.name) { project.work.undo(edit village) }
    }
  }

  river
}

// `years` starts with year 1.
pub data History { river: River, years: List<Year> }
