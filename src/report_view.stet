// What a year's report, or a preview of it, looks like in a response.
import format { Flat }
import json { Json }
import ./flow { Run }
import ./game { PastYear }
import ./harvest { Losses }
import ./report { Cause, Effect, Finding, Report }
import ./shore { Breach, Day, Shore }
import ./story
import ./views { ProjectView }
import ./works { Work }

pub data ReportView is Json {
  year: Int,
  who_paid: List<Text>,
  strength_by_day: List<Int>,
  water: Water,
  villages: List<VillageYear>,
  built: List<BuiltProject>,
  lapsed: List<ProjectView>,
}

pub fn of(year: Int, past: PastYear) -> ReportView {
  claim result.year == year and result.water == water(past.report.run)
  claim result.villages.size == past.report.run.shores.size
  claim every at, shore in past.report.run.shores {
    result.villages[at] == village_year(past.report, shore)
  }

  claim result.built.size == past.report.findings.size
  claim every at, finding in past.report.findings {
    result.built[at].project.number == finding.project.number
      and result.built[at].project.village == finding.project.village
      and result.built[at].project.work == finding.project.work
      and result.built[at].harmed == finding.harmed
      and result.built[at].spared == finding.spared
  }

  ReportView {
    year,
    who_paid: past.report.findings.map(finding => story.who_paid_in_report(finding)),
    strength_by_day: past.report.flood.strength_by_day.map(strength => Int(strength)),
    water: water(past.report.run),
    villages: past.report.run.shores.map(shore => village_year(past.report, shore)),
    built: past.report.findings.map(finding => built_project(finding)),
    lapsed: past.lapsed.map(project => views.of_project(project)),
  }
}

// The report's fields are written beside `preview`.
pub data PreviewView is Json { preview: Bool, report: Flat<ReportView> }

pub fn of_preview(year: Int, tried: PastYear) -> PreviewView {
  claim result.preview and identical(result.report.value, of(year, tried))

  PreviewView { preview: true, report: Flat(of(year, tried)) }
}

pub data Water { entered: Int, stored: Int, soaked_up: Int, passed_downstream: Int }

fn water(run: Run) -> Water {
  claim result.entered == run.entered and result.passed_downstream == run.passed_downstream
  claim result.stored == run.shores.sum(shore => shore.on_fields + shore.in_wetland)
  claim result.soaked_up == run.shores.sum(shore => shore.soaked)
  claim result.stored + result.soaked_up == run.shores.sum(shore => shore.taken())

  Water {
    entered: run.entered,
    stored: run.shores.sum(shore => shore.stored()),
    soaked_up: run.shores.sum(shore => shore.soaked),
    passed_downstream: run.passed_downstream,
  }
}

pub data CauseView { project: Int, village: Text, work: Work, sacks: Int }

spec fn shows(shown: [CauseView], causes: [Cause]) -> Bool {
  shown.size == causes.size and every at, cause in causes {
    shown[at].project == cause.project.number
      and shown[at].village == cause.project.village
      and shown[at].work == cause.project.work
      and shown[at].sacks == cause.sacks
  }
}

fn cause_views(causes: [Cause]) -> List<CauseView> {
  causes.map(cause => CauseView {
    project: cause.project.number,
    village: cause.project.village,
    work: cause.project.work,
    sacks: cause.sacks,
  })
}

pub data VillageYear {
  name: Text,
  story: Text,
  raised_by: List<CauseView>,
  lowered_by: List<CauseView>,
  harvest: Int,
  lost: Int,
  losses: Losses,
  lost_with_no_new_works: Int,
  deepest: Int,
  breach: Breach?,
  days: List<Day>,
}

fn village_year(report: Report, shore: Shore) -> VillageYear {
  claim result.name == shore.village.name
  claim shows(result.raised_by, report.raised_by(result.name))
  claim shows(result.lowered_by, report.lowered_by(result.name))
  claim result.days == shore.days
    and result.breach == shore.breach
    and result.deepest == shore.deepest
  claim report.accounts.get(result.name) is some(own)
    and result.harvest == own.harvest
    and result.losses == own.losses
    and result.lost == own.losses.total()
    and result.lost_with_no_new_works == own.losses_with_no_works

  account = report.accounts[shore.village.name]
  VillageYear {
    name: shore.village.name,
    story: story.village_in_report(report, shore),
    raised_by: cause_views(report.raised_by(shore.village.name)),
    lowered_by: cause_views(report.lowered_by(shore.village.name)),
    harvest: account.harvest,
    lost: account.losses.total(),
    losses: account.losses,
    lost_with_no_new_works: account.losses_with_no_works,
    deepest: shore.deepest,
    breach: shore.breach,
    days: shore.days,
  }
}

pub data BuiltProject {
  project: ProjectView,
  harvest_given_up: Int,
  spared: List<Effect>,
  harmed: List<Effect>,
}

fn built_project(finding: Finding) -> BuiltProject {
  BuiltProject {
    project: views.of_project(finding.project),
    harvest_given_up: finding.harvest_given_up,
    spared: finding.spared,
    harmed: finding.harmed,
  }
}
