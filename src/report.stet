// Runs a year's flood, and reruns it without each new work to find what that work changed.
import json { Json }
import ./flow { Run }
import ./harvest { Losses }
import ./plan { Project }
import ./rebuild
import ./river { River }
import ./shore { Shore }
import ./weather { Flood }

// What a village lost in the real flood, and in the rerun without one project.
pub data Effect is Json { village: Text, losses_with: Int, losses_without: Int }

// `harmed` is the villages whose losses a project raised, and `spared` those whose losses it
// lowered.
pub data Finding {
  project: Project,
  harmed: List<Effect>,
  spared: List<Effect>,
  harvest_given_up: Int,  // by its own village
}

// One village's year.
pub data Account { harvest: Int, losses: Losses, losses_with_no_works: Int }

pub data Report {
  flood: Flood,
  run: Run,
  findings: List<Finding>,       // one for each project that was built
  accounts: Map<Text, Account>,  // by village
}

// `river` is as it stood before this year's works.
fn run_with(river: River, projects: [Project], flood: Flood) -> Run {
  claim identical(result, flow.run(rebuild.with_all(river, projects), flood))

  flow.run(rebuild.with_all(river, projects), flood)
}

fn run_without(river: River, built: [Project], flood: Flood, project: Project) -> Run {
  // The claims on blame call this function, so this one ties them to what rebuild.stet proves.
  claim identical(result, flow.run(rebuild.without(river, built, project), flood))

  flow.run(rebuild.without(river, built, project), flood)
}

fn losses_in(run: Run, village: Str) -> Int {
  shore = run.shore_of(village)
  harvest.losses(shore.village, shore.deepest).total()
}

fn harvest_in(run: Run, village: Str) -> Int { harvest.expected(run.shore_of(village).village) }

fn account(shore: Shore, untouched: Run) -> Account {
  Account {
    harvest: harvest.expected(shore.village),
    losses: harvest.losses(shore.village, shore.deepest),
    losses_with_no_works: losses_in(untouched, shore.village.name),
  }
}

pub fn make(river: River, built: [Project], flood: Flood) -> Report {
  claim identical(result.run, run_with(river, built, flood))

  // A project is blamed only where the rerun without it does less damage, and thanked only where
  // that does more.
  claim every finding in result.findings {
    every effect in finding.harmed {
      losses_in(run_without(river, built, flood, finding.project), effect.village)
        < losses_in(result.run, effect.village)
    }
  }

  claim every finding in result.findings {
    every effect in finding.spared {
      losses_in(run_without(river, built, flood, finding.project), effect.village)
        > losses_in(result.run, effect.village)
    }
  }

  // No project escapes its rerun.
  claim result.findings.map(finding => finding.project) == built

  // The report accounts for all the water.
  claim result.run.entered
    == result.run.passed_downstream + result.run.shores.sum(shore => shore.taken())

  run = run_with(river, built, flood)
  untouched = run_with(river, [], flood)
  Report {
    flood,
    findings: built.map(project => examine(river, built, flood, run, project)),
    accounts: Map.of(run.shores, shore => (shore.village.name, account(shore, untouched))),
    run,
  }
}

fn examine(river: River, built: [Project], flood: Flood, run: Run, project: Project) -> Finding {
  claim result.project == project
  claim every effect in result.harmed {
    effect.losses_without == losses_in(run_without(river, built, flood, project), effect.village)
      and effect.losses_with == losses_in(run, effect.village)
      and effect.losses_without < effect.losses_with
  }

  claim every effect in result.spared {
    effect.losses_without == losses_in(run_without(river, built, flood, project), effect.village)
      and effect.losses_with == losses_in(run, effect.village)
      and effect.losses_without > effect.losses_with
  }

  // No village that it changed is left out.
  claim every village in river.villages() {
    if losses_in(run_without(river, built, flood, project), village.name)
        != losses_in(run, village.name) {
      any effect in result.harmed + result.spared { effect.village == village.name }
    }
  }

  rerun = run_without(river, built, flood, project)
  effects = river.villages().map(village => Effect {
    village: village.name,
    losses_with: losses_in(run, village.name),
    losses_without: losses_in(rerun, village.name),
  })

  Finding {
    project,
    harmed: effects.filter(effect => effect.losses_without < effect.losses_with),
    spared: effects.filter(effect => effect.losses_without > effect.losses_with),
    harvest_given_up: harvest_in(rerun, project.village) - harvest_in(run, project.village),
  }
}

pub fn Effect.sacks(self) -> Int { (@losses_with - @losses_without).abs() }

// A project, and by how much it changed one village's losses.
pub data Cause { project: Project, sacks: Int }

// The projects that raised this village's losses, with the largest first.
pub fn Report.blamed_by(self, village: Str) -> List<Cause> {
  claim every cause in result {
    any finding in @findings {
      finding.project == cause.project
        and any effect in finding.harmed { effect.village == village }
    }
  }

  causes = @findings.filter_map(finding => cause_among(finding.harmed, finding.project, village))
  causes.sorted_by(cause => -cause.sacks)
}

// The projects that lowered them.
pub fn Report.thanked_by(self, village: Str) -> List<Cause> {
  causes = @findings.filter_map(finding => cause_among(finding.spared, finding.project, village))
  causes.sorted_by(cause => -cause.sacks)
}

fn cause_among(effects: [Effect], project: Project, village: Str) -> Cause? {
  effect = try effects.first_where(each => each.village == village)
  Cause { project, sacks: effect.sacks() }
}
