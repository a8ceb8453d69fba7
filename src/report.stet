// Runs a year's flood, and reruns it without each new work to find what that work changed.
part blame

import json { Json }
import ./flow { Run }
import ./harvest { Losses }
import ./plan { Project }
import ./rebuild
import ./river { River, Village }
import ./weather { Flood }

// What a village lost in the real flood, and in the rerun without one project.
pub data Effect is Json { village: Text, losses_with: Int, losses_without: Int }

spec fn mentions(effects: [Effect], village: Str) -> Bool {
  any effect in effects { effect.village == village }
}

// `harmed` is the villages whose losses a project raised, and `spared` those whose losses it
// lowered.
pub data Finding {
  project: Project,
  harmed: List<Effect>,
  spared: List<Effect>,
  harvest_given_up: Int,  // by its own village

  // A report's sentences are made each time that it's read, and mustn't change. This is false in
  // those that were saved before a gain of harvest was told.
  tells_gain: Bool = false,
}

// One village's year.
pub data Account { harvest: Int, losses: Losses, losses_with_no_works: Int }

pub data Report {
  flood: Flood,
  run: Run,
  findings: List<Finding>,       // one for each project that was built
  accounts: Map<Text, Account>,  // by village
}

// `river` is as it stood before this year's works.
fn run_with(river: River, projects: [Project], flood: Flood) -> Run {
  claim identical(result, flow.run(rebuild.with_all(river, projects), flood))

  flow.run(rebuild.with_all(river, projects), flood)
}

fn run_without(river: River, built: [Project], flood: Flood, project: Project) -> Run {
  // The claims on blame call this function, so this one ties them to what rebuild.stet proves.
  claim identical(result, flow.run(rebuild.without(river, built, project), flood))

  flow.run(rebuild.without(river, built, project), flood)
}

fn losses_in(run: Run, village: Str) -> Int {
  shore = run.shore_of(village)
  harvest.losses(shore.village, shore.deepest).total()
}

fn harvest_in(run: Run, village: Str) -> Int { harvest.expected(run.shore_of(village).village) }

fn account_of(village: Str, run: Run, untouched: Run) -> Account {
  claim result.harvest == harvest_in(run, village)
  claim result.losses.total() == losses_in(run, village)
  claim result.losses_with_no_works == losses_in(untouched, village)
  claim 0 <= result.losses.crops <= result.harvest

  shore = run.shore_of(village)
  Account {
    harvest: harvest.expected(shore.village),
    losses: harvest.losses(shore.village, shore.deepest),
    losses_with_no_works: losses_in(untouched, village),
  }
}

pub fn make(river: River, built: [Project], flood: Flood) -> Report {
  claim result.flood == flood and identical(result.run, run_with(river, built, flood))

  // A project is blamed only where the rerun without it does less damage, and thanked only where
  // that does more. The amounts are those of the two runs.
  claim every finding in result.findings {
    every effect in finding.harmed {
      effect.losses_without
          == losses_in(run_without(river, built, flood, finding.project), effect.village)
        and effect.losses_with == losses_in(result.run, effect.village)
        and effect.losses_without < effect.losses_with
    }
  }

  claim every finding in result.findings {
    every effect in finding.spared {
      effect.losses_without
          == losses_in(run_without(river, built, flood, finding.project), effect.village)
        and effect.losses_with == losses_in(result.run, effect.village)
        and effect.losses_without > effect.losses_with
    }
  }

  // No village that a project changed is left out.
  claim every finding in result.findings {
    every village in river.villages() {
      if losses_in(run_without(river, built, flood, finding.project), village.name)
          != losses_in(result.run, village.name) {
        mentions(finding.harmed, village.name) or mentions(finding.spared, village.name)
      }
    }
  }

  // Each village's account has its harvest, and its losses with all of the works and with none.
  claim every shore in result.run.shores { result.accounts.has(shore.village.name) }
  claim every name, account in result.accounts {
    account.harvest == harvest_in(result.run, name)
      and account.losses.total() == losses_in(result.run, name)
      and account.losses_with_no_works == losses_in(run_with(river, [], flood), name)
  }

  // A flood never takes more of a crop than was harvested. This can't be a claim on Account, since
  // some saved reports break it, and they have to stay readable.
  claim every _, account in result.accounts { 0 <= account.losses.crops <= account.harvest }

  // No project escapes its rerun.
  claim identical(result.findings.map(finding => finding.project), built)

  // The report accounts for all the water.
  claim result.run.entered == flow.water_entering(river, flood)
  claim result.run.entered
    == result.run.passed_downstream + result.run.shores.sum(shore => shore.taken())

  run = run_with(river, built, flood)
  untouched = run_with(river, [], flood)
  Report {
    flood,
    findings: built.map(project => examine(river, built, flood, run, project)),
    accounts: Map.of(
      run.shores,
      shore => (shore.village.name, account_of(shore.village.name, run, untouched)),
    ),
    run,
  }
}

fn examine(river: River, built: [Project], flood: Flood, run: Run, project: Project) -> Finding {
  claim identical(result.project, project)
  claim every effect in result.harmed {
    effect.losses_without == losses_in(run_without(river, built, flood, project), effect.village)
      and effect.losses_with == losses_in(run, effect.village)
      and effect.losses_without < effect.losses_with
  }

  claim every effect in result.spared {
    effect.losses_without == losses_in(run_without(river, built, flood, project), effect.village)
      and effect.losses_with == losses_in(run, effect.village)
      and effect.losses_without > effect.losses_with
  }

  // No village that it changed is left out.
  claim every village in river.villages() {
    if losses_in(run_without(river, built, flood, project), village.name)
        != losses_in(run, village.name) {
      mentions(result.harmed, village.name) or mentions(result.spared, village.name)
    }
  }

  rerun = run_without(river, built, flood, project)
  effects = river.villages().map(village => Effect {
    village: village.name,
    losses_with: losses_in(run, village.name),
    losses_without: losses_in(rerun, village.name),
  })

  Finding {
    project,
    harmed: effects.filter(effect => effect.losses_without < effect.losses_with),
    spared: effects.filter(effect => effect.losses_without > effect.losses_with),
    harvest_given_up: harvest_in(rerun, project.village) - harvest_in(run, project.village),
    tells_gain: true,
  }
}

pub fn Effect.sacks(self) -> Int { (@losses_with - @losses_without).abs() }

// A project, and by how much it changed one village's losses.
pub data Cause { project: Project, sacks: Int }

// Whether one of these effects is on this village, and is of this many sacks.
spec fn amounts_to(effects: [Effect], village: Str, sacks: Int) -> Bool {
  any effect in effects {
    effect.village == village and sacks == (effect.losses_with - effect.losses_without).abs()
  }
}

// The projects that raised this village's losses, with the largest first.
pub fn Report.raised_by(self, village: Str) -> List<Cause> {
  claim every cause in result {
    any finding in @findings {
      identical(finding.project, cause.project) and amounts_to(finding.harmed, village, cause.sacks)
    }
  }

  // None is left out, or named twice.
  claim every finding in @findings {
    if mentions(finding.harmed, village) {
      any cause in result { identical(cause.project, finding.project) }
    }
  }

  claim result.size == @findings.count(finding => mentions(finding.harmed, village))

  causes = @findings.filter_map(finding => cause_among(finding.harmed, finding.project, village))
  causes.sorted_by(cause => -cause.sacks)
}

// The projects that lowered them.
pub fn Report.lowered_by(self, village: Str) -> List<Cause> {
  claim every cause in result {
    any finding in @findings {
      identical(finding.project, cause.project) and amounts_to(finding.spared, village, cause.sacks)
    }
  }

  claim every finding in @findings {
    if mentions(finding.spared, village) {
      any cause in result { identical(cause.project, finding.project) }
    }
  }

  claim result.size == @findings.count(finding => mentions(finding.spared, village))

  causes = @findings.filter_map(finding => cause_among(finding.spared, finding.project, village))
  causes.sorted_by(cause => -cause.sacks)
}

fn cause_among(effects: [Effect], project: Project, village: Str) -> Cause? {
  claim (result is not none) == mentions(effects, village)
  claim if result is some(cause) {
    identical(cause.project, project) and amounts_to(effects, village, cause.sacks)
  }

  effect = try effects.first_where(each => each.village == village)
  Cause { project, sacks: effect.sacks() }
}
