// Joins the claims in report.stet, so that they reach from the river to what a village is told.
part of report

// Each project that a village hears of was built, and changed its losses in that direction by just
// that many sacks.
pub proof fn a_village_hears_only_the_truth(
  river: River,
  built: [Project],
  flood: Flood,
  name: Str,
) {
  require make(river, built, flood) returns _

  spec report = make(river, built, flood)

  claim if report.raised_by(name) returns causes {
    every cause in causes {
      built.has(cause.project)
        and cause.sacks > 0
        and losses_in(run_without(river, built, flood, cause.project), name) + cause.sacks
          == losses_in(report.run, name)
    }
  }

  claim if report.lowered_by(name) returns causes {
    every cause in causes {
      built.has(cause.project)
        and cause.sacks > 0
        and losses_in(run_without(river, built, flood, cause.project), name) - cause.sacks
          == losses_in(report.run, name)
    }
  }
}

// And it hears of every project that changed them.
pub proof fn a_village_hears_the_whole_truth(
  river: River,
  built: [Project],
  flood: Flood,
  village: Village,
  at: Size,
) {
  require make(river, built, flood) returns _

  spec report = make(river, built, flood)

  require river.villages().has(village) and at < built.size

  spec without = losses_in(run_without(river, built, flood, built[at]), village.name)
  claim if without < losses_in(report.run, village.name)
      and report.raised_by(village.name) returns causes {
    any cause in causes { identical(cause.project, built[at]) }
  }

  claim if without > losses_in(report.run, village.name)
      and report.lowered_by(village.name) returns causes {
    any cause in causes { identical(cause.project, built[at]) }
  }

  prove identical(report.findings[at].project, built[at])
}

// Nobody is blamed for the losses of a village that stayed dry.
pub proof fn no_blame_without_a_loss(river: River, built: [Project], flood: Flood, name: Str) {
  require make(river, built, flood) returns _

  spec report = make(river, built, flood)

  claim if report.run.shores.first_where(each => each.village.name == name) is some(shore)
      and shore.deepest == 0
      and report.raised_by(name) returns causes {
    causes.is_empty()
  }

  a_village_hears_only_the_truth(river, built, flood, name)
}
