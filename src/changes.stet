// How a stored game may change, for `State.rules`. Each function judges what was saved, whichever
// route saved it.
part of game

pub fn Game.is_new(self) -> Bool {
  @year == 1 and @sacks.is_empty() and @river.flaw() is none and @plan == Plan(@river)
}

// Whether the game is still in the same year, with the same river, sacks, floods and workdays.
pub fn Game.stands_as(self, before: Game) -> Bool {
  @year == before.year
    and @seed == before.seed
    and @river == before.river
    and @sacks == before.sacks
    and @plan.workdays == before.plan.workdays
}

// Whether the plans differ only in this village's projects, and in the days that it gives.
pub fn is_move_by(village: Str, before: Plan, after: Plan) -> Bool {
  others_stay = before.projects.all(was => {
    was.village == village or after.projects.any(now => now.is_same_but_for(village, was))
  })

  others_stay and after.projects.all(now => {
    before.projects.any(was => now.is_same_but_for(village, was))
      or (now.village == village and now.days_given.all((helper, _) => helper == village))
  })
}

// Whether each project that's new can be done, and needs the days that its work takes.
pub fn Game.has_fair_projects(self, before: Plan) -> Bool {
  villages = @river.villages()
  @plan.projects.all(now => {
    before.projects.any(was => now.has_terms_of(was)) or villages.any(village => {
      village.name == now.village
        and now.work.obstacle(village) is none
        and now.work.days_needed(village) == now.days_needed
    })
  })
}

// Whether this is a report on that game's plan, river and flood. Running the floods again would
// double a year's cost, so their results are left to the claims on `end_year`.
pub fn PastYear.is_of(self, game: Game) -> Bool {
  built = game.plan.staffed()
  @report.findings.map(finding => finding.project) == built
    and @lapsed == game.plan.short_of_days()
    and @report.flood == weather.flood_of(game.seed, game.year)
    and @report.run.shores.map(shore => shore.village)
      == rebuild.with_all(game.river, built).villages()
}

// Whether the game is a year on from `before`, with the river and sacks that this report leaves.
pub fn Game.follows(self, before: Game, ended: Report) -> Bool {
  @year == before.year + 1
    and not before.is_over()
    and @seed == before.seed
    and @plan == Plan(@river)
    and sacks_follow(before.sacks, @sacks, ended.accounts)
    and river_follows(before.river, @river, ended.run)
}

fn sacks_follow(
  before: Map<Text, Int>,
  after: Map<Text, Int>,
  accounts: Map<Text, Account>,
) -> Bool {
  claim if are_settled(before, after, accounts) { result }

  (before.keys() + after.keys() + accounts.keys()).all(name => {
    gained = accounts.get(name).map(account => account.harvest - account.losses.total()) else 0
    (after.get(name) else 0) == (before.get(name) else 0) + gained
  })
}

fn river_follows(before: River, after: River, run: Run) -> Bool {
  claim if is_a_year_on(before, after, run) { result }

  after.reaches == before.reaches.map(reach => Reach {
    ..reach,
    villages: reach.villages.map(village => {
      shore = run.shore_of(village.name)
      bank_wear = min(shore.village.bank_wear + 1, 5)
      Village { ..shore.village, bank_height: shore.bank_height, bank_wear }
    }),
  })
}
