// How a stored game may change, for `State.rules`. These don't call the code that makes the
// changes, or a slip there would be in the rule too.
part of game

pub fn Game.is_new(self) -> Bool {
  @year == 1 and @sacks.is_empty() and @river.flaw() is none and @plan == Plan(@river)
}

// Whether the game is still in the same year, with the same river, sacks, floods and workdays.
pub fn Game.stands_as(self, before: Game) -> Bool {
  @year == before.year
    and @seed == before.seed
    and @river == before.river
    and @sacks == before.sacks
    and @plan.workdays == before.plan.workdays
}

// Whether the plans differ only in this village's projects, and in the days that it gives.
pub fn is_move_by(village: Str, before: Plan, after: Plan) -> Bool {
  others_stay = before.projects.all(was => {
    was.village == village or after.projects.any(now => is_same_but_for(village, was, now))
  })

  others_stay and after.projects.all(now => {
    before.projects.any(was => is_same_but_for(village, was, now))
      or (now.village == village and now.days_given.all((helper, _) => helper == village))
  })
}

fn is_same_but_for(village: Str, was: Project, now: Project) -> Bool {
  has_same_terms(was, now)
    and was.days_given.all((helper, days) => helper == village or now.days_from(helper) == days)
    and now.days_given.all((helper, days) => helper == village or was.days_from(helper) == days)
}

fn has_same_terms(was: Project, now: Project) -> Bool {
  was.number == now.number
    and was.village == now.village
    and was.work == now.work
    and was.days_needed == now.days_needed
}

// Whether each project that's new can be done, and needs the days that its work takes.
pub fn Game.has_fair_projects(self, before: Plan) -> Bool {
  villages = @river.villages()
  @plan.projects.all(now => {
    before.projects.any(was => has_same_terms(was, now)) or villages.any(village => {
      village.name == now.village
        and now.work.obstacle(village) is none
        and now.work.days_needed(village) == now.days_needed
    })
  })
}
