// One game, from its first year to its last.
part changes

import error
import server/store
import ./flow { Run }
import ./plan { Plan, Project }
import ./rebuild
import ./report { Account, Report }
import ./river { Count, Reach, River, Village }
import ./weather { Flood, Seed }
import ./works { Work }

pub const last_year = 50

pub type Title = Text where 1 <= it.char_count() <= 100

// Whether it's safe to show this title on a player's terminal.
pub fn is_printable(title: Str) -> Bool { not title.char_list().any(c => c.is_unsafe_to_print()) }

pub type Game {
  pub title: Title,
  seed: Seed,  // It foretells every flood, so other modules can't read it.
  pub year: Int = 1,
  pub river: River,  // as it stands before this year's works
  pub plan: Plan,
  pub sacks: Map<Text, Int> = Map(),  // each village's harvests so far, less its losses
}

pub Game is store.Row

// A claim in main.stet lets only `Viewer.seed_of` call this.
pub fn Game.reveal_seed(self) -> Seed { @seed }

// For proofs and tests that compare two games.
pub fn Game.with_seed(self, seed: Seed) -> Game { Game { ..self, seed } }

pub fn Game.new(title: Title, seed: Seed, river: River) -> Game {
  claim result.title == title and result.seed == seed and result.river == river
  claim if river.flaw() is none { result.is_new() }
  claim is_printable(result.title) == is_printable(title)

  Game { title, seed, river, plan: Plan(river) }
}

pub fn Game.is_over(self) -> Bool { @year > last_year }

// Adds a project, and returns its number. If `days` is none, its village gives all that it can.
// Here and in `offer`, `name` has to be a village's, as `names.known` returns it.
pub fn Game.propose(edit self, name: Str, work: Work, days: Count?) -> Int {
  claim if succeeds { is_move_by(name, old @plan, @plan) }
  claim if succeeds { @stands_as(old self) and @has_fair_projects(old @plan) }

  villages = @river.villages()
  village = villages.first_where(each => each.name == name) else panic("the name is known")
  own_days = days else min(@plan.free_days(name), work.days_needed(village))
  var plan = copy @plan
  number = plan.propose(village, work)
  plan.offer(number, name, own_days)
  @plan = plan
  number
}

// Sets how many days a village gives to a project.
pub fn Game.offer(edit self, number: Int, name: Str, days: Count) {
  claim if succeeds { is_move_by(name, old @plan, @plan) }
  claim if succeeds { @stands_as(old self) and @has_fair_projects(old @plan) }

  @plan.offer(number, name, days)
}

pub fn Game.cancel(edit self, number: Int) {
  claim if succeeds {
    is_move_by((old @plan).project(number).village, old @plan, @plan)
  }

  claim if succeeds { @stands_as(old self) and @has_fair_projects(old @plan) }

  @plan.cancel(number)
}

// `lapsed` is the projects that were still short of days when the flood came.
pub data PastYear { report: Report, lapsed: List<Project> }

// How the year would end if this flood came now.
pub fn Game.preview(self, flood: Flood) -> PastYear {
  claim identical(result.report, report.make(@river, @plan.staffed(), flood))
  claim identical(result.lapsed, @plan.short_of_days())

  PastYear { report: report.make(@river, @plan.staffed(), flood), lapsed: @plan.short_of_days() }
}

// Builds what has been staffed, sends the year's flood, and starts the next year.
pub fn Game.end_year(edit self) -> PastYear {
  require not @is_over()
  claim @year == old @year + 1 and @title == old @title and @seed == old @seed

  // The report is of this game's river, staffed projects and flood.
  claim identical(
    result.report,
    report.make(old @river, (old @plan).staffed(), weather.flood_of(@seed, old @year)),
  )

  // It's just what a preview of that flood would have shown.
  claim identical(result, (old self).preview(weather.flood_of(@seed, old @year)))

  // Nothing is built until its days are all given.
  claim every finding in result.report.findings {
    finding.project.days_given.values().sum() == finding.project.days_needed
  }

  // Every project is built or lapses, and only one that was short of days lapses.
  claim every project in (old @plan).projects {
    result.lapsed.has(project)
      or any finding in result.report.findings { finding.project == project }
  }

  claim every project in result.lapsed {
    (old @plan).projects.has(project) and project.days_given.values().sum() < project.days_needed
  }

  // Next year's sacks and river follow from the report, and its plan is new.
  claim are_settled(old @sacks, @sacks, result.report.accounts)
  claim is_a_year_on(old @river, @river, result.report.run)
  claim @plan.projects.is_empty() and identical(@plan, Plan(@river))

  // So the store accepts it.
  claim if result.is_of(old self) returns is_ours { is_ours }
  claim if @follows(old self, result.report) returns does_follow { does_follow }

  past = @preview(weather.flood_of(@seed, @year))
  settle(edit @sacks, past.report.accounts)
  for edit reach in @river.reaches { pass_year(edit reach, past.report.run) }
  @plan = Plan(@river)
  @year += 1
  past
}

// Whether each village has gained its harvest less its losses, and no other count has changed.
spec fn are_settled(
  before: Map<Text, Int>,
  after: Map<Text, Int>,
  accounts: Map<Text, Account>,
) -> Bool {
  every name: Text {
    (after.get(name) else 0) == (before.get(name) else 0) + gain(accounts, name)
  }
}

spec fn gain(accounts: Map<Text, Account>, name: Str) -> Int {
  account = accounts.get(name) else return 0
  account.harvest - account.losses.crops - account.losses.homes - account.losses.granary
}

fn settle(edit sacks: Map<Text, Int>, accounts: Map<Text, Account>) {
  claim are_settled(old sacks, sacks, accounts)

  for name, account in accounts {
    sacks.get_or_insert(name, 0) += account.harvest - account.losses.total()
  }
}

spec fn is_a_year_on(before: River, after: River, run: Run) -> Bool {
  after.has_course_of(before) and every at, reach in before.reaches {
    are_a_year_on(reach.villages, after.reaches[at].villages, run)
  }
}

// Whether each village is as it was in this run, with what the flood left of its bank, and a year's
// more wear.
spec fn are_a_year_on(before: [Village], after: [Village], run: Run) -> Bool {
  after.size == before.size and every at, village in before {
    run.shores.first_where(each => each.village.name == village.name) is some(shore)
      and after[at].bank_height == shore.bank_height
      and after[at].bank_wear == min(shore.village.bank_wear + 1, 5)
      and after[at] == Village {
        ..shore.village,
        bank_height: after[at].bank_height,
        bank_wear: after[at].bank_wear,
      }
  }
}

fn pass_year(edit reach: Reach, run: Run) {
  claim reach.width == old reach.width and reach.inflow == old reach.inflow
  claim are_a_year_on(old reach.villages, reach.villages, run)

  for edit village in reach.villages {
    shore = run.shore_of(village.name)
    village = works.a_year_later(shore.village, shore.bank_height)
  }
}

pub fn Game.check_open(self, year: Int) {
  claim succeeds == (year == @year and not @is_over())

  if @is_over() { fail error.conflict("The game is over.", code: "game_over") }
  if year != @year {
    fail error.conflict("It's year {@year}.", code: "wrong_year")
  }
}
