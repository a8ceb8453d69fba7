// One game, from its first year to its last.
import error
import ./plan { Plan, Project, Refusal }
import ./report { Report }
import ./river { Count, River }
import ./weather { Seed }
import ./works { Work }

pub const last_year = 50

pub type Title = Text where 1 <= it.char_count() <= 100

pub data Game {
  title: Title,
  seed: Seed,
  year: Int = 1,
  river: River,  // as it stands before this year's works
  plan: Plan,
  sacks: Map<Text, Int> = Map(),  // each village's harvests so far, less its losses
}

pub fn Game.new(title: Title, seed: Seed, river: River) -> Game {
  Game { title, seed, river, plan: Plan(river) }
}

pub fn Game.is_over(self) -> Bool { @year > last_year }

// Adds a project, and returns its number. If `days` is none, its village gives all that it can.
pub fn Game.propose(edit self, name: Str, work: Work, days: Count?) -> Int {
  villages = @river.villages()
  village = villages.first_where(each => each.name == name) else fail Refusal.no_such_village
  own_days = days else min(@plan.free_days(name), work.days_needed(village))
  var plan = copy @plan
  number = plan.propose(village, work)
  plan.offer(number, name, own_days)
  @plan = plan
  number
}

// `lapsed` is the projects that were still short of days when the flood came.
pub data PastYear { report: Report, lapsed: List<Project> }

// Builds what has been staffed, sends the year's flood, and starts the next year.
pub fn Game.end_year(edit self) -> PastYear {
  require not @is_over()
  claim @year == old @year + 1

  // Nothing is built until its days are all given.
  claim every finding in result.report.findings {
    finding.project.days_given.values().sum() == finding.project.days_needed
  }

  outcome = report.make(@river, @plan.staffed(), weather.flood_of(@seed, @year))
  lapsed = @plan.projects.filter(project => project.days_short() > 0)
  for name, account in outcome.accounts {
    @sacks.get_or_insert(name, 0) += account.harvest - account.losses.total()
  }

  for edit reach in @river.reaches {
    for edit village in reach.villages {
      shore = outcome.run.shore_of(village.name)
      village = works.a_year_later(shore.village, shore.bank_height)
    }
  }

  @plan = Plan(@river)
  @year += 1
  PastYear { report: outcome, lapsed }
}

pub fn Game.check_open(self, year: Int) {
  claim succeeds == (year == @year and not @is_over())

  if @is_over() { fail error.conflict("The game is over.", code: "game_over") }
  if year != @year {
    fail error.conflict("It's year {@year}.", code: "wrong_year")
  }
}
