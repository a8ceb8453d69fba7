// One year's projects, and the days of work that each village has offered to them.
import server/store
import ./river { Count, River, Village }
import ./works { Obstacle, Work }

// `days_given` is by village. A village's days on its own project are kept there like any others.
pub data Project {
  number: Int,
  village: Text,
  work: Work,
  days_needed: Int,
  days_given: Map<Text, Count> = Map(),
}

pub fn Project.days_from(self, village: Str) -> Count { @days_given.get(village) else 0 }

pub fn Project.days_short(self) -> Int { @days_needed - @days_given.values().sum() }

pub fn Project.has_terms_of(self, other: Project) -> Bool {
  @number == other.number
    and @village == other.village
    and @work == other.work
    and @days_needed == other.days_needed
}

// Whether two projects differ only in the days that this village gives.
pub fn Project.is_same_but_for(self, village: Str, other: Project) -> Bool {
  @has_terms_of(other)
    and @days_given.all((helper, days) => helper == village or other.days_from(helper) == days)
    and other.days_given.all((helper, days) => helper == village or @days_from(helper) == days)
}

// Whether a list has this project, and no other with its number.
pub spec fn Project.is_one_of(self, projects: [Project]) -> Bool {
  projects.has(self) and projects.count(other => other.number == @number) == 1
}

pub type Plan {
  pub readonly workdays: Map<Text, Count>,  // by village
  pub readonly projects: List<Project> = [],
  last_number: Int = 0,
}
  // No village gives more days than it has. Written with `every`, this stops the prover from
  // following edits to the table of games.
  // allow(slow-guard): a river has at most 24 villages, each with at most four projects.
  claim @workdays.all((village, days) => {
    @projects.sum(project => project.days_from(village)) <= days
  })

  // No project takes more days than it needs, or any from outside the valley.
  claim every project in @projects {
    project.days_given.values().sum() <= project.days_needed
      and every village, _ in project.days_given { @workdays.has(village) }
  }

  // A number names one project, so a rerun that leaves a number out leaves out one work.
  // allow(slow-guard): there are at most 96 projects.
  claim every project in @projects {
    project.number <= @last_number and @projects.count(other => other.number == project.number) == 1
  }

pub Plan is store.Row

pub type Refusal =
  | no_such_project
  | already_planned
  | impossible(Obstacle)
  | too_few_days(free: Int)
  | too_many_days(wanted: Int)

pub fn Plan.new(river: River) -> Plan {
  claim every name, days in result.workdays {
    any village in river.villages() { village.name == name and village.workdays == days }
  }

  Plan { workdays: Map.of(river.villages(), village => (village.name, village.workdays)) }
}

pub fn Plan.free_days(self, village: Str) -> Int {
  workdays = @workdays.get(village) else panic("a plan has every village")
  workdays - @projects.sum(project => project.days_from(village))
}

fn Plan.position(self, number: Int) -> Size {
  @projects.find_where(project => project.number == number) else fail Refusal.no_such_project
}

pub fn Plan.check_has_project(self, number: Int) { _ = @position(number) }

pub fn Plan.project(self, number: Int) -> Project { @projects[@position(number)] }

// Adds a project that has no days yet, and returns its number. A number isn't used again in the
// same year, so help that was meant for a canceled project can't reach another.
pub fn Plan.propose(edit self, village: Village, work: Work) -> Int {
  claim succeeds
    == (work.obstacle(village) is none and every project in old @projects {
      project.village != village.name or project.work != work
    })

  claim if succeeds {
    @projects.last() is some(added)
      and identical(@projects, old @projects + [added])
      and added.number == result
      and added.village == village.name
      and added.work == work
      and added.days_needed == work.days_needed(village)
      and added.days_given.is_empty()
      and every project in old @projects { project.number != result }
  }

  if @projects.any(project => project.village == village.name and project.work == work) {
    fail Refusal.already_planned
  }

  if work.obstacle(village) is some(obstacle) { fail Refusal.impossible(obstacle) }
  @last_number += 1
  days_needed = work.days_needed(village)
  @projects.push(Project { number: @last_number, village: village.name, work, days_needed })
  @last_number
}

// Sets how many days a village gives to a project, in place of what it gave before.
pub fn Plan.offer(edit self, number: Int, village: Str, days: Count) {
  claim if fails { identical(self, old self) }
  claim @projects.size == old @projects.size
  claim every at, was in old @projects {
    if succeeds and was.number == number {
      @projects[at].days_from(village) == days and @projects[at].is_same_but_for(village, was)
    } else {
      identical(@projects[at], was)
    }
  }

  at = @position(number)
  given = @projects[at].days_from(village)
  free = @free_days(village) + given
  wanted = @projects[at].days_short() + given
  if days > wanted { fail Refusal.too_many_days(wanted) }
  if days > free { fail Refusal.too_few_days(free) }
  @projects[at].days_given[village] = days
}

// Drops a project, which frees all the days that were offered to it.
pub fn Plan.cancel(edit self, number: Int) {
  claim if succeeds {
    identical(@projects, (old @projects).filter(project => project.number != number))
  }

  _ = @projects.remove(@position(number))
}

// The projects that get built. The rest lapse when the flood comes.
pub fn Plan.staffed(self) -> List<Project> {
  claim every project in result {
    @projects.has(project) and project.days_given.values().sum() == project.days_needed
  }

  claim every project in @projects {
    if project.days_given.values().sum() == project.days_needed { result.has(project) }
  }

  claim every project in result { project.is_one_of(result) }

  @projects.filter(project => project.days_short() == 0)
}

pub fn Plan.short_of_days(self) -> List<Project> {
  @projects.filter(project => project.days_short() > 0)
}
