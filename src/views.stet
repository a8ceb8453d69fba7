// What a game looks like in a response. These have their own types, so that a field that's added to
// a stored game isn't sent by accident.
import json { Json }
import ./access { Viewer }
import ./game { Game }
import ./plan { Plan, Project }
import ./river { River, Village }
import ./works { Work }

pub data ProjectView is Json {
  number: Int,
  village: Text,
  work: Work,
  days_needed: Int,
  days_short: Int,
  days_given: Map<Text, Int>,
}

pub fn of_project(project: Project) -> ProjectView {
  var days_given = Map<Text, Int>()
  for village, days in project.days_given {
    if days > 0 { days_given[village] = days }
  }

  ProjectView {
    number: project.number,
    village: project.village,
    work: project.work,
    days_needed: project.days_needed,
    days_short: project.days_short(),
    days_given,
  }
}

// `possible_works` has the days that each would take.
pub data Standing { name: Text, sacks: Int, free_days: Int, possible_works: Map<Text, Int> }

// These aren't given the whole game, so that they can't depend on its seed.
fn standings(river: River, plan: Plan, sacks: Map<Text, Int>) -> List<Standing> {
  river.villages().map(village => {
    possible = Work.all.filter(work => work.obstacle(village) is none)
    Standing {
      name: village.name,
      sacks: sacks.get(village.name) else 0,
      free_days: plan.free_days(village.name),
      possible_works: Map.of(possible, work => (work.name, work.days_needed(village))),
    }
  })
}

fn of_plan(plan: Plan) -> List<ProjectView> { plan.projects.map(project => of_project(project)) }

pub data GameView is Json {
  id: Text,
  title: Text,
  seed: Int?,
  your_village: Text?,
  year: Int,
  is_over: Bool,
  river: River,
  villages: List<Standing>,
  projects: List<ProjectView>,
}

pub fn of_game(id: Str, game: Game, viewer: Viewer) -> GameView {
  GameView {
    id,
    title: game.title,
    seed: viewer.seed_of(game),
    your_village: viewer.village(),
    year: game.year,
    is_over: game.is_over(),
    river: game.river,
    villages: standings(game.river, game.plan, game.sacks),
    projects: of_plan(game.plan),
  }
}
