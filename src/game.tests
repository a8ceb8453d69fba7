import ./samples { four_villages }

fn new_game() -> Game { Game("Workshop", 7, four_villages()) }

test "a staffed work stays built, and one that's short of days lapses" {
  var game = new_game()
  _ = (game.propose("Upton", :raise_bank, none), game.propose("Ferry", :raise_bank, 24))
  past = game.end_year()
  expect past.report.findings.size == 1 and past.lapsed.map(project => project.number) == [2]
  expect game.river.villages().map(village => village.bank_height) == [180, 150, 150, 150]
  expect game.year == 2 and game.plan.projects.is_empty() and game.plan.free_days("Upton") == 30

  // It isn't new any more, so next year's report doesn't rerun it.
  expect game.end_year().report.findings.is_empty()
}

test "a proposal that's refused leaves no project behind" {
  var game = new_game()
  expect game.propose("Upton", :repair_bank, 11) fails :too_many_days(10)
  expect game.plan.projects.is_empty()
}

test "banks that nobody repairs break in the third year, and stay low" {
  var game = new_game()
  for _ in 0..2 {
    expect game.end_year().report.run.shores.all(shore => shore.breach is none)
  }

  _ = game.propose("Ferry", :repair_bank, none)
  run = game.end_year().report.run
  expect run.shore_of("Upton").breach is not none and run.shore_of("Ferry").breach is none
  expect game.river.villages()[..2].map(village => village.bank_height) == [75, 150]
}

test "a village's sacks are its harvests less its losses" {
  var game = new_game(), lost = 0
  for _ in 0..3 {
    lost += game.end_year().report.accounts["Upton"].losses.total()
  }

  expect lost > 0 and game.sacks.get("Upton") == 600 - lost
}

type Place = Int where 0 <= it < 4

test "whatever is built, the floods are the same and the game reaches its end" (
  moves: [(Place, Work)?],
) {
  var game = new_game(), at = 0
  while not game.is_over() {
    while moves.get(at) is some(some((place, work))) {
      _ = game.propose(four_villages().villages()[place].name, work, none) catch _ {}
      at += 1
    }

    at += 1
    flood = weather.flood_of(7, game.year)
    expect game.end_year().report.flood == flood
  }

  expect game.year == 51
  expect game.check_open(51) fails error.Error { status: 409, .. }
}
