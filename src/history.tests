import ./game { Game }
import ./river { Village }
import ./samples { four_villages }

test "a year keeps what was built, and the days that went into it" {
  var game = Game("Workshop", 7, four_villages())
  raise = game.propose("Upton", :raise_bank, 15)
  game.offer(raise, "Lowfield", 10)
  game.offer(raise, "Lowfield", 0)
  game.offer(raise, "Ferry", 10)
  game.offer(game.propose("Upton", :repair_bank, 7), "Ferry", 3)
  game.offer(game.propose("Millbrook", :move_granary, 1), "Ferry", 1)
  canceled = game.propose("Lowfield", :repair_bank, 8)
  game.offer(canceled, "Ferry", 2)
  game.cancel(canceled)

  year = year_of(game.end_year().report)
  expect year.flood == weather.flood_of(7, 1)
  expect year.villages[0].built == [:raise_bank, :repair_bank]
  expect year.villages[0].days_from == [22, 13, 0, 0]
  expect year.villages[0].outcome == Outcome { harvest: 200, lost: 30 }
  for entry in year.villages[1..] {
    expect entry.built.is_empty() and entry.days_from == [0, 0, 0, 0]
  }
}

test "a year's losses are counted again, whatever its report says" {
  var game = Game("Workshop", 7, four_villages())
  var report = game.end_year().report
  year = year_of(report)
  report.accounts["Upton"].losses.crops += 10
  expect year_of(report) == year
}

test "the first river is found again, whatever was built on it" (upton: Village, built: [Work]) {
  var river = four_villages()
  river.reaches[0].villages[0] = Village { ..upton, name: "Upton", side: :left, workdays: 1_000 }
  var game = Game("Workshop", 7, river)
  for work in built {
    _ = game.propose("Upton", work, none) catch _ {}
  }

  first = game.end_year().report
  _ = (game.propose("Ferry", :set_aside_wetland, none), game.end_year(), game.end_year())
  if built.has(:repair_bank) { river.reaches[0].villages[0].bank_wear = 0 }
  expect first_river(game.river, first) == river
}
