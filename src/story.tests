import ./game { Game }
import ./samples { four_villages }

// Upton raises its bank, and Lowfield sets a wetland aside with Millbrook's help.
fn first_year() -> Report {
  var game = Game("Workshop", 7, four_villages())
  _ = game.propose("Upton", :raise_bank, none)
  game.plan.offer(game.propose("Lowfield", :set_aside_wetland, 19), "Millbrook", 1)
  game.end_year().report
}

test "a project's story says who was made safer, and who paid in each way" {
  [bank, wetland] = first_year().findings.map(finding => who_paid(finding)) else panic("two")
  expect bank
    == "Upton's higher bank saved Upton 217 sacks. In flood losses, it cost Ferry 89 "
      + "sacks, Millbrook 28 sacks and Lowfield 25 sacks. The work took 25 days from Upton."
  expect wetland
    == "Lowfield's new wetland saved Lowfield 53 sacks and Millbrook 29 sacks. The "
      + "work took 19 days from Lowfield and 1 day from Millbrook. Lowfield gave up 30 sacks of its "
      + "harvest for it."
}

test "a village hears what raised its losses, and what lowered them" {
  year = first_year()
  expect for_village(year, year.run.shore_of("Lowfield"))
    == "Lowfield stood in 79 cm of water, "
      + "and lost 312 sacks. Upton's higher bank raised its losses by 25 sacks. Lowfield's new "
      + "wetland lowered its losses by 53 sacks. With none of this year's works, it would have lost "
      + "336 sacks."
}

test "a dry year is told as one" {
  var game = Game("Workshop", 7, four_villages())
  for edit reach in game.river.reaches { reach.inflow = 100 }
  _ = game.propose("Ferry", :repair_bank, none)
  year = game.end_year().report
  expect for_village(year, year.run.shore_of("Ferry")) == "Ferry stayed dry."
  expect who_paid(year.findings[0])
    == "Ferry's bank repair saved nobody anything this year. The work took 10 days from Ferry."
}

test "a village hears that its bank broke" {
  var game = Game("Workshop", 7, four_villages())
  game.river.reaches[0].villages[0].bank_wear = 3
  year = game.end_year().report
  expect for_village(year, year.run.shore_of("Upton"))
    .contains("Its neglected bank broke on day 2.")
}
