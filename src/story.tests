import ./game { Game }
import ./reckoning { Help }
import ./samples { four_villages }

// Upton raises its bank, and Lowfield sets a wetland aside with Millbrook's help.
fn first_year() -> Report {
  var game = Game("Workshop", 7, four_villages())
  _ = game.propose("Upton", :raise_bank, none)
  game.plan.offer(game.propose("Lowfield", :set_aside_wetland, 19), "Millbrook", 1)
  game.end_year().report
}

test "a project's story says who was made safer, and who paid in each way" {
  [bank, wetland] =
    first_year().findings.map(finding => who_paid_in_report(finding)) else panic("two")
  expect bank
    == "Upton's higher bank saved Upton 217 sacks. In flood losses, it cost Ferry 89 "
      + "sacks, Millbrook 28 sacks and Lowfield 25 sacks. The work took 25 days from Upton."
  expect wetland
    == "Lowfield's new wetland saved Lowfield 53 sacks and Millbrook 29 sacks. The "
      + "work took 19 days from Lowfield and 1 day from Millbrook. Lowfield gave up 30 sacks of its "
      + "harvest for it."
}

test "a village hears what raised its losses, and what lowered them" {
  year = first_year()
  expect village_in_report(year, year.run.shore_of("Lowfield"))
    == "Lowfield stood in 79 cm of water, "
      + "and lost 312 sacks. Upton's higher bank raised its losses by 25 sacks. Lowfield's new "
      + "wetland lowered its losses by 53 sacks. With none of this year's works, it would have lost "
      + "336 sacks."
}

test "a dry year is told as one" {
  var game = Game("Workshop", 7, four_villages())
  for edit reach in game.river.reaches { reach.inflow = 100 }
  _ = game.propose("Ferry", :repair_bank, none)
  year = game.end_year().report
  expect village_in_report(year, year.run.shore_of("Ferry")) == "Ferry stayed dry."
  expect who_paid_in_report(year.findings[0])
    == "Ferry's bank repair saved nobody anything this year. The work took 10 days from Ferry."
}

test "a village hears that its bank broke" {
  var game = Game("Workshop", 7, four_villages())
  game.river.reaches[0].villages[0].bank_wear = 3
  year = game.end_year().report
  expect village_in_report(year, year.run.shore_of("Upton"))
    .contains("Its neglected bank broke on day 2.")
}

fn untouched(name: Str) -> Balance {
  Balance {
    name,
    has_lasting_works: true,
    raised_by: [],
    lowered_by: [],
    helped_by: [],
    harvest_given_up: 0,
    lost: 0,
    lost_with_no_lasting_works: 0,
  }
}

fn share(village: Str, count: Int) -> Share { Share { village, sacks: count, this_year: 0 } }

fn some_years_on() -> List<Balance> {
  [
    Balance {
      ..untouched("Upton"),
      raised_by: [share("Upton", 1)],
      lowered_by: [share("Upton", 1_403)],
      helped_by: [Help { village: "Lowfield", days: 7 }, Help { village: "Ferry", days: 1 }],
      harvest_given_up: 60,
    },
    Balance {
      ..untouched("Ferry"),
      raised_by: [share("Upton", 1_132), share("Lowfield", 2)],
      lowered_by: [share("Upton", 8)],
    },
    Balance {
      ..untouched("Lowfield"),
      helped_by: [Help { village: "Ferry", days: 18 }],
      harvest_given_up: -10,
    },
    untouched("Millbrook"),
  ]
}

test "a reckoning says whom each village's works have saved and cost" {
  expect who_paid_in_reckoning(some_years_on(), "Upton")
    == "Upton's works have saved Upton 1,403 sacks and Ferry 8 sacks so far. In flood losses, they "
      + "have cost Ferry 1,132 sacks and Upton 1 sack."
  expect who_paid_in_reckoning(some_years_on(), "Lowfield")
    == "Lowfield's works have saved nobody anything so far. In flood losses, they have cost Ferry 2 "
      + "sacks."
  expect who_paid_in_reckoning(some_years_on(), "Ferry")
    == "Ferry's works have changed nobody's losses."
}

test "a reckoning tells a village its losses, the help that it had and gave, and its harvest" {
  balances = some_years_on()
  expect village_in_reckoning(balances, balances[0])
    == "Upton's own works have raised its losses by 1 sack. Upton's own works have lowered its "
      + "losses by 1,403 sacks. Upton has had help with its work: 7 days from Lowfield and 1 day from "
      + "Ferry. Upton has given up 60 sacks of harvest for its works."
  expect village_in_reckoning(balances, balances[1])
    == "Upton's works have raised Ferry's losses by 1,132 sacks. Lowfield's works have raised Ferry's "
      + "losses by 2 sacks. Upton's works have lowered Ferry's losses by 8 sacks. Ferry has given 18 "
      + "days to Lowfield and 1 day to Upton."
  expect village_in_reckoning(balances, balances[2])
    == "Lowfield has had help with its work: 18 days from Ferry. Lowfield has given 7 days to Upton. "
      + "Lowfield has gained 10 sacks of harvest by its works."
  expect village_in_reckoning(balances, balances[3])
    == "There's nothing to tell about Millbrook so far."
}
