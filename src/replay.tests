import ./game { Game }
import ./river { River }
import ./samples { ferry, four_villages, one_reach, upton }

// Plays a game in which each year has these works.
fn played(river: River, years: [List<(Str, Work)>]) -> History {
  var game = Game("Workshop", 7, river)
  reports = years.map(projects => {
    for (village, work) in projects { _ = game.propose(village, work, none) }

    expect game.plan.short_of_days().is_empty()
    game.end_year().report
  })

  History {
    river: history.first_river(game.river, reports[0]),
    years: reports.map(report => history.year_of(report)),
  }
}

fn real(past: History) -> List<List<Outcome>> {
  past.years.map(year => year.villages.map(entry => entry.outcome))
}

test "a replay is the game in which that village only made its repairs" {
  past = played(four_villages(), [
    [("Upton", :set_aside_wetland), ("Upton", :repair_bank), ("Ferry", :raise_bank)],
    [("Upton", :raise_bank), ("Lowfield", :move_granary)],
    [("Upton", :repair_bank), ("Millbrook", :repair_bank)],
    [("Upton", :move_granary)],
  ])

  other = played(four_villages(), [
    [("Upton", :repair_bank), ("Ferry", :raise_bank)],
    [("Lowfield", :move_granary)],
    [("Upton", :repair_bank), ("Millbrook", :repair_bank)],
    [],
  ])

  expect without(past, :village(0)) == real(other) and real(other) != real(past)

  // Millbrook built nothing that lasts.
  expect without(past, :village(3)) == real(past)
}

test "a replay without anyone's lasting works is the game in which there were only repairs" {
  past = played(four_villages(), [
    [("Upton", :set_aside_wetland), ("Upton", :repair_bank), ("Ferry", :raise_bank)],
    [("Lowfield", :move_granary), ("Millbrook", :raise_bank)],
    [("Ferry", :repair_bank)],
  ])

  other = played(four_villages(), [[("Upton", :repair_bank)], [], [("Ferry", :repair_bank)]])
  expect without(past, :everyone) == real(other) and real(other) != real(past)
}

test "a bank that broke because of a neighbor's work holds in that neighbor's replay" {
  river = one_reach(
    2_200,
    Village { ..upton, bank_height: 120, bank_wear: 0 },
    Village { ..ferry, bank_wear: 3 },
  )

  past = played(river, [[("Upton", :raise_bank)], [("Ferry", :repair_bank)]])
  expect real(past).map(year => year[1].lost) == [92, 120]
  expect without(past, :village(0)).map(year => year[1].lost) == [0, 0]
}

test "a raise that would pass 20 m stops there" {
  (height, raised) = each((1_969, 1_999), (1_970, 2_000), (1_971, 2_000), (2_000, 2_000))
  year = played(one_reach(100), [[("Ferry", :raise_bank)]]).years[0]
  expect built_up(
    [upton, Village { ..ferry, bank_height: height }],
    year,
    :village(0),
  )[1].bank_height == raised
}
