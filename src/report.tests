import ./samples { four_villages }
import ./works { Work }

const average = Flood { strength_by_day: [50, 75, 100, 75, 50] }
const large = Flood { strength_by_day: [65, 98, 130, 98, 65] }

fn projects(wanted: [(Str, Work)]) -> List<Project> {
  List.filled_by(wanted.size, at => {
    Project { number: at + 1, village: wanted[at].0, work: wanted[at].1, days_needed: 0 }
  })
}

fn names(effects: [Effect]) -> List<Text> { effects.map(effect => effect.village) }

test "a raised bank spares its village, and is blamed across the river and downstream" {
  report = make(four_villages(), projects([("Upton", :raise_bank)]), average)
  expect names(report.findings[0].spared) == ["Upton"]
  expect names(report.findings[0].harmed) == ["Ferry", "Lowfield", "Millbrook"]
  for effect in report.findings[0].harmed {
    expect report.accounts.get(effect.village)?.losses_with_no_works == effect.losses_without
  }
}

test "a bank isn't blamed upstream" {
  report = make(four_villages(), projects([("Lowfield", :raise_bank)]), average)
  expect names(report.findings[0].harmed) == ["Millbrook"]
}

test "a wetland spares everyone, and a granary only its own village" {
  built = projects([("Upton", :set_aside_wetland), ("Lowfield", :move_granary)])
  [wetland, granary] = make(four_villages(), built, large).findings else panic("two were built")
  expect wetland.spared.size == 4 and wetland.harmed.is_empty()
  expect names(granary.spared) == ["Lowfield"] and granary.harmed.is_empty()
  expect wetland.harvest_given_up == 30 and granary.harvest_given_up == 10
}

test "a repair is blamed for the water that a break would have let out" {
  var river = four_villages()
  river.reaches[0].villages[0].bank_wear = 4
  finding = make(river, projects([("Upton", :repair_bank)]), average).findings[0]
  expect names(finding.spared) == ["Upton"] and finding.harmed.size == 3
}

test "nothing is blamed in a year that does no damage" {
  built = projects([("Upton", each(Work.all))])
  finding = make(four_villages(), built, Flood { strength_by_day: [10, 20, 10] }).findings[0]
  expect finding.harmed.is_empty() and finding.spared.is_empty()
}

test "two banks that would each have drowned a village alone are neither of them blamed" {
  var river = four_villages()
  river.reaches[1].villages[0].homes = 0
  river.reaches[1].villages[0].bank_height = 138
  built = projects([("Upton", :raise_bank), ("Ferry", :raise_bank)])
  report = make(river, built, large)
  expect report.accounts.get("Lowfield")?.losses_with_no_works is some(lost) and lost < 200
  expect losses_in(report.run, "Lowfield") == 200
  for finding in report.findings { expect not names(finding.harmed).has("Lowfield") }
}

type Place = Int where 0 <= it < 4

test "each finding matches a year in which that project was never built" (
  choices: [(Place, Work)],
  seed: weather.Seed,
) {
  (river, flood) = (four_villages(), weather.flood_of(seed, 1))
  villages = river.villages()
  built = projects(Set.of(choices).keys().map(((at, work)) => (villages[at].name[..], work)))
  report = make(river, built, flood)
  for at, finding in report.findings {
    other_year = make(river, built[..at] + built[at + 1..], flood).run
    for village in villages {
      (actual, without) = (losses_in(report.run, village.name), losses_in(other_year, village.name))
      effect = Effect { village: village.name, losses_with: actual, losses_without: without }
      expect finding.harmed.has(effect) == (without < actual)
      expect finding.spared.has(effect) == (without > actual)
    }
  }
}
