// Plays drawn games in the program and in the model, and compares every number in each report and
// preview.
import ./drawn { Both, play_both }
import ./model { Year }
import ./weather { Seed }

// A project's text has to tell all that it changed, whether for better or worse.
fn expect_told(text: Str, built: model.Built) {
  for effect in built.spared + built.harmed {
    change = (effect.losses_with - effect.losses_without).abs()
    expect text.contains("{effect.village} {change.with_noun("sack", "sacks")}")
  }

  (village, sacks) =
    (built.project.village, built.harvest_given_up.abs().with_noun("sack", "sacks"))
  match built.harvest_given_up.sign() {
    1 => expect text.ends_with(". {village} gave up {sacks} of its harvest for it.")
    -1 => expect text.ends_with(". {village} gained {sacks} of harvest by it.")
    else => expect not text.contains("harvest")
  }
}

// Returns a reply's numbers, once its texts have been checked against them.
fn numbers_in(reply: Str) -> Year {
  (numbers, texts) = (json.decode<Year>(reply), json.decode<ReportView>(reply).who_paid)
  for at, built in numbers.built { expect_told(texts[at], built) }
  numbers
}

// Previews and ends a year in both, and returns its report, on which they have to agree.
fn report_year(edit both: Both, seed: Seed) -> Year {
  year = both.plain.year
  tried = weather.flood_of(seed, year + 1)
  previewed = numbers_in(json.encode(of_preview(year, both.game.preview(tried))))
  expect previewed == both.plain.preview(tried.strength_by_day.map(strength => Int(strength)))

  flood = weather.flood_of(seed, year).strength_by_day.map(strength => Int(strength))
  reported = numbers_in(json.encode(of(year, both.game.end_year())))
  expect reported == both.plain.end_year(flood)
  expect model.valley_of(both.game.river) == both.plain.valley
  expect both.game.sacks == both.plain.sacks
  reported
}

fn drawn_reports(seed: Seed) -> List<Year> {
  play_both(seed, (both, _) => report_year(edit both, seed))
}

test "six years on a drawn river agree with the plain model" (seed: Seed) {
  set_time_limit(120s)
  _ = drawn_reports(seed)
}

test "the drawn games have every kind of year that the model is there to check" {
  var years = List<Year>()
  for seed in 0..20 { years.append(drawn_reports(seed)) }
  (villages, built) = (years.flat_map(year => year.villages), years.flat_map(year => year.built))
  expect villages.any(village => village.deepest == 0)
  expect villages.any(village => 30 < village.deepest <= 50)
  expect villages.any(village => village.deepest > 230)
  expect villages.any(village => village.breach is not none)
  expect villages.any(village => village.raised_by.size > 1)
  expect villages.any(village => village.lowered_by.size > 1)
  expect Work.all.all(work => built.any(each => each.project.work == work and each.spared.size > 0))
  expect built.any(each => each.harvest_given_up < 0)
  expect built.any(each => each.project.days_given.size > 1)
  expect years.any(year => not year.lapsed.is_empty() and year.water.stored > 0)
}
