// Plays drawn games in the program and in the model, and compares every number in each report and
// preview.
import random
import ./drawn { draw_move, draw_river }
import ./game { Game }
import ./model { Model, Year }
import ./weather { Seed }

// A project's text has to tell all that it changed, whether for better or worse.
fn expect_told(text: Str, built: model.Built) {
  for effect in built.spared + built.harmed {
    change = (effect.losses_with - effect.losses_without).abs()
    expect text.contains("{effect.village} {change.with_noun("sack", "sacks")}")
  }

  (village, sacks) =
    (built.project.village, built.harvest_given_up.abs().with_noun("sack", "sacks"))
  match built.harvest_given_up.sign() {
    1 => expect text.ends_with(". {village} gave up {sacks} of its harvest for it.")
    -1 => expect text.ends_with(". {village} gained {sacks} of harvest by it.")
    else => expect not text.contains("harvest")
  }
}

// Returns a reply's numbers, once its texts have been checked against them.
fn numbers_in(reply: Str) -> Year {
  (numbers, texts) = (json.decode<Year>(reply), json.decode<ReportView>(reply).who_paid)
  for at, built in numbers.built { expect_told(texts[at], built) }
  numbers
}

// Returns the reports, on which the two agreed.
fn play_both(seed: Seed) -> List<Year> {
  var rng = random.new(seed), reports = List<Year>()
  river = draw_river(edit rng)
  var game = Game("Drawn", seed, river), plain = Model { valley: model.valley_of(river) }
  for year in 1..=6 {
    for _ in 0..rng.below(24) { draw_move(edit rng, edit game, edit plain) }
    tried = weather.flood_of(seed, year + 1)
    previewed = numbers_in(json.encode(of_preview(year, game.preview(tried))))
    expect previewed == plain.preview(tried.strength_by_day.map(strength => Int(strength)))

    flood = weather.flood_of(seed, year).strength_by_day.map(strength => Int(strength))
    reported = numbers_in(json.encode(of(year, game.end_year())))
    expect reported == plain.end_year(flood)
    expect model.valley_of(game.river) == plain.valley and game.sacks == plain.sacks
    reports.push(reported)
  }

  reports
}

test "six years on a drawn river agree with the plain model" (seed: Seed) {
  set_time_limit(120s)
  _ = play_both(seed)
}

test "the drawn games have every kind of year that the model is there to check" {
  var years = List<Year>()
  for seed in 0..20 { years.append(play_both(seed)) }
  (villages, built) = (years.flat_map(year => year.villages), years.flat_map(year => year.built))
  expect villages.any(village => village.deepest == 0)
  expect villages.any(village => 30 < village.deepest <= 50)
  expect villages.any(village => village.deepest > 230)
  expect villages.any(village => village.breach is not none)
  expect villages.any(village => village.raised_by.size > 1)
  expect villages.any(village => village.lowered_by.size > 1)
  expect Work.all.all(work => built.any(each => each.project.work == work and each.spared.size > 0))
  expect built.any(each => each.harvest_given_up < 0)
  expect built.any(each => each.project.days_given.size > 1)
  expect years.any(year => not year.lapsed.is_empty() and year.water.stored > 0)
}
