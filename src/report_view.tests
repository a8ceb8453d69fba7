// Plays drawn games in the program and in the model, and compares every number in each report.
import random { Rng }
import ./game { Game }
import ./model { Model, Year }
import ./river { Reach, River, Side, Village }
import ./weather { Seed }

// Rivers are drawn by hand, so that the water stands near the banks' tops. A generated River's
// villages nearly all stay dry or drown, whatever they build.
fn draw_river(edit rng: Rng) -> River {
  var reaches = List<Reach>()
  for at in 0..2 + rng.below(3) {
    var villages = List<Village>()
    for side in Side.all {
      if at > 0 and rng.below(4) == 0 { continue }
      villages.push(Village {
        name: "{side} {at}",
        side,
        fields: 1 + rng.below(30),
        wetland: max(rng.below(12) - 6, 0),
        homes: rng.below(40),
        workdays: rng.below(70),
        bank_height: match rng.below(12) {
          0 => rng.below(2)
          1 => 1_969 + rng.below(3)
          else => 60 + rng.below(160)
        },
        bank_wear: rng.below(6),
        granary: if rng.below(4) == 0 { :hill } else { :riverside },
      })
    }

    inflow = if at == 0 { 1_000 + rng.below(4_000) } else { max(rng.below(2_000) - 500, 0) }
    reaches.push(Reach { width: 10 + rng.below(20), inflow, villages })
  }

  River { reaches }
}

// Makes one move in both, which have to agree on whether it's allowed.
fn draw_move(edit rng: Rng, edit game: Game, edit plain: Model) {
  places = plain.valley.places()
  name = places[rng.below(places.size)].name
  number = 1 + rng.below(plain.proposals + 1)
  match rng.below(8) {
    0 => expect (game.plan.cancel(number) succeeds) == plain.cancel(number)
    1..=3 => {
      job = plain.jobs.first_where(each => each.number == number)
      days = max((job?.days_short else 5) + [0, 0, 1, -1, -99][rng.below(5)], 0)
      expect (game.plan.offer(number, name, days) succeeds) == plain.offer(number, name, days)
    }
    else => {
      work = Work.all[rng.below(4)]
      days: river.Count? = if rng.below(3) == 0 { rng.below(25) } else { none }
      expect (game.propose(name, work, days) succeeds) == plain.propose(name, work, days)
    }
  }
}

// Returns the reports, on which the two agreed.
fn play_both(seed: Seed) -> List<Year> {
  var rng = random.new(seed), reports = List<Year>()
  river = draw_river(edit rng)
  var game = Game("Drawn", seed, river), plain = Model { valley: model.valley_of(river) }
  for year in 1..=6 {
    for _ in 0..rng.below(24) { draw_move(edit rng, edit game, edit plain) }
    flood = weather.flood_of(seed, year).strength_by_day.map(strength => Int(strength))
    reported = json.decode<Year>(json.encode(of(year, game.end_year())))
    expect reported == plain.end_year(flood)
    expect model.valley_of(game.river) == plain.valley and game.sacks == plain.sacks
    reports.push(reported)
  }

  reports
}

test "six years on a drawn river agree with the plain model" (seed: Seed) {
  set_time_limit(120s)
  _ = play_both(seed)
}

test "the drawn games have every kind of year that the model is there to check" {
  var years = List<Year>()
  for seed in 0..20 { years.append(play_both(seed)) }
  (villages, built) = (years.flat_map(year => year.villages), years.flat_map(year => year.built))
  expect villages.any(village => village.deepest == 0)
  expect villages.any(village => 30 < village.deepest <= 50)
  expect villages.any(village => village.deepest > 230)
  expect villages.any(village => village.breach is not none)
  expect villages.any(village => village.raised_by.size > 1)
  expect villages.any(village => village.lowered_by.size > 1)
  expect Work.all.all(work => built.any(each => each.project.work == work and each.spared.size > 0))
  expect built.any(each => each.harvest_given_up < 0)
  expect built.any(each => each.project.days_given.size > 1)
  expect years.any(year => not year.lapsed.is_empty() and year.water.stored > 0)
}
