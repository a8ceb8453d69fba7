// Drawn rivers and moves, for the tests that compare the program with the model.
import random { Rng }
import ./game { Game }
import ./model { Model }
import ./river { Reach, River, Side, Village }
import ./weather { Seed }
import ./works { Work }

// Rivers are drawn by hand, so that the water stands near the banks' tops. A generated River's
// villages nearly all stay dry or drown, whatever they build.
fn draw_river(edit rng: Rng) -> River {
  var reaches = List<Reach>()
  for at in 0..2 + rng.below(3) {
    var villages = List<Village>()
    for side in Side.all {
      if at > 0 and rng.below(4) == 0 { continue }
      villages.push(Village {
        name: "{side} {at}",
        side,
        fields: 1 + rng.below(30),
        wetland: max(rng.below(12) - 6, 0),
        homes: rng.below(40),
        workdays: rng.below(70),
        bank_height: match rng.below(12) {
          0 => rng.below(2)
          1 => 1_969 + rng.below(3)
          else => 60 + rng.below(160)
        },
        bank_wear: rng.below(6),
        granary: if rng.below(4) == 0 { :hill } else { :riverside },
      })
    }

    inflow = if at == 0 { 1_000 + rng.below(4_000) } else { max(rng.below(2_000) - 500, 0) }
    reaches.push(Reach { width: 10 + rng.below(20), inflow, villages })
  }

  River { reaches }
}

// One game, as the program and the model each have it.
pub data Both { game: Game, plain: Model }

pub fn start_both(seed: Seed, river: River) -> Both {
  Both { game: Game("Workshop", seed, river), plain: Model { valley: model.valley_of(river) } }
}

// Makes one move in both, which have to agree on whether it's allowed.
fn Both.draw_move(edit self, edit rng: Rng) {
  places = @plain.valley.places()
  name = places[rng.below(places.size)].name
  number = 1 + rng.below(@plain.proposals + 1)
  match rng.below(8) {
    0 => expect (@game.plan.cancel(number) succeeds) == @plain.cancel(number)
    1..=3 => {
      job = @plain.jobs.first_where(each => each.number == number)
      days = max((job?.days_short else 5) + [0, 0, 1, -1, -99][rng.below(5)], 0)
      expect (@game.plan.offer(number, name, days) succeeds) == @plain.offer(number, name, days)
    }
    else => {
      work = Work.all[rng.below(4)]
      days: river.Count? = if rng.below(3) == 0 { rng.below(25) } else { none }
      expect (@game.propose(name, work, days) succeeds) == @plain.propose(name, work, days)
    }
  }
}

// Plays six years of drawn moves on a drawn river. `end_year` has to end each year in both, and
// what it returns is collected.
pub fn play_both<T>(seed: Seed, end_year: fn(edit Both, edit Rng) -> T) -> List<T> {
  var rng = random.new(seed), years = List<T>()
  var both = start_both(seed, draw_river(edit rng))
  for _ in 1..=6 {
    for _ in 0..rng.below(24) { both.draw_move(edit rng) }
    years.push(end_year(edit both, edit rng))
  }

  years
}
