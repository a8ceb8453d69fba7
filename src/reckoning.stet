// Adds up what each village's lasting works have cost and saved the others, by comparing every real
// year with the same year in its replay.
import json { Json }
import ./history { History, Outcome }
import ./replay

// By how much one village's works changed another's losses, in all the years that they changed them
// in the same direction. `this_year` is the last year's part.
pub data Share is Json { village: Text, sacks: Int, this_year: Int }

pub data Help is Json { village: Text, days: Int }

// Each list has the largest first.
pub data Balance {
  name: Text,
  has_lasting_works: Bool,
  raised_by: List<Share>,
  lowered_by: List<Share>,
  helped_by: List<Help>,
  harvest_given_up: Int,
  lost: Int,
  lost_with_no_lasting_works: Int,
}

data Replay { builder: Size, name: Text, outcomes: List<List<Outcome>> }

// Returns each village's balance, in the reports' order.
pub fn make(past: History) -> List<Balance> {
  spec villages = past.river.villages()

  claim result.size == villages.size
  claim every at, balance in result {
    balance.name == villages[at].name and balance.has_lasting_works == has_lasting_works(past, at)
  }

  // A village is named only for its lasting works, and for just what its replay shows.
  claim every at, balance in result {
    every direction: Direction {
      every share in balance.shares(direction) {
        any builder in 0..villages.size {
          share.village == villages[builder].name
            and has_lasting_works(past, builder)
            and share.adds_up(changes(past, replay.without(past, :village(builder)), at, direction))
        }
      }
    }
  }

  // We hear of every village whose works changed our losses, even in one year.
  claim every at, balance in result {
    every builder, village in villages {
      every direction: Direction {
        if has_lasting_works(past, builder)
            and any change in changes(
              past,
              replay.without(past, :village(builder)),
              at,
              direction,
            ) {
              change > 0
            } {
          any share in balance.shares(direction) { share.village == village.name }
        }
      }
    }
  }

  // Nobody is blamed for more than we really lost.
  claim every at, balance in result {
    every share in balance.raised_by { share.sacks <= losses_of(past, at).sum() }
  }

  // Works can do together what none does alone, so we're given our losses with all and with none.
  claim every at, balance in result {
    balance.lost == past.years.sum(year => year.villages[at].outcome.lost)
      and balance.lost_with_no_lasting_works
        == replay.without(past, :everyone).sum(year => year[at].lost)
  }

  names = past.river.villages().map(village => village.name)
  replays = replay_builders(past, names)
  untouched = replay.without(past, :everyone)
  prove every each in replays {
    each.builder < villages.size and each.name == villages[each.builder].name
  }

  List.filled_by(names.size, at => Balance {
    name: names[at],
    has_lasting_works: has_lasting_works(past, at),
    raised_by: shares(past, replays, at, :raised),
    lowered_by: shares(past, replays, at, :lowered),
    helped_by: help(past, names, at),
    harvest_given_up: harvest_given_up(past, replays, at),
    lost: losses_of(past, at).sum(),
    lost_with_no_lasting_works: untouched.sum(year => year[at].lost),
  })
}

// Only a village with lasting works is replayed, since any other's replay is the real game.
fn replay_builders(past: History, names: [Text]) -> List<Replay> {
  claim every each in result {
    each.builder < names.size
      and each.name == names[each.builder]
      and has_lasting_works(past, each.builder)
      and identical(each.outcomes, replay.without(past, :village(each.builder)))
  }

  claim every builder in 0..names.size {
    if has_lasting_works(past, builder) {
      any each in result { each.builder == builder }
    }
  }

  var replays = List<Replay>()
  for builder, name in names {
    if has_lasting_works(past, builder) {
      replays.push(Replay { builder, name, outcomes: replay.without(past, :village(builder)) })
    }
  }

  replays
}

fn has_lasting_works(past: History, at: Size) -> Bool {
  require every year in past.years { at < year.villages.size }
  claim result == any year in past.years {
    any work in year.villages[at].built { work is :raise_bank | :set_aside_wetland | :move_granary }
  }

  past.years.any(year => year.villages[at].built.any(work => work.is_lasting()))
}

type Direction = raised | lowered

spec fn Balance.shares(self, direction: Direction) -> [Share] {
  if direction is :raised { @raised_by } else { @lowered_by }
}

// Good years never cancel bad ones, so a year that went the other way doesn't count.
spec fn Share.adds_up(self, by_year: [Int]) -> Bool {
  @sacks > 0
    and @sacks == by_year.filter(change => change > 0).sum()
    and @this_year == max(by_year.last() else 0, 0)
}

fn losses_of(past: History, at: Size) -> List<Int> {
  past.years.map(year => year.villages[at].outcome.lost)
}

// Returns how far the works that a replay lacks moved a village's losses this way, in each year.
fn changes(past: History, replayed: [List<Outcome>], at: Size, direction: Direction) -> List<Int> {
  claim result.size == past.years.size
  claim every done, year in past.years {
    replayed[done][at].lost + (if direction is :raised { result[done] } else { -result[done] })
      == year.villages[at].outcome.lost
  }

  real = losses_of(past, at)
  List.filled_by(real.size, done => {
    added = real[done] - replayed[done][at].lost
    if direction is :raised { added } else { -added }
  })
}

fn shares(past: History, replays: [Replay], at: Size, direction: Direction) -> List<Share> {
  claim every share in result {
    any each in replays {
      share.village == each.name and share.adds_up(changes(past, each.outcomes, at, direction))
    }
  }

  claim every each in replays {
    if any change in changes(past, each.outcomes, at, direction) { change > 0 } {
      any share in result { share.village == each.name }
    }
  }

  claim if direction is :raised {
    every share in result { share.sacks <= losses_of(past, at).sum() }
  }

  found = replays.filter_map(each => share_of(past, each, at, direction))
  found.sorted_by(share => -share.sacks)
}

fn share_of(past: History, replayed: Replay, at: Size, direction: Direction) -> Share? {
  spec by_year = changes(past, replayed.outcomes, at, direction)
  claim (result is not none) == any change in by_year { change > 0 }
  claim if result is some(share) { share.village == replayed.name and share.adds_up(by_year) }
  claim if result is some(share) and direction is :raised {
    share.sacks <= losses_of(past, at).sum()
  }

  var sacks = 0, this_year = 0
  for change in changes(past, replayed.outcomes, at, direction) {
    this_year = max(change, 0)
    sacks += this_year
  }

  if sacks == 0 { return none }
  Share { village: replayed.name, sacks, this_year }
}

fn help(past: History, names: [Text], at: Size) -> List<Help> {
  var given = List<Help>()
  for helper, village in names {
    days = past.years.sum(year => year.villages[at].days_from[helper])
    if helper != at and days > 0 { given.push(Help { village, days }) }
  }

  given.sorted_by(each => -each.days)
}

fn harvest_given_up(past: History, replays: [Replay], at: Size) -> Int {
  own = replays.first_where(replayed => replayed.builder == at) else return 0
  own.outcomes.sum(year => year[at].harvest)
    - past.years.sum(year => year.villages[at].outcome.harvest)
}
