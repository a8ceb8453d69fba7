// Adds up what each village's lasting works have cost and saved the others, by comparing every real
// year with the same year in its replay.
import json { Json }
import ./history { History, Outcome }
import ./replay

// By how much one village's works changed another's losses, in all the years that they changed them
// in the same direction. `this_year` is the last year's part.
pub data Share is Json { village: Text, sacks: Int, this_year: Int }

pub data Help is Json { village: Text, days: Int }

// Each list has the largest first.
pub data Balance {
  name: Text,
  has_lasting_works: Bool,
  raised_by: List<Share>,
  lowered_by: List<Share>,
  helped_by: List<Help>,
  harvest_given_up: Int,
}

data Replay { builder: Size, name: Text, outcomes: List<List<Outcome>> }

// Returns each village's balance, in the reports' order.
pub fn make(past: History) -> List<Balance> {
  names = past.river.villages().map(village => village.name)
  var replays = List<Replay>()
  for builder, name in names {
    if has_lasting_works(past, builder) {
      replays.push(Replay { builder, name, outcomes: replay.without(past, builder) })
    }
  }

  List.filled_by(names.size, at => Balance {
    name: names[at],
    has_lasting_works: has_lasting_works(past, at),
    raised_by: shares(past, replays, at, :raised),
    lowered_by: shares(past, replays, at, :lowered),
    helped_by: help(past, names, at),
    harvest_given_up: harvest_given_up(past, replays, at),
  })
}

fn has_lasting_works(past: History, at: Size) -> Bool {
  past.years.any(year => year.villages[at].built.any(work => work.is_lasting()))
}

type Direction = raised | lowered

fn shares(past: History, replays: [Replay], at: Size, direction: Direction) -> List<Share> {
  all = replays.map(replayed => share(past, replayed, at, direction))
  all.filter(each => each.sacks > 0).sorted_by(each => -each.sacks)
}

// A year that went the other way counts as 0, so good years never cancel bad ones.
fn share(past: History, replayed: Replay, at: Size, direction: Direction) -> Share {
  var sacks = 0, this_year = 0
  for done, year in past.years {
    added = year.villages[at].outcome.lost - replayed.outcomes[done][at].lost
    this_year = max(if direction is :raised { added } else { -added }, 0)
    sacks += this_year
  }

  Share { village: replayed.name, sacks, this_year }
}

fn help(past: History, names: [Text], at: Size) -> List<Help> {
  var given = List<Help>()
  for helper, village in names {
    days = past.years.sum(year => year.villages[at].days_from[helper])
    if helper != at and days > 0 { given.push(Help { village, days }) }
  }

  given.sorted_by(each => -each.days)
}

fn harvest_given_up(past: History, replays: [Replay], at: Size) -> Int {
  own = replays.first_where(replayed => replayed.builder == at) else return 0
  own.outcomes.sum(year => year[at].harvest)
    - past.years.sum(year => year.villages[at].outcome.harvest)
}
