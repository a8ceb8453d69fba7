// Plays a game again from year 1, under the same floods, without one village's lasting works, or
// without anyone's.
import ./flow
import ./history { History, Outcome, Year }
import ./river { Village }
import ./works { Work }

// Whose lasting works a replay lacks. A village is given by its position.
pub type LeftOut = village(Size) | everyone

fn LeftOut.covers(self, at: Size) -> Bool { self is :everyone or self == :village(at) }

// Returns how every village fares in each year.
pub fn without(past: History, left_out: LeftOut) -> List<List<Outcome>> {
  var villages = past.river.villages(), outcomes = List<List<Outcome>>()
  for year in past.years {
    river = past.river.with_villages(built_up(villages, year, left_out))
    shores = flow.run(river, year.flood).shores
    outcomes.push(shores.map(shore => history.outcome_of(shore)))
    villages = shores.map(shore => works.a_year_later(shore.village, shore.bank_height))
  }

  outcomes
}

// Returns the villages with all that was really built in this year, but the lasting works that
// are left out.
fn built_up(take villages: List<Village>, year: Year, left_out: LeftOut) -> List<Village> {
  require villages.size == year.villages.size
  claim result.size == year.villages.size
  claim every at, village in old villages {
    match left_out {
      :village(builder) => is_replayed(village, result[at], year.villages[at].built, at == builder)
      :everyone => is_replayed(village, result[at], year.villages[at].built, true)
    }
  }

  for at, edit village in villages {
    redo_all(edit village, year.villages[at].built, left_out.covers(at))
  }

  villages
}

fn redo_all(edit village: Village, built: [Work], is_left_out: Bool) {
  claim is_replayed(old village, village, built, is_left_out)

  for work in built {
    if not (is_left_out and work.is_lasting()) { work.redo(edit village) }
  }
}

spec fn times(built: [Work], work: Work) -> Int { built.count(each => each == work) }

// Whether `after` is `before` with these works, or if it's left out, just their repair.
spec fn is_replayed(before: Village, after: Village, built: [Work], is_left_out: Bool) -> Bool {
  raises = if is_left_out { 0 } else { times(built, :raise_bank) }
  moves = if is_left_out { 0 } else { times(built, :move_granary) }
  set_aside = if is_left_out { 0 } else { 3 * times(built, :set_aside_wetland) }
  after.name == before.name
    and after.side == before.side
    and after.homes == before.homes
    and after.bank_wear == (if times(built, :repair_bank) > 0 { 0 } else { before.bank_wear })
    and after.bank_height == min(before.bank_height + 30 * raises, 2_000)
    and (after.granary != before.granary) == (moves % 2 == 1)
    and after.fields == before.fields - set_aside
    and after.wetland == before.wetland + set_aside
}
