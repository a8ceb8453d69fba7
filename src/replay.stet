// Plays a game again from year 1, under the same floods, without one village's lasting works.
import ./flow
import ./history { History, Outcome, Year }
import ./river { River, Village }
import ./works { Work }

// Returns how every village fares in each year. `builder` is the position of the village whose
// works are left out.
pub fn without(past: History, builder: Size) -> List<List<Outcome>> {
  var river = copy past.river, outcomes = List<List<Outcome>>()
  for year in past.years {
    shores = flow.run(built_up(river, year, builder), year.flood).shores
    outcomes.push(shores.map(shore => history.outcome_of(shore)))
    river =
      river.with_villages(shores.map(shore => works.a_year_later(shore.village, shore.bank_height)))
  }

  outcomes
}

// Returns the river with all that was really built in this year, but the builder's lasting works.
fn built_up(river: River, year: Year, builder: Size) -> River {
  var villages = river.villages()
  for at, edit village in villages {
    for work in year.villages[at].built {
      if at != builder or not work.is_lasting() { work.redo(edit village) }
    }
  }

  river.with_villages(villages)
}
