// Plays drawn games in the program and in the model, and compares every number in each reckoning.
import random { Rng }
import ./drawn { Both, play_both, start_both }
import ./game { Game }
import ./model { Tallies, Tally }
import ./reckoning_view
import ./river { River, Village }
import ./samples { ferry, four_villages, one_reach, upton }
import ./weather { Seed }
import ./works

// A village is told its two totals just when they differ, whoever is blamed.
fn expect_told(story: Str, tally: Tally) {
  if tally.lost == tally.lost_with_no_lasting_works {
    expect not story.contains("would have lost")
    return
  }

  expect not story.contains("nothing to tell")
  expect story.ends_with(
    "{tally.name} has lost {tally.lost.with_noun("sack", "sacks")} in all, and would have lost "
      + "{tally.lost_with_no_lasting_works.with_noun("sack", "sacks")} with no lasting works in "
      + "the valley."
  )
}

// `reckon_year` finds its river from the first report, as the server does.
fn no_history() -> History { History { river: River { reaches: [] }, years: [] } }

// Ends a year in both, and returns its reckoning, on which they have to agree.
fn reckon_year(edit both: Both, edit past: History) -> List<Tally> {
  report = both.game.end_year().report
  _ = both.plain.end_year(report.flood.strength_by_day.map(strength => Int(strength)))
  if past.years.is_empty() { past.river = history.first_river(both.game.river, report) }
  past.years.push(history.year_of(report))

  view = reckoning_view.of(past)
  tallies = json.decode<Tallies>(json.encode(view))
  expect tallies == both.plain.reckon(past.years.size)
  for at, tally in tallies.villages { expect_told(view.villages[at].story, tally) }
  tallies.villages
}

// Drawn moves alone seldom finish a project with help from more than one neighbor.
fn pitch_in(edit rng: Rng, edit both: Both) {
  for job in copy both.plain.jobs {
    for place in both.plain.valley.places() {
      days = min(rng.below(12), both.game.plan.project(job.number).days_short())
      expect (both.game.offer(job.number, place.name, days) succeeds)
        == both.plain.offer(job.number, place.name, days)
    }
  }
}

fn drawn_tallies(seed: Seed) -> List<Tally> {
  var past = no_history()
  years = play_both(seed, (both, rng) => {
    if rng.below(2) == 0 { pitch_in(edit rng, edit both) }
    reckon_year(edit both, edit past)
  })

  years.flat_map(tallies => tallies)
}

test "six years' reckonings on a drawn river agree with the plain model" (seed: Seed) {
  set_time_limit(120s)
  _ = drawn_tallies(seed)
}

test "the drawn games have every kind of reckoning that the model is there to check" {
  set_time_limit(120s)
  var tallies = List<Tally>()
  for seed in 0..20 { tallies.append(drawn_tallies(seed)) }
  expect tallies.any(tally => tally.raised_by.any(each => each.village == tally.name))
  expect tallies.any(tally => tally.raised_by.any(each => each.this_year == 0))
  expect tallies.any(tally => {
    tally.raised_by.any(bad => tally.lowered_by.any(good => good.village == bad.village))
  })

  expect tallies.any(tally => tally.raised_by.size > 1)
  expect tallies.any(tally => tally.lowered_by.size > 1)
  expect tallies.any(tally => tally.helped_by.size > 1)
  expect tallies.any(tally => tally.harvest_given_up < 0)
}

// Upton's raise breaks Ferry's bank, which still stands at 19.9 m in Upton's replay.
test "a game can be reckoned when only the real bank had room for a raise" {
  river = one_reach(
    29_000,
    Village { ..upton, fields: 1_000, workdays: 1_000, bank_height: 1_770, bank_wear: 0 },
    Village { ..ferry, workdays: 1_000, bank_height: 1_990, bank_wear: 3 },
  )

  var both = start_both(7, river), past = no_history()
  _ = (
    both.game.propose("Upton", :raise_bank, none),
    both.plain.propose("Upton", :raise_bank, none),
  )
  expect reckon_year(edit both, edit past)[1].raised_by.size == 1
  expect both.game.river.villages()[1].bank_height == 995

  for work in [works.Work.raise_bank, works.Work.repair_bank] {
    _ = (both.game.propose("Ferry", work, none), both.plain.propose("Ferry", work, none))
  }

  expect reckon_year(edit both, edit past)[1].raised_by[0].this_year > 0
}

// Drawn games hardly ever have ties. Here Ferry goes first, and does just what Upton does.
test "ties are in the reports' order" {
  work = each(works.Work.raise_bank, works.Work.set_aside_wetland)
  var game = Game("Twins", 7, four_villages())
  helped = game.propose("Lowfield", :repair_bank, 0)
  for (village, days) in [("Millbrook", 4), ("Ferry", 3), ("Upton", 3)] {
    game.offer(helped, village, days)
  }

  _ = (game.propose("Ferry", work, none), game.propose("Upton", work, none))
  year = history.year_of(game.end_year().report)
  lowfield = make(History { river: four_villages(), years: [year] })[2]
  [first, second] = (lowfield.raised_by + lowfield.lowered_by) else panic("both changed its losses")
  expect first.village == "Upton" and second.village == "Ferry" and first.sacks == second.sacks
  expect lowfield.helped_by.map(each => each.village) == ["Millbrook", "Upton", "Ferry"]
}
