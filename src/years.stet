// The routes for previewing and sending a year's flood, and for reading its report and its
// reckoning.
import error
import json { Json }
import server/http { Created, Reply, Request, Response, SignedIn }
import server/verbs { Verbs }
import ./access { Viewer }
import ./game
import ./history { History }
import ./reckoning_view { ReckoningView }
import ./report_view { PreviewView, ReportView }
import ./state { State, database }
import ./weather

pub fn add_routes(edit router: http.Router<Text>) {
  router.read("GET /games/:id/years/:year/preview", show_preview)
  router.write("POST /games/:id/years/:year/flood", flood)
  router.read("GET /games/:id/years/:year/report", show_report)
  router.read("GET /games/:id/years/:year/reckoning", show_reckoning)
}

pub type FloodYear = Int where 1 <= it <= game.last_year

// An empty `flood` is refused, and isn't taken for the average one.
data Trial { flood: FloodYear? = none }
Trial is http.Query { null_is_none = false }

fn show_preview(
  caller: SignedIn<Text>,
  request: Request,
  id: Str,
  year: Int,
  trial: Trial,
) -> PreviewView {
  database.read(request, state => previewed(state, caller, id, year, trial.flood))
}

pub fn previewed(
  state: State,
  caller: SignedIn<Text>,
  id: Str,
  year: Int,
  flood_year: FloodYear?,
) -> PreviewView {
  // Only the facilitator is shown a flood that hasn't come.
  claim if succeeds and flood_year is some(chosen) and chosen >= year {
    state.is_facilitator(caller.id, id)
  }

  viewer = access.viewer_for(state, caller, id)
  game = viewer.game(state)
  game.check_open(year)
  tried = if flood_year is some(chosen) {
    viewer.flood_of(state, game, chosen)
  } else {
    weather.average_flood
  }

  report_view.of_preview(year, game.preview(tried))
}

data NoFields is Json {}

// A flood can't be undone, so it isn't sent for someone who may have meant only to try one. Typed
// inputs can't say this, since they need a body, and ignore a query's unknown names.
fn check_asks_for_nothing_else(request: Request, body: [u8]) {
  refusal = error.bad_request("A flood takes no fields or query. To try one, ask for a preview.")
  if request.target().contains("?") { fail refusal }
  if body.is_empty() { return }
  _ = json.decode_strict<NoFields>(body) catch _ { fail refusal }
}

// The path names the year, so a request that's sent twice can't bring next year's flood too.
fn flood(
  caller: SignedIn<Text>,
  request: Request,
  id: Str,
  year: Int,
  body: http.Body,
) -> Response {
  claim before game.Game.end_year(_) { check_asks_for_nothing_else returned _ }

  check_asks_for_nothing_else(request, body.bytes)
  database.write(request, caller, (state, tx) => {
    viewer = access.writer_for(state, tx, id)
    viewer.permit_facilitating()
    var game = viewer.game(state)
    game.check_open(year)
    past = game.end_year()
    viewer.save(edit state, game)
    viewer.record(edit state, year, past)
    Created(report_view.of(year, past)).respond()
  })
}

fn show_report(caller: SignedIn<Text>, request: Request, id: Str, year: Int) -> ReportView {
  database.read(request, state => {
    report_view.of(year, access.viewer_for(state, caller, id).past_year(state, year))
  })
}

fn show_reckoning(caller: SignedIn<Text>, request: Request, id: Str, year: Int) -> ReckoningView {
  past = database.read(
    request,
    state => history_until(state, access.viewer_for(state, caller, id), year),
  )
  request.compute(() => reckoning_view.of(past))
}

// The last year is read first, so that this fails just as reading its report would.
fn history_until(state: State, viewer: Viewer, year: Int) -> History {
  last = history.year_of(viewer.past_year(state, year).report)
  var years = List<history.Year>()
  for earlier in 1..year {
    years.push(history.year_of(viewer.past_year(state, earlier).report))
  }

  years.push(last)
  river = history.first_river(viewer.game(state).river, viewer.past_year(state, 1).report)
  History { river, years }
}
