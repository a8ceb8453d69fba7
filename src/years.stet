// The routes for sending a year's flood, and for reading its report.
import server/http { Created, Reply, Request, Response, SignedIn }
import server/verbs { Verbs }
import ./access
import ./report_view { ReportView }
import ./state { database }

pub fn add_routes(edit router: http.Router<Text>) {
  router.write("POST /games/:id/years/:year/flood", flood)
  router.read("GET /games/:id/years/:year/report", show_report)
}

// The path names the year, so a request that's sent twice can't bring next year's flood too.
fn flood(caller: SignedIn<Text>, request: Request, id: Str, year: Int) -> Response {
  database.write(request, caller, (state, tx) => {
    viewer = access.writer_for(state, tx, id)
    viewer.permit_facilitating()
    var game = viewer.game(state)
    game.check_open(year)
    past = game.end_year()
    viewer.save(edit state, game)
    viewer.record(edit state, year, past)
    Created(report_view.of(year, past)).respond()
  })
}

fn show_report(caller: SignedIn<Text>, request: Request, id: Str, year: Int) -> ReportView {
  database.read(request, state => {
    report_view.of(year, access.viewer_for(state, caller, id).past_year(state, year))
  })
}
