// The routes for planning a year's projects. Each names its year, so that a request that arrives
// after the flood can't land in the next year's plan.
import error
import json { Json }
import server/http { Created, Reply, Request, Response, SignedIn }
import server/verbs { Verbs }
import ./access { Viewer }
import ./game { Game }
import ./plan { Refusal }
import ./river { Count, Name }
import ./state { database }
import ./views
import ./works { Work }

pub fn add_routes(edit router: http.Router<Text>) {
  router.write("POST /games/:id/years/:year/projects", propose)
  router.write("POST /games/:id/years/:year/projects/:number/offers", offer)
  router.write("DELETE /games/:id/years/:year/projects/:number", cancel)
}

data Proposal is Json { village: Name, work: Work, days: Count? = none }

fn propose(
  caller: SignedIn<Text>,
  request: Request,
  id: Str,
  year: Int,
  new: Proposal,
) -> Response {
  change_plan(caller, request, id, year, (game, viewer) => {
    viewer.permit_deciding_for(new.village)
    number = game.propose(new.village, new.work, new.days)
    Created(views.of_project(game.plan.project(number))).respond()
  })
}

data Offer is Json { village: Name, days: Count }

fn offer(
  caller: SignedIn<Text>,
  request: Request,
  id: Str,
  year: Int,
  number: Int,
  new: Offer,
) -> Response {
  change_plan(caller, request, id, year, (game, viewer) => {
    viewer.permit_deciding_for(new.village)
    game.offer(number, new.village, new.days)
    http.json_of(200, views.of_project(game.plan.project(number)))
  })
}

fn cancel(caller: SignedIn<Text>, request: Request, id: Str, year: Int, number: Int) -> Response {
  change_plan(caller, request, id, year, (game, viewer) => {
    viewer.permit_deciding_for(game.plan.project(number).village)
    game.cancel(number)
    http.empty(204)
  })
}

// Reads, checks and saves a game in one change, so that two offers can't both take the same days.
fn change_plan(
  caller: SignedIn<Text>,
  request: Request,
  id: Str,
  year: Int,
  change: pure fn(edit Game, Viewer) -> Response fails Refusal | error.Error,
) -> Response {
  database.write(request, caller, (state, tx) => {
    viewer = access.writer_for(state, tx, id)
    var game = viewer.game(state)
    game.check_open(year)
    response = change(edit game, viewer) catch Refusal(refusal) { fail explain(refusal) }
    viewer.save(edit state, game)
    response
  })
}

fn explain(refusal: Refusal) -> error.Error {
  match refusal {
    :no_such_village => error.bad_request("No village has that name.", code: "no_such_village")
    :no_such_project => error.not_found()
    :already_planned =>
      error.conflict("That village has planned that work already.", code: "already_planned")
    :impossible(:bank_at_its_highest) =>
      error.conflict("That bank can't go any higher.", code: "bank_at_its_highest")
    :impossible(:bank_is_sound) =>
      error.conflict("That bank needs no repair.", code: "bank_is_sound")
    :impossible(:too_few_fields) =>
      error.conflict("A village keeps half of its land in fields.", code: "too_few_fields")
    :too_few_days(free) =>
      error.conflict("That village can give at most {free} days.", code: "too_few_days")
    :too_many_days(wanted) =>
      error.conflict("That project has room for at most {wanted} days.", code: "too_many_days")
  }
}
