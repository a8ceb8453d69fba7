// The routes for planning a year's projects. Each names its year, so that a request that arrives
// after the flood can't land in the next year's plan.
import error
import json { Json }
import server/http { Created, Reply, Request, Response, SignedIn }
import server/saved_state { Tx }
import server/verbs { Verbs }
import ./access { Viewer }
import ./game { Game }
import ./names
import ./plan { Refusal }
import ./river { Count, Name }
import ./state { State, database }
import ./views
import ./works { Work }

pub fn add_routes(edit router: http.Router<Text>) {
  router.write("POST /games/:id/years/:year/projects", propose)
  router.write("POST /games/:id/years/:year/projects/:number/offers", offer)
  router.write("DELETE /games/:id/years/:year/projects/:number", cancel)
}

pub data Proposal is Json { village: Name, work: Work, days: Count? = none }
pub data Offer is Json { village: Name, days: Count }
pub type Move = propose(Proposal) | offer(number: Int, offer: Offer) | cancel(number: Int)

fn propose(
  caller: SignedIn<Text>,
  request: Request,
  id: Str,
  year: Int,
  new: Proposal,
) -> Response {
  database.write(
    request,
    caller,
    (state, tx) => change_plan(edit state, tx, id, year, :propose(new)),
  )
}

fn offer(
  caller: SignedIn<Text>,
  request: Request,
  id: Str,
  year: Int,
  number: Int,
  new: Offer,
) -> Response {
  database.write(
    request,
    caller,
    (state, tx) => change_plan(edit state, tx, id, year, :offer(number, new)),
  )
}

fn cancel(caller: SignedIn<Text>, request: Request, id: Str, year: Int, number: Int) -> Response {
  database.write(
    request,
    caller,
    (state, tx) => change_plan(edit state, tx, id, year, :cancel(number)),
  )
}

// Reads, checks and saves a game in one change, so that two offers can't both take the same days.
fn change_plan(edit state: State, tx: Tx, id: Str, year: Int, move: Move) -> Response {
  viewer = access.writer_for(state, tx, id)
  var game = viewer.game(state)
  response = play(edit game, viewer, year, move)
  viewer.save(edit state, game)
  response
}

pub fn play(edit game: Game, viewer: Viewer, year: Int, move: Move) -> Response {
  game.check_open(year)
  make_move(edit game, viewer, move) catch Refusal(refusal) { fail explain(refusal) }
}

fn make_move(edit game: Game, viewer: Viewer, move: Move) -> Response {
  match move {
    :propose(new) => {
      found = names.find(game.river, new.village)
      viewer.permit_deciding_for(found)
      number = game.propose(names.known(found), new.work, new.days)
      Created(views.of_project(game.plan.project(number))).respond()
    }
    :offer(number, new) => {
      found = names.find(game.river, new.village)
      viewer.permit_deciding_for(found)
      game.plan.check_has_project(number)  // Its 404 comes before an unknown name's 400.
      game.offer(number, names.known(found), new.days)
      http.json_of(200, views.of_project(game.plan.project(number)))
    }
    :cancel(number) => {
      viewer.permit_deciding_for(game.plan.project(number).village)
      game.cancel(number)
      http.empty(204)
    }
  }
}

fn explain(refusal: Refusal) -> error.Error {
  match refusal {
    :no_such_project => error.not_found()
    :already_planned =>
      error.conflict("That village has planned that work already.", code: "already_planned")
    :impossible(:bank_at_its_highest) =>
      error.conflict("That bank can't go any higher.", code: "bank_at_its_highest")
    :impossible(:bank_is_sound) =>
      error.conflict("That bank needs no repair.", code: "bank_is_sound")
    :impossible(:too_few_fields) =>
      error.conflict("A village keeps half of its land in fields.", code: "too_few_fields")
    :too_few_days(free) =>
      error.conflict("That village can give at most {free} days.", code: "too_few_days")
    :too_many_days(wanted) =>
      error.conflict("That project has room for at most {wanted} days.", code: "too_many_days")
  }
}
