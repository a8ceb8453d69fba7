// The routes for starting games and looking at them.
import error
import json { Json }
import server/http { Created, Reply, Request, Response, SignedIn }
import server/private_rows { Private }
import server/verbs { Verbs }
import ./access
import ./game { Game, Title }
import ./river { Flaw, River }
import ./state { database }
import ./views { GameView }
import ./weather { Seed, max_seed }

pub fn add_routes(edit router: http.Router<Text>) {
  router.write("POST /games", create)
  router.read("GET /games/:id", show)
}

data NewGame is Json { title: Title, river: River, seed: Seed? = none }

fn create(caller: SignedIn<Text>, request: Request, new: NewGame) -> Response {
  if new.river.flaw() is some(flaw) { fail error.bad_request(explain(flaw), code: "{flaw}") }
  database.write(request, caller, (state, tx) => {
    id = tx.new_id()
    game = Game(new.title, new.seed else Random.below(max_seed + 1), new.river)
    state.games.insert(id, Private(tx.user_id, game))
    Created(views.of_game(id, game, access.viewer_for(state, caller, id))).respond()
  })
}

fn explain(flaw: Flaw) -> error.Sentence {
  match flaw {
    :too_long => "A river has at most 12 reaches."
    :too_few_villages => "A river needs at least two villages."
    :repeated_name => "Each village needs a name of its own."
    :no_water => "At least one reach needs an inflow."
  }
}

fn show(caller: SignedIn<Text>, request: Request, id: Str) -> GameView {
  database.read(request, state => {
    viewer = access.viewer_for(state, caller, id)
    views.of_game(id, viewer.game(state), viewer)
  })
}
