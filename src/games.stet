// The routes for starting, finding and deleting games.
import error
import json { Json }
import settings
import server/http { Created, Reply, Request, Response, SignedIn }
import server/private_rows { Private }
import server/verbs { Verbs }
import ./access { Door }
import ./game { Game, Title }
import ./river { Flaw, River }
import ./state { State, database }
import ./views { GameView }
import ./weather { Seed, max_seed }

pub fn add_routes(edit router: http.Router<Text>) {
  router.write("POST /games", create)
  router.read("GET /games", list)
  router.read("GET /games/:id", show)
  router.write("DELETE /games/:id", delete)
}

// Title itself can't be this strict, or some saved games couldn't be read.
type NewTitle = Title where game.is_printable(it), "can't have control characters"

// `key` can be any JSON, since a server that has no key ignores it.
data NewGame is Json {
  title: NewTitle,
  river: River,
  seed: Seed? = none,
  key: json.RawJson? = none,
}

fn NewGame.key_text(self) -> Text? { json.try_decode<Text>((try @key).text()) }

fn create(caller: SignedIn<Text>, request: Request, new: NewGame) -> Response {
  claim before Game.new(_, _, _) {
    any Door.permit_starting(_, sent) returned _ { sent == new.key_text() }
  }

  // This comes before the write, so that it applies to a repeat, and holds up no other writer.
  settings.Given<Door>.get().permit_starting(new.key_text())
  database.write(request, caller, (state, tx) => {
    if new.river.flaw() is some(flaw) { fail error.bad_request(explain(flaw), code: "{flaw}") }
    id = tx.new_id()
    game = Game(new.title, new.seed else Random.below(max_seed + 1), new.river)
    state.games.insert(id, Private(tx.user_id, game))
    Created(views.of_game(id, game, access.writer_for(state, tx, id))).respond()
  })
}

fn explain(flaw: Flaw) -> error.Sentence {
  match flaw {
    :too_long => "A river has at most 12 reaches."
    :too_few_villages => "A river needs at least two villages."
    :repeated_name => "Each village needs a name of its own."
    :no_water => "At least one reach needs an inflow."
  }
}

fn show(caller: SignedIn<Text>, request: Request, id: Str) -> GameView {
  database.read(request, state => shown(state, caller, id))
}

pub fn shown(state: State, caller: SignedIn<Text>, id: Str) -> GameView {
  viewer = access.viewer_for(state, caller, id)
  views.of_game(id, viewer.game(state), viewer)
}

pub data Listed is Json { id: Text, title: Text, year: Int, your_village: Text? }
data GameList is Json { games: List<Listed> }

// The games that the caller facilitates, and then those that they play in.
fn list(caller: SignedIn<Text>, request: Request) -> GameList {
  database.read(request, state => {
    GameList { games: state.games_of(caller.id).map(id => listed(state, caller, id)) }
  })
}

pub fn listed(state: State, caller: SignedIn<Text>, id: Str) -> Listed {
  viewer = access.viewer_for(state, caller, id)
  game = viewer.game(state)
  Listed { id, title: game.title, year: game.year, your_village: viewer.village() }
}

fn delete(caller: SignedIn<Text>, request: Request, id: Str) -> Response {
  database.write(request, caller, (state, tx) => {
    access.writer_for(state, tx, id).permit_facilitating()
    state.remove_game(id)
    http.empty(204)
  })
}
