// The routes for starting games and looking at them.
import json { Json }
import server/http { Created, Reply, Request, Response, SignedIn }
import server/private_rows { Private }
import server/verbs { Verbs }
import ./access
import ./game { Game, Title }
import ./state { database }

pub fn add_routes(edit router: http.Router<Text>) {
  router.write("POST /games", create)
  router.read("GET /games/:id", show)
}

data NewGame is Json { title: Title }
data GameView is Json { id: Text, title: Text }

fn create(caller: SignedIn<Text>, request: Request, new: NewGame) -> Response {
  database.write(request, caller, (state, tx) => {
    id = tx.new_id()
    state.games.insert(id, Private(tx.user_id, Game { title: new.title }))
    Created(GameView { id, title: new.title }).respond()
  })
}

fn show(caller: SignedIn<Text>, request: Request, id: Str) -> GameView {
  database.read(request, state => {
    GameView { id, title: access.viewer_for(state, caller, id).game(state).title }
  })
}
