// Who may do what. Handlers look inside rows only through these functions, and don't test the
// caller themselves.
import error
import server/http
import server/private_rows { Reader }
import ./game { Game }
import ./state { State }

// Someone who is in a game. The fields are private, so that handlers can't read a row themselves.
pub check Viewer { reader: Reader, game_id: Text }

// An outsider gets 404, as if the game didn't exist.
pub fn viewer_for(state: State, caller: http.SignedIn<Text>, game_id: Str) -> Viewer {
  claim if succeeds {
    result.game_id == game_id and state.is_facilitator(caller.id, game_id)
  }

  stored = error.found(state.games.get(game_id))
  if stored.owner != caller.id { fail error.not_found() }
  Viewer { reader: private_rows.read_as(stored.owner), game_id }
}

pub fn Viewer.game(self, state: State) -> Game {
  error.found(error.found(state.games.get(@game_id)).read(@reader))
}
