// The routes for inviting players to a game's villages.
import codec
import json { Json }
import server/http { Created, Reply, Request, Response, SignedIn }
import server/verbs { Verbs }
import ./access
import ./names
import ./river { Name }
import ./state { database }

pub fn add_routes(edit router: http.Router<Text>) {
  router.write("POST /games/:id/invitations", invite)
  router.write("DELETE /games/:id/invitations", withdraw_invitations)
  router.read("GET /games/:id/players", list)
  router.write("POST /games/:id/players", take_seat)
  router.write("DELETE /games/:id/players/:player", unseat)
}

data PlayerView is Json { id: Text, name: Text, village: Text }
data PlayerList is Json { players: List<PlayerView> }

fn list(caller: SignedIn<Text>, request: Request, id: Str) -> PlayerList {
  database.read(request, state => {
    players = access.viewer_for(state, caller, id).players(state).map(((member_id, seat)) => {
      PlayerView { id: member_id, name: seat.player_name, village: seat.village }
    })

    PlayerList { players }
  })
}

data NewInvitation is Json { village: Name }
data Code is Json { code: Text }

fn invite(caller: SignedIn<Text>, request: Request, id: Str, new: NewInvitation) -> Response {
  code = codec.hex(Random.bytes(16))
  database.write(request, caller, (state, tx) => {
    viewer = access.writer_for(state, tx, id)
    viewer.permit_facilitating()  // A player gets 403, whatever they name.
    village = names.known(names.find(viewer.game(state).river, new.village))
    viewer.invite(edit state, code, village)
    tx.mark_response_secret()
    Created(Code { code }).respond()
  })
}

fn withdraw_invitations(caller: SignedIn<Text>, request: Request, id: Str) -> Response {
  database.write(request, caller, (state, tx) => {
    access.writer_for(state, tx, id).withdraw_invitations(edit state)
    http.empty(204)
  })
}

// A player who is seated already moves to the invitation's village.
fn take_seat(caller: SignedIn<Text>, request: Request, id: Str, sent: Code) -> Response {
  database.write(request, caller, (state, tx) => {
    seat = access.take_seat(edit state, tx, id, sent.code)
    Created(PlayerView { id: tx.user_id, name: seat.player_name, village: seat.village }).respond()
  })
}

// What a player planned stays in the plan, since it's their village's.
fn unseat(caller: SignedIn<Text>, request: Request, id: Str, player: Str) -> Response {
  database.write(request, caller, (state, tx) => {
    access.writer_for(state, tx, id).unseat(edit state, player)
    http.empty(204)
  })
}
