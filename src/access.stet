// Who may do what. Handlers look inside rows only through these functions, and don't test the
// caller themselves.
import codec
import error
import settings { Secret }
import sha256
import server/http
import server/private_rows { Private, Reader }
import server/saved_state { Tx }
import ./game { Game, PastYear }
import ./state { Invitation, Seat, State }
import ./weather { Flood }

// Who may start a game: any member, or only one who sends the agency's key.
pub type Door { key: Secret? }

pub fn Door.from_settings() -> Door {
  claim if succeeds {
    any Env.get(name) returned set {
      name == "FACILITATOR_KEY" and result.key.map(key => key.expose()) == set
    }
  }

  // `settings.secret` and `settings.has` take an empty key for none, which would open the door.
  key = Env.get("FACILITATOR_KEY") else return Door { key: none }
  if key.char_count() < 16 {
    fail settings.invalid("FACILITATOR_KEY", "it needs at least 16 characters")
  }

  Door { key: Secret.of(key) }
}

pub fn Door.permit_starting(self, sent: Text?) {
  claim succeeds == (@key is not some(key) or sent is some(text) and text == key.expose())

  key = @key else return
  if sent is some(text) and sha256.constant_time_eq(text, key.expose()) { return }
  fail error.forbidden(
    "Starting a game here takes a key. Ask whoever runs the server.",
    code: "not_approved",
  )
}

type Role = facilitator | player(village: Text)

// Someone who is in a game. The fields are private, so that handlers can't test a role or read a
// row themselves.
pub check Viewer { reader: Reader, game_id: Text, member_id: Text, role: Role }

// An outsider gets 404, as if the game didn't exist.
pub fn viewer_for(state: State, caller: http.SignedIn<Text>, game_id: Str) -> Viewer {
  claim if succeeds { result.is_for(state, caller.id, game_id) }

  admit(state, caller.id, game_id)
}

// The same, for whoever a change is for. Use this in a change, so that the rules' proofs know that
// it's the member whom they're about.
pub fn writer_for(state: State, tx: Tx, game_id: Str) -> Viewer {
  claim if succeeds { result.is_for(state, tx.user_id, game_id) }

  admit(state, tx.user_id, game_id)
}

spec fn Viewer.is_for(self, state: State, member_id: Str, game_id: Str) -> Bool {
  @game_id == game_id
    and @member_id == member_id
    and state.is_in_game(member_id, game_id)
    and (@role is :facilitator) == state.is_facilitator(member_id, game_id)
}

fn admit(state: State, member_id: Str, game_id: Str) -> Viewer {
  facilitator = error.found(state.games.get(game_id)).owner
  reader = private_rows.read_as(facilitator)
  role: Role = if facilitator == member_id {
    :facilitator
  } else {
    :player(error.found(error.found(state.seats.get((game_id, member_id))).read(reader)).village)
  }

  Viewer { reader, game_id, member_id, role }
}

// Returns none for the facilitator.
pub fn Viewer.village(self) -> Text? {
  if @role is :player(village) { village } else { none }
}

pub fn Viewer.permit_facilitating(self) {
  claim succeeds == (@role is :facilitator)

  if @role is not :facilitator {
    fail error.forbidden("Only the facilitator can do that.", code: "not_the_facilitator")
  }
}

// `village` is none for a name that's no village's, and so isn't a player's own.
pub fn Viewer.permit_deciding_for(self, village: Str?) {
  claim succeeds == (@role is :facilitator or village is some(name) and @role == :player(name))

  if @role is :player(own) and village != own {
    fail error.forbidden("You don't play for that village.", code: "not_your_village")
  }
}

// The reader opens all of a facilitator's games, so each function that reads a row claims that it's
// this game's.
spec fn Viewer.finds<T>(self, stored: Private<T>?, row: T) -> Bool {
  stored is some(found) and found.read(@reader) is some(inside) and identical(inside, row)
}

pub fn Viewer.game(self, state: State) -> Game {
  error.found(error.found(state.games.get(@game_id)).read(@reader))
}

// On `game` itself, this claim stops the rule on a year's ending from being proved.
pub proof fn a_viewer_opens_their_own_game(viewer: Viewer, state: State) {
  claim if viewer.game(state) returns opened {
    viewer.finds(state.games.row(viewer.game_id), opened)
  }
}

pub fn Viewer.save(self, edit state: State, take game: Game) {
  state.games.put(@game_id, Private(@reader.owner, game))
}

pub fn Viewer.past_year(self, state: State, year: Int) -> PastYear {
  claim if succeeds { @finds(state.past_years.row((@game_id, year)), result) }

  error.found(error.found(state.past_years.get((@game_id, year))).read(@reader))
}

pub fn Viewer.record(self, edit state: State, year: Int, take past: PastYear) {
  claim @finds(state.past_years.row((@game_id, year)), past)

  state.past_years.insert((@game_id, year), Private(@reader.owner, past))
}

// The seed foretells every flood, so players don't see it.
pub fn Viewer.seed_of(self, game: Game) -> Int? {
  if @role is :facilitator { game.reveal_seed() } else { none }
}

// A game's flood of any year. One that has come is read from its report, so that a player's answer
// never depends on the seed.
pub fn Viewer.flood_of(self, state: State, game: Game, year: Int) -> Flood {
  if year < game.year { @past_year(state, year).report.flood } else { @foresee(game, year) }
}

// A claim in main.stet lets this work out a flood that hasn't been sent.
pub fn Viewer.foresee(self, game: Game, year: Int) -> Flood {
  claim succeeds == (@role is :facilitator)

  seed = @seed_of(game) else fail error.forbidden(
    "Only the facilitator can try a flood that hasn't come yet.",
    code: "not_the_facilitator",
  )

  weather.flood_of(seed, year)
}

// Each player's member id and seat.
pub fn Viewer.players(self, state: State) -> List<(Text, Seat)> {
  claim if succeeds {
    every player in result { @finds(state.seats.row((@game_id, player.0)), player.1) }
  }

  var players = List<(Text, Seat)>()
  for ((_, member_id), stored) in state.seats.all().under(@game_id).to_list() {
    players.push((member_id, error.found(stored.read(@reader))))
  }

  players
}

fn invitation_key(game_id: Str, code: Str) -> (Text, Text) {
  (game_id, codec.hex(sha256.sha256(code)))
}

pub fn Viewer.invite(self, edit state: State, code: Str, village: Str) {
  @permit_facilitating()
  state.invitations.insert(
    invitation_key(@game_id, code),
    Private(@reader.owner, Invitation { village }),
  )
}

pub fn Viewer.withdraw_invitations(self, edit state: State) {
  @permit_facilitating()
  _ = state.invitations.remove_range(:under(@game_id))
}

// Seats whoever the change is for, and uses up their invitation. This is the only row that someone
// outside a game can open, and a wrong code gets 404, as if the game didn't exist.
pub fn take_seat(edit state: State, tx: Tx, game_id: Str, code: Str) -> Seat {
  key = invitation_key(game_id, code)
  stored = error.found(state.invitations.get(key))
  if stored.owner == tx.user_id {
    fail error.conflict("The facilitator plays for every village.", code: "is_the_facilitator")
  }

  village = error.found(stored.read(private_rows.read_as(stored.owner))).village
  seat = Seat { player_name: error.found(tx.members.get(tx.user_id)).name, village }
  state.invitations.remove(key)
  state.seats.put((game_id, tx.user_id), Private(stored.owner, seat))
  seat
}

// A player may leave, and the facilitator may remove anyone. That also withdraws the unused
// invitations, or a player who had seen a spare code could come straight back.
pub fn Viewer.unseat(self, edit state: State, member_id: Str) {
  if member_id != @member_id { @withdraw_invitations(edit state) }
  if not state.seats.has((@game_id, member_id)) { fail error.not_found() }
  state.seats.remove((@game_id, member_id))
}
