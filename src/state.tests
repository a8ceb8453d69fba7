// These tests break each rule in `State.rules` on purpose. The routes never do, so nothing else
// would notice if a rule were weakened or removed.
import ./samples { four_villages }

fn add_game(edit state: State, facilitator: Str, id: Str) {
  state.games.put(id, Private(facilitator, Game { title: "Workshop", river: four_villages() }))
}

// Ann facilitates the game "g".
fn with_one_game() -> State {
  var state = State {}
  add_game(edit state, "ann", "g")
  state
}

fn is_allowed(user_id: Str, make_edit: fn(edit State)) -> Bool {
  before = with_one_game()
  var after = copy before, tx = saved_state.fake_tx(user_id, Moment.epoch())
  make_edit(edit after)
  saved_state.run_rules(before, after, edit tx)
  tx.broken_rule is none
}

test "only those in a game can change it" {
  expect is_allowed("ann", state => state.games.remove("g"))
  expect not is_allowed("eve", state => state.games.remove("g"))
  expect not is_allowed("eve", state => add_game(edit state, "eve", "g"))
}

test "a game belongs to the member who started it" {
  expect is_allowed("eve", state => add_game(edit state, "eve", "h"))
  expect not is_allowed("eve", state => add_game(edit state, "ann", "h"))
}

test "a facilitator has at most 100 games" {
  expect is_allowed("ann", state => for i in 1..100 { add_game(edit state, "ann", "{i}") })
  expect not is_allowed("ann", state => for i in 1..101 { add_game(edit state, "ann", "{i}") })
}

test "a removed member's games are deleted, and nobody else's are" {
  var state = with_one_game(), tx = saved_state.fake_tx("ann", Moment.epoch())
  add_game(edit state, "eve", "h")
  state.remove_member(edit tx, "ann")
  expect state.games.all().keys() == ["h"]
}
