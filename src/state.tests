// These tests break each rule in `State.rules` on purpose. The routes never do, so nothing else
// would notice if a rule were weakened or removed.
import ./plan { Plan }
import ./river { River, Village }
import ./samples { four_villages }
import ./weather

fn add_game(edit state: State, facilitator: Str, id: Str) {
  state.games.put(id, Private(facilitator, Game("Workshop", 7, four_villages())))
}

fn add_seat(edit state: State, id: Str, member: Str, village: Str = "Upton") {
  state.seats.put((id, member), Private("ann", Seat { player_name: member, village }))
}

fn add_invitation(edit state: State, hash: Str, id: Str = "g") {
  state.invitations.put((id, hash), Private("ann", Invitation { village: "Upton" }))
}

fn add_past_year(edit state: State, year: Int, seed: weather.Seed) {
  var game = Game("Workshop", seed, four_villages())
  state.past_years.put(("g", year), Private("ann", game.end_year()))
}

fn seat_eve(edit state: State) {
  state.invitations.remove(("g", "unused"))
  add_seat(edit state, "g", "eve")
}

fn stored_game(state: State) -> Game {
  opened(state.games.get("g") else panic("the game was added"))
}

fn edit_game<E>(edit state: State, change: fn(edit Game) fails E) {
  var game = stored_game(state)
  change(edit game) catch _ { panic("the plan allows this move") }
  state.games.put("g", Private("ann", game))
}

fn rename_game(edit state: State) { edit_game(edit state, game => game.title = "New") }

// Ann facilitates the game "g", in which Bo plays for Upton and Cy for Ferry. Project 1 is Upton's
// bank, with 5 days from Ferry.
fn with_one_game() -> State {
  var state = State {}
  add_game(edit state, "ann", "g")
  edit_game(edit state, game => {
    _ = game.end_year()
    game.plan.offer(game.propose("Upton", :raise_bank, 20), "Ferry", 5)
  })

  add_seat(edit state, "g", "bo")
  add_seat(edit state, "g", "cy", "Ferry")
  add_invitation(edit state, "unused")
  add_past_year(edit state, 1, 7)
  state
}

fn is_allowed(user_id: Str, make_edit: fn(edit State)) -> Bool {
  before = with_one_game()
  var after = copy before, tx = saved_state.fake_tx(user_id, Moment.epoch())
  make_edit(edit after)
  saved_state.run_rules(before, after, edit tx)
  tx.broken_rule is none
}

fn may_change<E>(user_id: Str, change: fn(edit Game) fails E) -> Bool {
  is_allowed(user_id, state => edit_game(edit state, change))
}

test "only those in a game can change it" {
  expect is_allowed("ann", rename_game)
  expect not is_allowed("eve", rename_game)
}

test "a game starts in its first year, on a river that can be played" {
  var game = Game("Workshop", 7, four_villages())
  match each(0..4) {
    0 => game.year = 2
    1 => game.sacks["Upton"] = 1
    2 => _ = game.propose("Upton", :raise_bank, none)
    else => game = Game("Workshop", 7, River { reaches: [] })
  }

  expect not is_allowed("eve", state => state.games.put("h", Private("eve", game)))
}

test "no game is given a title with control characters" {
  (title, is_fine) = each((" Été ", true), ("a\nb", false), ("\u{202e}abc", false))
  started = Private("eve", Game(title, 7, four_villages()))
  expect is_allowed("eve", state => state.games.put("h", started)) == is_fine
  expect may_change("ann", game => game.title = title) == is_fine
}

test "within a year, the valley and the cost of its works stay as they are" {
  who = each("ann", "bo")
  expect not may_change(who, game => game.river.reaches[0].villages[0].bank_height += 1)
  expect not may_change(who, game => game.sacks["Upton"] = 1_000)
  expect not may_change(who, game => game = game.with_seed(8))

  var stronger = four_villages()
  stronger.reaches[0].villages[0].workdays += 1
  expect not may_change(who, game => game.plan = Plan(stronger))

  low = Village { name: "Upton", side: :left, bank_height: 0 }
  expect not may_change(who, game => _ = game.plan.propose(low, :repair_bank))
}

test "a player changes only their own village's projects and days" {
  (who, for_upton, for_ferry) =
    each(("ann", true, true), ("bo", true, false), ("cy", false, true), ("eve", false, false))

  expect may_change(who, game => game.plan.offer(1, "Upton", 19)) == for_upton
  expect may_change(who, game => game.plan.offer(1, "Ferry", 0)) == for_ferry
  expect may_change(who, game => game.plan.cancel(1)) == for_upton
  expect may_change(who, game => _ = game.propose("Ferry", :move_granary, 0)) == for_ferry
  expect may_change(
    who,
    game => game.plan.offer(game.propose("Ferry", :move_granary, 0), "Upton", 1),
  ) == (for_upton and for_ferry)
  expect is_allowed(who, rename_game) == (who == "ann")
  expect not may_change("bo", game => game.year += 1)
}

test "an invitation is withdrawn by the facilitator, or used for its own village" {
  expect is_allowed("ann", state => state.invitations.remove(("g", "unused")))
  expect not is_allowed(each("cy", "eve"), state => state.invitations.remove(("g", "unused")))
  expect not is_allowed("eve", state => {
    state.invitations.remove(("g", "unused"))
    add_seat(edit state, "g", "eve", "Ferry")
  })
}

test "only its facilitator starts or deletes a game, and it stays theirs" {
  expect is_allowed("eve", state => add_game(edit state, "eve", "h"))
  expect not is_allowed("eve", state => add_game(edit state, "ann", "h"))
  expect is_allowed("ann", state => state.remove_game("g"))
  expect not is_allowed(each("bo", "eve"), state => state.games.remove("g"))
  expect not is_allowed(each("ann", "bo", "eve"), state => add_game(edit state, "bo", "g"))
}

test "only the facilitator invites players" {
  expect is_allowed("ann", state => add_invitation(edit state, "new"))
  expect not is_allowed(each("bo", "eve"), state => add_invitation(edit state, "new"))
}

test "a seat takes an invitation, and only its player or facilitator ends it" {
  expect is_allowed("eve", seat_eve) and not is_allowed("ann", seat_eve)
  expect not is_allowed(each("ann", "eve"), state => add_seat(edit state, "g", "eve"))
  expect is_allowed(each("ann", "bo"), state => state.seats.remove(("g", "bo")))
  expect not is_allowed("cy", state => state.seats.remove(("g", "bo")))
}

fn may_end_year(user_id: Str, next: Game, past: PastYear, filed_as: Int = 2) -> Bool {
  is_allowed(user_id, state => {
    state.games.put("g", Private("ann", next))
    state.past_years.put(("g", filed_as), Private("ann", past))
  })
}

test "a year ends with a report on its own plan, river and flood" {
  expect not may_change("ann", game => _ = game.end_year())

  var other = stored_game(with_one_game())
  match each(0..4) {
    0 => other = other.with_seed(8)
    1 => other.plan.cancel(1)
    2 => _ = other.propose("Ferry", :move_granary, 0)
    else => other.river.reaches[0].villages[0].homes += 1
  }

  past = other.end_year()
  other = other.with_seed(7)
  expect not may_end_year("ann", other, past)
}

test "the next year follows from the report" {
  var next = stored_game(with_one_game())
  past = next.end_year()
  match each(0..8) {
    0 => next.year += 1
    1 => next = next.with_seed(8)
    2 => next.sacks["Upton"] += 1
    3 => next.sacks["Nowhere"] = 1
    4 => next.sacks.clear()
    5 => next.river.reaches[0].width += 1
    6 => next.river.reaches[0].villages[0].bank_wear = 0
    else => _ = next.propose("Ferry", :move_granary, none)
  }

  expect not may_end_year("ann", next, past)
}

test "a report is saved only as its year ends" {
  expect not is_allowed(each("ann", "bo"), state => add_past_year(edit state, each(2, 3), 7))

  var game = stored_game(with_one_game())
  past = game.end_year()
  expect not may_end_year("ann", game, past, filed_as: 3)
}

test "the facilitator ends a year, and its report lasts as long as the game" {
  var game = stored_game(with_one_game())
  past = game.end_year()
  expect may_end_year("ann", game, past) and not may_end_year("bo", game, past)
  expect not is_allowed("ann", state => add_past_year(edit state, 1, 8))
  expect not is_allowed("ann", state => state.past_years.remove(("g", 1)))
}

test "a game has at most 200 players and invitations" {
  expect is_allowed("ann", state => for i in 3..200 { add_invitation(edit state, "{i}") })
  expect not is_allowed("ann", state => for i in 3..201 { add_invitation(edit state, "{i}") })
}

test "a member plays in at most 100 games" {
  (count, is_within) = each((99, true), (100, false))
  var before = with_one_game(), tx = saved_state.fake_tx("eve", Moment.epoch())
  for i in 0..count { add_seat(edit before, "{i}", "eve") }
  var after = copy before
  seat_eve(edit after)
  saved_state.run_rules(before, after, edit tx)
  expect (tx.broken_rule is none) == is_within
}

test "a facilitator has at most 100 games" {
  expect is_allowed("ann", state => for i in 1..100 { add_game(edit state, "ann", "{i}") })
  expect not is_allowed("ann", state => for i in 1..101 { add_game(edit state, "ann", "{i}") })
}

test "a change adds or removes no more rows than one game can have" {
  (deleted, is_within) = each((1, true), (2, false))
  var before = with_one_game(), tx = saved_state.fake_tx("ann", Moment.epoch())
  for i in 3..200 { add_invitation(edit before, "{i}") }
  for year in 2..=50 { add_past_year(edit before, year, 7) }
  add_game(edit before, "ann", "h")
  var after = copy before
  for id in ["g", "h"][..deleted] { after.remove_game(id) }
  saved_state.run_rules(before, after, edit tx)
  expect (tx.broken_rule is none) == is_within
}

test "a removed member's games and seats are deleted, and nobody else's are" {
  var state = with_one_game(), tx = saved_state.fake_tx("ann", Moment.epoch())
  add_game(edit state, "eve", "h")
  for member in ["ann", "bo"] { add_seat(edit state, "h", member) }
  while state.clean_up_member(edit tx, "ann") {}
  expect state.games.all().keys() == ["h"] and state.seats.all().keys() == [("h", "bo")]
  expect state.invitations.size() == 0 and state.past_years.size() == 0
}

test "deleting an account doesn't remove all of its games in one change" {
  var state = State {}, tx = saved_state.fake_tx("ann", Moment.epoch())
  for id in 0..100 {
    add_game(edit state, "ann", "{id}")
    for hash in 0..200 { add_invitation(edit state, "{hash}", "{id}") }
  }

  before = copy state
  expect state.clean_up_member(edit tx, "ann")
  saved_state.run_rules(before, state, edit tx)
  expect tx.broken_rule is none
  expect state.games.size() == 99 and state.invitations.size() == 99 * 200
}
