// The stored data, and the rules that every change to it has to pass.
part rules

import server/private_rows { Private }
import server/saved_state { Tx }
import server/store
import ./game { Game, PastYear }

// A player's place in a game.
pub data Seat { player_name: Text, village: Text }

// The right to take one seat.
pub data Invitation { village: Text }

// Every row's owner is its game's facilitator. Rows are opened only through access.stet.
pub type State {
  pub games: store.Table<Text, Private<Game>, store.InMemory, GameIndexes> = store.Table(),

  // By game and member.
  pub seats: store.Table<(Text, Text), Private<Seat>, store.InMemory, SeatIndexes> = store.Table(),

  // By game and the hash of a code.
  pub invitations: store.Table<(Text, Text), Private<Invitation>> = store.Table(),

  // By game and year. One facilitator's reports can take gigabytes.
  pub past_years: store.Table<(Text, Int), Private<PastYear>, store.OnDisk> = store.Table(),
}

pub State is store.Tables

pub data GameIndexes { facilitator: store.Index<Text> }

pub GameIndexes is store.Indexes<Text, Private<Game>> {
  fn add_keys(edit self, _id: Text, stored: Private<Game>) { @facilitator.add(stored.owner) }
}

pub data SeatIndexes { member: store.Index<Text> }

pub SeatIndexes is store.Indexes<(Text, Text), Private<Seat>> {
  fn add_keys(edit self, key: (Text, Text), _stored: Private<Seat>) { @member.add(key.1) }
}

pub const database = saved_state.Database<State>.new()

pub fn State.is_facilitator(self, member: Str, game_id: Str) -> Bool {
  @games.get(game_id) is some(stored) and stored.owner == member
}

pub fn State.is_in_game(self, member: Str, game_id: Str) -> Bool {
  @is_facilitator(member, game_id) or @seats.has((game_id, member))
}

pub fn State.games_of(self, member: Str) -> List<Text> {
  @games.all_with_key(it => it.facilitator, member).keys()
    + @seats.all_with_key(it => it.member, member).keys().map(((id, _)) => id)
}

pub fn State.remove_game(edit self, id: Str) {
  // A new table won't compile until it's listed here.
  State { games: _, seats: _, invitations: _, past_years: _ } = self
  @games.remove(id)
  _ = @seats.remove_range(:under(id))
  _ = @invitations.remove_range(:under(id))
  _ = @past_years.remove_range(:under(id))
}

// Deletes one of a removed member's games, or once those are gone, their seats in other people's.
// The library calls it as that member, in a new change each time, until it returns false.
pub fn State.clean_up_member(edit self, edit tx: Tx, _member_id: Str) -> Bool {
  if @games.all_with_key(it => it.facilitator, tx.user_id).keys() is [id, ..] {
    @remove_game(id)
    return true
  }

  for key in @seats.all_with_key(it => it.member, tx.user_id).keys() { @seats.remove(key) }
  false
}

pub State is saved_state.Stored {
  keeps_members = true

  // Whoever loses a seat can't get that game's replies again by repeating an idempotency key.
  fn add_to_change(before: State, edit after: State, edit tx: Tx) {
    _ = after.seats.all_changes(before.seats, ((_, member), _, new_row) => {
      if new_row is none { tx.withhold_stored_responses(member) }
      true
    })
  }

  // The rules, by subject. To add one, list it under its subject, write the function that judges it
  // in rules.stet, and break it on purpose in state.tests. Its `proved require` has to be here too,
  // since only this function's are proved of the routes.
  fn rules(before: State, after: State, edit tx: Tx) {
    // A new table won't compile until it's listed here.
    State { games: _, seats: _, invitations: _, past_years: _ } = after

    // Access
    kept_only_insiders =
      tx.keeps_rule("only those in a game can change it", only_insiders(before, after, tx.user_id))
    proved require kept_only_insiders

    kept_true_owner = tx.keeps_rule(
      "only its facilitator starts or deletes a game, and it stays theirs",
      keeps_its_owner(before, after, tx.user_id),
    )
    proved require kept_true_owner

    kept_own_village = tx.keeps_rule(
      "a player changes only their own village's projects and days",
      only_own_village(before, after, tx.user_id),
    )
    proved require kept_own_village

    // Setting a game up
    kept_starts_fresh = tx.keeps_rule(
      "a game starts in its first year, on a river that can be played",
      starts_fresh(before, after),
    )
    proved require kept_starts_fresh

    kept_titles_print =
      tx.keeps_rule("no game is given a title with control characters", titles_print(before, after))
    proved require kept_titles_print

    // Seats
    kept_facilitator_invites = tx.keeps_rule(
      "only the facilitator invites players",
      facilitator_invites(before, after, tx.user_id),
    )
    proved require kept_facilitator_invites

    kept_fairly_seated = tx.keeps_rule(
      "a seat takes an invitation, and only its player or facilitator ends it",
      is_fairly_seated(before, after, tx.user_id),
    )
    proved require kept_fairly_seated

    kept_used_as_meant = tx.keeps_rule(
      "an invitation is withdrawn by the facilitator, or used for its own village",
      is_used_as_meant(before, after, tx.user_id),
    )
    proved require kept_used_as_meant

    // Years
    kept_stands_still = tx.keeps_rule(
      "within a year, the valley and the cost of its works stay as they are",
      stands_still(before, after),
    )
    proved require kept_stands_still

    kept_history_is_fixed = tx.keeps_rule(
      "the facilitator ends a year, and its report lasts as long as the game",
      history_is_fixed(before, after, tx.user_id),
    )
    proved require kept_history_is_fixed

    kept_is_reported = tx.keeps_rule(
      "a year ends with its own report, and the next follows from that",
      is_reported(before, after),
    )
    proved require kept_is_reported

    kept_ends_its_year =
      tx.keeps_rule("a report is saved only as its year ends", ends_its_year(before, after))
    proved require kept_ends_its_year

    // Limits, which are only guarded. Their names and messages repeat the constants in rules.stet.
    tx.guard_rule(
      "a game has at most 200 players and invitations",
      has_room(before, after),
      message: "That game is full.",
    )

    tx.guard_rule(
      "a member plays in at most 100 games",
      plays_few_games(before, after),
      message: "You play in 100 games already. Leave one first.",
    )

    tx.guard_rule(
      "a facilitator has at most 100 games",
      facilitates_few_games(before, after),
      message: "You have 100 games already. Delete one first.",
    )

    tx.guard_rule(
      "a change adds or removes no more rows than one game can have",
      is_small(before, after),
    )
  }
}
