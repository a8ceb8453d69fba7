// The stored data, and the rules that every change to it has to pass.
import server/private_rows { Private }
import server/saved_state { Tx }
import server/store
import ./game { Game, PastYear }

// A player's place in a game.
pub data Seat { player_name: Text, village: Text }

// The right to take one seat.
pub data Invitation { village: Text }

// Every row's owner is its game's facilitator. Rows are opened only through access.stet.
pub type State {
  pub games: store.Table<Text, Private<Game>, store.InMemory, GameIndexes> = store.Table(),

  // By game and member.
  pub seats: store.Table<(Text, Text), Private<Seat>, store.InMemory, SeatIndexes> = store.Table(),

  // By game and the hash of a code.
  pub invitations: store.Table<(Text, Text), Private<Invitation>> = store.Table(),

  // By game and year. One facilitator's reports can take gigabytes.
  pub past_years: store.Table<(Text, Int), Private<PastYear>, store.OnDisk> = store.Table(),
}

pub State is store.Tables

pub data GameIndexes { facilitator: store.Index<Text> }

pub GameIndexes is store.Indexes<Text, Private<Game>> {
  fn add_keys(edit self, _id: Text, stored: Private<Game>) { @facilitator.add(stored.owner) }
}

pub data SeatIndexes { member: store.Index<Text> }

pub SeatIndexes is store.Indexes<(Text, Text), Private<Seat>> {
  fn add_keys(edit self, key: (Text, Text), _stored: Private<Seat>) { @member.add(key.1) }
}

pub const database = saved_state.Database<State>.new()

pub fn State.is_facilitator(self, member: Str, game_id: Str) -> Bool {
  @games.get(game_id) is some(stored) and stored.owner == member
}

pub fn State.is_in_game(self, member: Str, game_id: Str) -> Bool {
  @is_facilitator(member, game_id) or @seats.has((game_id, member))
}

pub fn State.games_of(self, member: Str) -> List<Text> {
  @games.all_with_key(it => it.facilitator, member).keys()
    + @seats.all_with_key(it => it.member, member).keys().map(((id, _)) => id)
}

pub fn State.remove_game(edit self, id: Str) {
  // A new table won't compile until it's listed here.
  State { games: _, seats: _, invitations: _, past_years: _ } = self
  @games.remove(id)
  _ = @seats.remove_range(:under(id))
  _ = @invitations.remove_range(:under(id))
  _ = @past_years.remove_range(:under(id))
}

// Deletes one of a removed member's games, or once those are gone, their seats in other people's.
// The library calls it as that member, in a new change each time, until it returns false.
pub fn State.clean_up_member(edit self, edit tx: Tx, _member_id: Str) -> Bool {
  if @games.all_with_key(it => it.facilitator, tx.user_id).keys() is [id, ..] {
    @remove_game(id)
    return true
  }

  for key in @seats.all_with_key(it => it.member, tx.user_id).keys() { @seats.remove(key) }
  false
}

// Only the rules may call these, which a claim in main.stet sees to.
fn opened<T>(stored: Private<T>) -> read T {
  stored.read(private_rows.read_as(stored.owner)) else panic("an owner can read their own row")
}

fn State.year_of(self, game_id: Str) -> Int? { opened(try @games.get(game_id)).year }

fn State.village_of(self, member: Str, game_id: Str) -> Text? {
  opened(try @seats.get((game_id, member))).village
}

fn State.row_count(self) -> Int {
  State { games, seats, invitations, past_years } = self
  games.size() + seats.size() + invitations.size() + past_years.size()
}

const max_places = 200  // a game's players and unused invitations
const max_rows_per_game = 1 + max_places + game.last_year

pub State is saved_state.Stored {
  keeps_members = true

  // Whoever loses a seat can't get that game's replies again by repeating an idempotency key.
  fn add_to_change(before: State, edit after: State, edit tx: Tx) {
    _ = after.seats.all_changes(before.seats, ((_, member), _, new_row) => {
      if new_row is none { tx.withhold_stored_responses(member) }
      true
    })
  }

  fn rules(before: State, after: State, edit tx: Tx) {
    // A new table won't compile until it's listed here.
    State { games, seats, invitations, past_years } = after

    only_insiders = games.all_changes(before.games, (id, _, _) => {
      before.is_in_game(tx.user_id, id) or not before.games.has(id)
    })

    kept_only_insiders = tx.keeps_rule("only those in a game can change it", only_insiders)
    proved require kept_only_insiders

    true_owner = games.all_changes(before.games, (_, old_row, new_row) => {
      match (old_row?.owner, new_row?.owner) {
        (none, some(owner)) | (some(owner), none) => owner == tx.user_id
        (old_owner, new_owner) => old_owner == new_owner
      }
    })

    kept_true_owner = tx.keeps_rule(
      "only its facilitator starts or deletes a game, and it stays theirs",
      true_owner,
    )
    proved require kept_true_owner

    starts_fresh = games.all_changes(before.games, (_, old_row, new_row) => {
      old_row is not none or opened(new_row else return true).is_new()
    })

    kept_starts_fresh =
      tx.keeps_rule("a game starts in its first year, on a river that can be played", starts_fresh)
    proved require kept_starts_fresh

    // Some saved games have such a title already, and they play on with it.
    titles_print = games.all_new_values(
      before.games,
      row => opened(row).title,
      title => game.is_printable(title),
    )

    kept_titles_print =
      tx.keeps_rule("no game is given a title with control characters", titles_print)
    proved require kept_titles_print

    stands_still = games.all_changes(before.games, (_, old_row, new_row) => {
      was = opened(old_row else return true)
      now = opened(new_row else return true)
      now.year != was.year or (now.stands_as(was) and now.has_fair_projects(was.plan))
    })

    kept_stands_still = tx.keeps_rule(
      "within a year, the valley and the cost of its works stay as they are",
      stands_still,
    )
    proved require kept_stands_still

    own_village = games.all_changes(before.games, (id, old_row, new_row) => {
      was = opened(old_row else return true)
      now = opened(new_row else return true)
      if before.is_facilitator(tx.user_id, id) { return true }
      village = before.village_of(tx.user_id, id) else return false
      now.year == was.year
        and now.title == was.title
        and game.is_move_by(village, was.plan, now.plan)
    })

    kept_own_village =
      tx.keeps_rule("a player changes only their own village's projects and days", own_village)
    proved require kept_own_village

    facilitator_invites = invitations.all_changes(before.invitations, ((id, _), _, new_row) => {
      new_row is none or before.is_facilitator(tx.user_id, id)
    })

    kept_facilitator_invites =
      tx.keeps_rule("only the facilitator invites players", facilitator_invites)
    proved require kept_facilitator_invites

    fairly_seated = seats.all_changes(before.seats, ((id, member), _, new_row) => {
      if new_row is none {
        member == tx.user_id or before.is_facilitator(tx.user_id, id)
      } else {
        member == tx.user_id and invitations.count_under(id) < before.invitations.count_under(id)
      }
    })

    kept_fairly_seated = tx.keeps_rule(
      "a seat takes an invitation, and only its player or facilitator ends it",
      fairly_seated,
    )
    proved require kept_fairly_seated

    used_as_meant = invitations.all_changes(before.invitations, ((id, _), old_row, _) => {
      invitation = opened(old_row else return true)
      before.is_facilitator(tx.user_id, id)
        or after.village_of(tx.user_id, id) == invitation.village
    })

    kept_used_as_meant = tx.keeps_rule(
      "an invitation is withdrawn by the facilitator, or used for its own village",
      used_as_meant,
    )
    proved require kept_used_as_meant

    history_is_fixed = past_years.all_changes(before.past_years, ((id, _), old_row, new_row) => {
      if old_row is none {
        before.is_facilitator(tx.user_id, id)
      } else {
        new_row is none and not games.has(id)
      }
    })

    kept_history_is_fixed = tx.keeps_rule(
      "the facilitator ends a year, and its report lasts as long as the game",
      history_is_fixed,
    )
    proved require kept_history_is_fixed

    is_reported = games.all_changes(before.games, (id, old_row, new_row) => {
      was = opened(old_row else return true)
      now = opened(new_row else return true)
      if now.year == was.year { return true }
      past = opened(past_years.get((id, was.year)) else return false)
      past.is_of(was) and now.follows(was, past.report)
    })

    kept_is_reported =
      tx.keeps_rule("a year ends with its own report, and the next follows from that", is_reported)
    proved require kept_is_reported

    ends_its_year = past_years.all_changes(before.past_years, ((id, year), old_row, _) => {
      old_row is not none or (before.year_of(id) == year and after.year_of(id) == year + 1)
    })

    kept_ends_its_year = tx.keeps_rule("a report is saved only as its year ends", ends_its_year)
    proved require kept_ends_its_year

    has_room = invitations.all_changes(before.invitations, ((id, _), _, _) => {
      seats.count_under(id) + invitations.count_under(id) <= max_places
    })

    tx.guard_rule(
      "a game has at most 200 players and invitations",
      has_room,
      message: "That game is full.",
    )

    few_seats = seats.all_changes(before.seats, ((_, member), _, _) => {
      seats.count_by(it => it.member, member) <= 100
    })

    tx.guard_rule(
      "a member plays in at most 100 games",
      few_seats,
      message: "You play in 100 games already. Leave one first.",
    )

    within_limit = games.all_new_values(
      before.games,
      row => row.owner,
      owner => { games.count_by(it => it.facilitator, owner) <= 100 },
    )

    tx.guard_rule(
      "a facilitator has at most 100 games",
      within_limit,
      message: "You have 100 games already. Delete one first.",
    )

    // Every other game's moves wait for a change.
    is_small = (after.row_count() - before.row_count()).abs() <= max_rows_per_game
    tx.guard_rule("a change adds or removes no more rows than one game can have", is_small)
  }
}
