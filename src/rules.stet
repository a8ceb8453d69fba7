// A function for each rule in `State.rules`, in the same order. Each returns whether a change keeps
// its rule. `user_id` is the member whom the change is for.
part of state

// Only the rules may call these, which a claim in main.stet sees to.
fn opened<T>(stored: Private<T>) -> read T {
  stored.read(private_rows.read_as(stored.owner)) else panic("an owner can read their own row")
}

fn State.year_of(self, game_id: Str) -> Int? { opened(try @games.get(game_id)).year }

fn State.village_of(self, member: Str, game_id: Str) -> Text? {
  opened(try @seats.get((game_id, member))).village
}

fn State.row_count(self) -> Int {
  State { games, seats, invitations, past_years } = self
  games.size() + seats.size() + invitations.size() + past_years.size()
}

// Access

fn only_insiders(before: State, after: State, user_id: Str) -> Bool {
  after.games.all_changes(before.games, (id, _, _) => {
    before.is_in_game(user_id, id) or not before.games.has(id)
  })
}

fn keeps_its_owner(before: State, after: State, user_id: Str) -> Bool {
  after.games.all_changes(before.games, (_, old_row, new_row) => {
    match (old_row?.owner, new_row?.owner) {
      (none, some(owner)) | (some(owner), none) => owner == user_id
      (old_owner, new_owner) => old_owner == new_owner
    }
  })
}

fn only_own_village(before: State, after: State, user_id: Str) -> Bool {
  after.games.all_changes(before.games, (id, old_row, new_row) => {
    was = opened(old_row else return true)
    now = opened(new_row else return true)
    if before.is_facilitator(user_id, id) { return true }
    village = before.village_of(user_id, id) else return false
    now.year == was.year and now.title == was.title and game.is_move_by(village, was.plan, now.plan)
  })
}

// Setting a game up

fn starts_fresh(before: State, after: State) -> Bool {
  after.games.all_changes(before.games, (_, old_row, new_row) => {
    old_row is not none or opened(new_row else return true).is_new()
  })
}

// Some saved games have a title that can't be printed, and they play on with it.
fn titles_print(before: State, after: State) -> Bool {
  after.games.all_new_values(
    before.games,
    row => opened(row).title,
    title => game.is_printable(title),
  )
}

// Seats

fn facilitator_invites(before: State, after: State, user_id: Str) -> Bool {
  after.invitations.all_changes(before.invitations, ((id, _), _, new_row) => {
    new_row is none or before.is_facilitator(user_id, id)
  })
}

// Without `inline`, the prover can't follow this through `State.clean_up_member`.
inline fn is_fairly_seated(before: State, after: State, user_id: Str) -> Bool {
  after.seats.all_changes(before.seats, ((id, member), _, new_row) => {
    if new_row is none {
      member == user_id or before.is_facilitator(user_id, id)
    } else {
      member == user_id and after.invitations.count_under(id) < before.invitations.count_under(id)
    }
  })
}

fn is_used_as_meant(before: State, after: State, user_id: Str) -> Bool {
  after.invitations.all_changes(before.invitations, ((id, _), old_row, _) => {
    invitation = opened(old_row else return true)
    before.is_facilitator(user_id, id) or after.village_of(user_id, id) == invitation.village
  })
}

// Years

fn stands_still(before: State, after: State) -> Bool {
  after.games.all_changes(before.games, (_, old_row, new_row) => {
    was = opened(old_row else return true)
    now = opened(new_row else return true)
    now.year != was.year or (now.stands_as(was) and now.has_fair_projects(was.plan))
  })
}

fn history_is_fixed(before: State, after: State, user_id: Str) -> Bool {
  after.past_years.all_changes(before.past_years, ((id, _), old_row, new_row) => {
    if old_row is none {
      before.is_facilitator(user_id, id)
    } else {
      new_row is none and not after.games.has(id)
    }
  })
}

fn is_reported(before: State, after: State) -> Bool {
  after.games.all_changes(before.games, (id, old_row, new_row) => {
    was = opened(old_row else return true)
    now = opened(new_row else return true)
    if now.year == was.year { return true }
    past = opened(after.past_years.get((id, was.year)) else return false)
    past.is_of(was) and now.follows(was, past.report)
  })
}

fn ends_its_year(before: State, after: State) -> Bool {
  after.past_years.all_changes(before.past_years, ((id, year), old_row, _) => {
    old_row is not none or (before.year_of(id) == year and after.year_of(id) == year + 1)
  })
}

// Limits

const max_places = 200  // a game's players and unused invitations
const max_games_played = 100
const max_games_facilitated = 100
const max_rows_per_game = 1 + max_places + game.last_year

fn has_room(before: State, after: State) -> Bool {
  after.invitations.all_changes(before.invitations, ((id, _), _, _) => {
    after.seats.count_under(id) + after.invitations.count_under(id) <= max_places
  })
}

fn plays_few_games(before: State, after: State) -> Bool {
  after.seats.all_changes(before.seats, ((_, member), _, _) => {
    after.seats.count_by(it => it.member, member) <= max_games_played
  })
}

fn facilitates_few_games(before: State, after: State) -> Bool {
  after.games.all_new_values(
    before.games,
    row => row.owner,
    owner => after.games.count_by(it => it.facilitator, owner) <= max_games_facilitated,
  )
}

// Every other game's moves wait for a change.
fn is_small(before: State, after: State) -> Bool {
  (after.row_count() - before.row_count()).abs() <= max_rows_per_game
}
