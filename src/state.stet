// The stored data, and the rules that every change to it has to pass.
import server/private_rows { Private }
import server/saved_state { Tx }
import server/store
import ./game { Game }

// Every row's owner is its game's facilitator. Rows are opened only through access.stet.
pub type State {
  pub games: store.Table<Text, Private<Game>, store.InMemory, GameIndexes> = store.Table(),
}

pub State is store.Tables

pub data GameIndexes { facilitator: store.Index<Text> }

pub GameIndexes is store.Indexes<Text, Private<Game>> {
  fn add_keys(edit self, _id: Text, stored: Private<Game>) { @facilitator.add(stored.owner) }
}

pub const database = saved_state.Database<State>.new()

pub fn State.is_facilitator(self, member: Str, game_id: Str) -> Bool {
  @games.get(game_id) is some(stored) and stored.owner == member
}

// Deletes a removed member's games. The library calls it as that member.
pub fn State.remove_member(edit self, edit tx: Tx, _member_id: Str) {
  State { games: _ } = self  // A new table won't compile until it's listed here.
  for id in @games.all_with_key(it => it.facilitator, tx.user_id).keys() { @games.remove(id) }
}

pub State is saved_state.Stored {
  keeps_members = true

  fn rules(before: State, after: State, edit tx: Tx) {
    State { games } = after  // A new table won't compile until it's listed here.

    only_insiders = games.all_changes(before.games, (id, _, _) => {
      before.is_facilitator(tx.user_id, id) or not before.games.has(id)
    })

    tx.guard_rule("only those in a game can change it", only_insiders)

    true_owner = games.all_new_values(before.games, row => row.owner, id => id == tx.user_id)
    tx.guard_rule("a game belongs to the member who started it", true_owner)

    within_limit = games.all_new_values(
      before.games,
      row => row.owner,
      owner => { games.count_by(it => it.facilitator, owner) <= 100 },
    )

    tx.guard_rule(
      "a facilitator has at most 100 games",
      within_limit,
      message: "You have 100 games already. Delete one first.",
    )
  }
}
