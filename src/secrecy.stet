// Proves that a game's seed makes no difference to what its players are sent, until a flood comes.
// Nothing calls this code.
import server/http { SignedIn }
import ./access { Viewer }
import ./game { Game }
import ./games
import ./projects { Move }
import ./state { State }
import ./weather { Seed }
import ./years { FloodYear }

// A refusal could give the seed away too.
type Outcome<T, E> = replied(T) | refused(E)

fn outcome<T, E>(reply: fn() -> T fails E) -> Outcome<T, E> {
  :replied(reply() catch refusal { return :refused(refusal) })
}

// Gives a game another seed. Only someone who is in it can open it, so that takes an `insider`.
fn reseed(edit state: State, insider: SignedIn<Text>, id: Str, seed: Seed) {
  viewer = access.viewer_for(state, insider, id) catch _ { return }
  game = viewer.game(state) catch _ { return }
  viewer.save(edit state, game.with_seed(seed))
}

// Only a game's facilitator is shown anything that depends on its seed.
pub fn seed_changes_no_game_shown(
  edit state: State,
  insider: SignedIn<Text>,
  id: Str,
  seed: Seed,
  caller: SignedIn<Text>,
  asked_id: Str,
) -> ProofOnly<Bool> fails nothing {
  claim result

  if state.games.get(id) is some(stored) and stored.owner == caller.id { return proof_only(true) }
  before = outcome(() => games.shown(state, caller, asked_id))
  reseed(edit state, insider, id, seed)
  after = outcome(() => games.shown(state, caller, asked_id))
  proof_only(identical(before, after))
}

pub fn seed_changes_no_game_listed(
  edit state: State,
  insider: SignedIn<Text>,
  id: Str,
  seed: Seed,
  caller: SignedIn<Text>,
  asked_id: Str,
) -> ProofOnly<Bool> fails nothing {
  claim result

  before = outcome(() => games.listed(state, caller, asked_id))
  reseed(edit state, insider, id, seed)
  after = outcome(() => games.listed(state, caller, asked_id))
  proof_only(identical(before, after))
}

// Whichever flood a player asks for, their preview or its refusal is the same under any seed.
pub fn seed_changes_no_preview(
  edit state: State,
  insider: SignedIn<Text>,
  id: Str,
  seed: Seed,
  caller: SignedIn<Text>,
  asked_id: Str,
  year: Int,
  flood_year: FloodYear?,
) -> ProofOnly<Bool> fails nothing {
  claim result

  if state.games.get(id) is some(stored) and stored.owner == caller.id { return proof_only(true) }
  before = outcome(() => years.previewed(state, caller, asked_id, year, flood_year))
  reseed(edit state, insider, id, seed)
  after = outcome(() => years.previewed(state, caller, asked_id, year, flood_year))
  proof_only(identical(before, after))
}

// A proposal, an offer or a cancellation gets the same answer under any seed, and makes the same
// change, so it can't copy the seed to where a player could read it.
pub fn seed_changes_no_move(
  edit game: Game,
  edit twin: Game,
  seed: Seed,
  viewer: Viewer,
  year: Int,
  move: Move,
) -> ProofOnly<Bool> fails nothing {
  claim result

  twin = game.with_seed(seed)
  answer = outcome(() => projects.play(edit game, viewer, year, move))
  twins_answer = outcome(() => projects.play(edit twin, viewer, year, move))
  proof_only(identical(answer, twins_answer) and identical(twin, game.with_seed(seed)))
}
