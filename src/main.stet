// Both Banks of the River: a flood planning game for neighboring villages. NOTES.md lists the rules
// that must always hold, and README.md says how each is checked.

import cores
import settings
import system
import server/auth
import server/config
import server/http
import server/members
import server/private_rows
import server/saved_state
import server/saved_state_disk
import ./access
import ./accounts
import ./game
import ./games
import ./players
import ./projects
import ./secrecy
import ./state { database }
import ./weather
import ./years

// A game's rows can be read only for someone who is in it, apart from an invitation by whoever has
// its code. That takes this claim and those in access.stet. The rules read rows only to judge a
// change.
claim never uses private_rows.read_as except [
  access.viewer_for,
  access.writer_for,
  access.take_seat,
  state.State.rules,
]

// The seed leaves a game only to be shown to its facilitator, and a flood is worked out only to
// be sent, or for the facilitator to try. secrecy.stet has the rest.
claim never uses game.Game.reveal_seed except [access.Viewer.seed_of]
claim never uses weather.flood_of except [years.flood, access.Viewer.foresee, state.State.rules]

// A report is saved just as it was worked out. The store doesn't rerun the floods to check that.
claim before access.Viewer.record(_, _, _, past) inside years.flood {
  any game.Game.end_year(_) returned ended { identical(ended, past) }
}

// A game is made only by the route that asks for the key.
claim never uses game.Game.new except [games.create]

fn add_routes(edit router: http.Router<Text>) {
  accounts.add_routes(edit router)
  games.add_routes(edit router)
  players.add_routes(edit router)
  projects.add_routes(edit router)
  years.add_routes(edit router)
  router.health("/healthz", () => true)
}

fn sign_in(request: http.SignInRequest) -> auth.SignIn<Text> {
  members.identify_caller(request, database.members())
}

// HOSTS lists the names that the server answers to, and DATA is the folder for its data. If
// FACILITATOR_KEY is set, it takes that key to start a game.
fn main() {
  system.private_file_modes()  // so that this machine's other users can't read what it saves
  host = settings.host("HOST") else "127.0.0.1"
  port = settings.port("PORT") else 8080

  http_config = http.Config {
    max_body: 65_536,
    logged_params: ["id"],  // The log shows each write's :id, so it mustn't be a secret.
  }

  // Check the settings first, since opening the data may upgrade it, and that can't be undone.
  http_config.validate(host)
  door = access.Door.from_settings()
  with settings.Given = settings.give(door), saved_state.Store = saved_state_disk.open(database) {
    // Up to four cores serve requests. They share what's provided above, and each has its own
    // copy of anything that's created inside this call.
    cores.each(config.core_count(port), _ => {
      http.serve(
        host,
        port,
        http_config,
        sign_in,
        http.coded_errors,
        add_routes,
        store: database.upkeep(),
      )
    })
  }
}
