// Starts the built server on upgrade/data, which was saved by a build that allowed any title and
// took a crop's loss from the whole crop. upgrade/replies has what that build sent for each game.
// The data can't be made again by today's code, so don't replace it.
import exec
import io
import json { Json }
import settings
import web

const saved = embed "upgrade/data/"
const replies = embed "upgrade/replies/"

data Joined is Json { token: Text }
data Standing { sacks: Int }
data Game is Json { id: Text, title: Text, villages: List<Standing> }
data Project is Json { number: Int }
data Losses { crops: Int }
data VillageYear { harvest: Int, losses: Losses }
data Report is Json { villages: List<VillageYear> }

fn start() -> exec.Child {
  folder: Path = "data"
  io.make_folders("data/store")
  for (name, bytes) in saved {
    io.save(folder.inside(name) else panic("a name is relative"), bytes)
  }

  program = settings.program("PROGRAM") else panic("PROGRAM isn't set")
  :started(server) = exec.start(program, exec.Start { output: :pipe, error: :inherit })
    else panic("the server didn't start")
  if Exec.stream(server, :output)?.next() is none { panic("the server didn't start") }
  server
}

fn log_in() -> web.Client {
  url = settings.url("URL") else panic("URL isn't set")
  var api = web.Client { site: web.site(url) }
  token = api.post_json<Joined>("/login", `{"name":"ann","password":"a long password"}`).token
  api.auth = web.bearer_from_secret(copy token, url)
  api
}

fn old_reply(name: Str) -> [u8] {
  (replies.first_where(each => each.0 == "{name}.json") else panic("that reply wasn't kept")).1
}

// Returns the game's id.
fn check_unchanged(api: web.Client, name: Str) -> Text {
  id = json.decode<Game>(old_reply("{name}_game")).id
  if api.get("/games/{id}").full_body() != old_reply("{name}_game") { panic("a game changed") }
  if api.get("/games/{id}/years/1/report").full_body() != old_reply("{name}_report") {
    panic("a report changed")
  }

  id
}

fn main() {
  server = start()
  api = log_in()
  _ = check_unchanged(api, "blamed")
  id = check_unchanged(api, "drowned")

  // The game plays on, under today's rule.
  _ = api.post_json<Project>(
    "/games/{id}/years/2/projects",
    `{"village":"Ferry","work":"repair_bank"}`,
  )
  upton = api.post_json<Report>("/games/{id}/years/2/flood", `{}`).villages[0]
  if (upton.harvest, upton.losses.crops) != (190, 190) { panic("year 2 has the old rule") }

  game = api.get_json<Game>("/games/{id}")
  if game.title != "\u{1b}[2J\n" or game.villages[0].sacks != -10 { panic("the past changed") }
  if api.get_json<Report>("/games/{id}/years/1/report").villages[0].losses.crops != 200 {
    panic("the past changed")
  }

  _ = exec.stop(server, :term, 10s)
}
