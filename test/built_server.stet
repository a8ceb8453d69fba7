// Starts the built server and signs in to it, for the scripts beside this file. They get the
// program's path in PROGRAM, a free port in PORT, and its address in URL.
import exec
import json { Json }
import settings
import web

data Login is Json { name: Text, password: Text }
data Session is Json { token: Text }

// The accounts that are saved in upgrade/ have this password too.
pub const password = "a long password"

// Starts the server with this setting, and waits until it says that it's ready.
pub fn start(setting: exec.EnvVar) -> exec.Child {
  program = settings.program("PROGRAM") else panic("PROGRAM isn't set")
  options = exec.Start {
    output: :pipe,
    error: :inherit,
    settings: [setting],
    overrides: exec.any_environment(),
  }

  :started(server) = exec.start(program, options) else panic("the server didn't start")
  if Exec.stream(server, :output)?.next() is none { panic("the server didn't start") }
  server
}

pub fn sign_up(name: Str) -> web.Client { sign_in_at("join", name) }

pub fn log_in(name: Str) -> web.Client { sign_in_at("login", name) }

fn sign_in_at(route: Str, name: Str) -> web.Client {
  url = settings.url("URL") else panic("URL isn't set")
  var api = web.Client { site: web.site(url) }
  token = api.post_json<Session>("/{route}", json.encode(Login { name, password })).token
  api.auth = web.bearer_from_secret(copy token, url)
  api
}
