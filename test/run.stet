// Plays the largest game on the built server, with real sockets and files, and then fills an
// account.
import exec
import json { Json }
import tasks
import unix
import web
import ./built_server { password, sign_up }

data Started is Json { id: Text }
data Listed is Json { games: List<Started> }
data Code is Json { code: Text }
data Project is Json { number: Int }
data Water is Json { entered: Int, stored: Int, soaked_up: Int, passed_downstream: Int }
data Report is Json { who_paid: List<Text>, water: Water }
data Reckoning is Json { year: Int, who_paid: List<Text> }

const works = ["raise_bank", "repair_bank", "move_granary", "set_aside_wetland"]

fn village_name(number: Int) -> Text { number.zero_pad(2) + "🌊".repeat(38) }

// The largest river: 12 reaches, and 24 villages with the longest names.
fn largest_game() -> Text {
  reaches = List.filled_by(12, at => {
    villages = List.filled_by(2, side => {
      json.object()
        .put("name", village_name(2 * at + side))
        .put("side", if side == 0 { "left" } else { "right" })
        .put("fields", 1_000)
        .put("homes", 1_000)
        .put("workdays", 1_000)
        .finish()
    })

    inflow = if at == 0 { 1_000_000 } else { 20_000 }
    "\{\"width\":3000,\"inflow\":{inflow},\"villages\":[{villages.join(",")}]}"
  })

  "\{\"title\":\"Largest\",\"seed\":1,\"river\":\{\"reaches\":[{reaches.join(",")}]}}"
}

fn proposal(village: Int, work: Str) -> Text {
  json.object().put("village", village_name(village)).put("work", work).finish()
}

fn preview(api: web.Client, id: Str, year: Int) -> Report {
  asked = Clock.monotonic()
  tried = api.get_json<Report>("/games/{id}/years/{year}/preview?flood={year}")
  if Clock.monotonic() - asked > 1s { panic("a preview was late") }
  tried
}

// Every village builds every work, so the flood is rerun 96 times.
fn play_year(api: web.Client, id: Str, year: Int) -> Report {
  for number in 0..24 {
    for work in works {
      _ = api.post_json<Project>("/games/{id}/years/{year}/projects", proposal(number, work))
    }
  }

  foretold = preview(api, id, year)
  report = api.post_json<Report>("/games/{id}/years/{year}/flood", `{}`)
  if report != foretold { panic("a report differs from its preview") }
  Water { entered, stored, soaked_up, passed_downstream } = report.water
  if entered != stored + soaked_up + passed_downstream { panic("water went missing") }
  if report.who_paid.size != 96 { panic("a project wasn't built") }
  report
}

fn reckon(api: web.Client, id: Str) -> Reckoning {
  api.get_json<Reckoning>("/games/{id}/years/50/reckoning")
}

// Times the last year's reckoning. Then many people ask for it at once, while another game goes on.
fn check_reckoning(api: web.Client, id: Str, neighbor: web.Client) {
  asked = Clock.monotonic()
  first = reckon(api, id)
  if Clock.monotonic() - asked > 2s { panic("the reckoning was late") }
  if first.year != 50 or first.who_paid.size != 24 { panic("the reckoning isn't whole") }

  other = neighbor.post_json<Started>("/games", largest_game()).id
  (reckonings, _) = tasks.all(
    () => tasks.map_index(24, _ => reckon(api, id)),
    () => {
      for number in 0..24 {
        sent = Clock.monotonic()
        _ = neighbor.post_json<Project>(
          "/games/{other}/years/1/projects",
          proposal(number, "raise_bank"),
        )
        if Clock.monotonic() - sent > 2s { panic("a move was held up") }
      }
    },
  )

  if reckonings.any(each => each != first) { panic("a reckoning changed") }
  _ = neighbor.request("/games/{other}", web.Request { method: "DELETE" })
}

// Starts the rest of the 100 games that a facilitator may have, and gives each all of its
// invitations and reports. A flood's idempotency key makes the server store its reply too.
fn fill_account(api: web.Client, player: web.Client) {
  for _ in 1..100 {
    id = api.post_json<Started>("/games", largest_game()).id
    invitation = json.object().put("village", village_name(0)).finish()
    codes = List.filled_by(200, _ => api.post_json<Code>("/games/{id}/invitations", invitation))
    _ = player.post("/games/{id}/players", :json(json.encode(codes[0])))
    for year in 1..=50 {
      key = "{id}-{year}"
      flood = web.Request { method: "POST", headers: [("idempotency-key", key)] }
      _ = api.request("/games/{id}/years/{year}/flood", flood)
    }
  }
}

// Starts the server with less memory than one account's reports take.
fn start() -> exec.Child {
  built_server.start(exec.EnvVar { name: "STET_MEMORY", value: "96M" })
}

fn main() {
  var server = start()
  (api, neighbor) = (sign_up("ann"), sign_up("bo"))
  id = api.post_json<Started>("/games", largest_game()).id
  var reports = List<Report>()
  for year in 1..=50 { reports.push(play_year(api, id, year)) }

  // The reports are really on the disk.
  _ = exec.stop(server, :kill, 0s)
  server = start()
  for at, report in reports {
    if api.get_json<Report>("/games/{id}/years/{at + 1}/report") != report {
      panic("a report changed")
    }
  }

  check_reckoning(api, id, neighbor)

  // One full account leaves room for another workshop.
  fill_account(api, neighbor)
  _ = play_year(neighbor, neighbor.post_json<Started>("/games", largest_game()).id, 1)

  // And it can be deleted.
  _ = api.request("/me", web.Request {
    method: "DELETE",
    body: :json(json.object().put("password", password).finish()),
  })

  deadline = Clock.monotonic() + 1m
  while neighbor.get_json<Listed>("/games").games.size > 1 {
    if Clock.monotonic() > deadline { panic("a deleted account's games are still there") }
    _ = tasks.sleep(100ms)
  }

  // On Windows, :term is a kill.
  stopped = exec.stop(server, :term, 10s)
  if stopped is not :exited(0) and Process.system() is not :windows {
    panic("the server didn't stop cleanly")
  }
}
