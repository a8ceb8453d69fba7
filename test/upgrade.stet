// Starts the built server on upgrade/data, which was saved by a build that allowed any title and
// took a crop's loss from the whole crop. upgrade/replies has what that build sent for each game.
// Then starts it on upgrade/before_reckonings, which has one game from that build, and one from the
// last build that had no reckonings. Last comes upgrade/before_gains, from a build whose reports
// told no gain of harvest, and which allowed Işık beside IŞIK. Today's code can't make any of them
// again, so don't replace them.
import exec
import io
import json { Json }
import web
import ./built_server { log_in }

const saved = embed "upgrade/data/"
const saved_before_reckonings = embed "upgrade/before_reckonings/"
const saved_before_gains = embed "upgrade/before_gains/"
const replies = embed "upgrade/replies/"

data Standing { sacks: Int }
data Game is Json { id: Text, title: Text, villages: List<Standing> }
data Project is Json { village: Text }
data Refusal is Json { error: Text }
data Losses { crops: Int }
data VillageYear { name: Text, harvest: Int, losses: Losses }

data Report is Json {
  who_paid: List<Text>,
  strength_by_day: List<Int>,
  villages: List<VillageYear>,
}

data Listed { id: Text, title: Text }
data GameList is Json { games: List<Listed> }
data Share { village: Text, sacks: Int, this_year: Int }
data Help { village: Text, days: Int }

data Balance {
  raised_by: List<Share> = [],
  lowered_by: List<Share> = [],
  helped_by: List<Help> = [],
  harvest_given_up: Int = 0,
  lost: Int,
  lost_with_no_lasting_works: Int,
}

data Reckoning is Json { who_paid: List<Text>, villages: List<Balance> }

fn start_on(data_folder: Literal, files: [(Str, [u8])]) -> exec.Child {
  folder: Path = "{data_folder}"
  io.make_folders("{folder}/store")
  for (name, bytes) in files {
    io.save(folder.inside(name) else panic("a name is relative"), bytes)
  }

  built_server.start(exec.EnvVar { name: "DATA", value: "{data_folder}" })
}

fn old_reply(name: Str) -> [u8] {
  (replies.first_where(each => each.0 == "{name}.json") else panic("that reply wasn't kept")).1
}

// Returns the game's id.
fn check_unchanged(api: web.Client, name: Str) -> Text {
  id = json.decode<Game>(old_reply("{name}_game")).id
  if api.get("/games/{id}").full_body() != old_reply("{name}_game") { panic("a game changed") }
  if api.get("/games/{id}/years/1/report").full_body() != old_reply("{name}_report") {
    panic("a report changed")
  }

  id
}

fn check_old_reports() {
  server = start_on("data", saved)
  api = log_in("ann")
  _ = check_unchanged(api, "blamed")
  id = check_unchanged(api, "drowned")

  // A preview sends the saved flood, and counts by today's rule.
  tried = api.get_json<Report>("/games/{id}/years/2/preview?flood=1")
  if tried.strength_by_day != json.decode<Report>(old_reply("drowned_report")).strength_by_day
      or tried.villages[0].losses.crops != 190 {
    panic("a saved game's preview is wrong")
  }

  _ = check_unchanged(api, "drowned")

  // The game plays on, under today's rule.
  _ = api.post_json<Project>(
    "/games/{id}/years/2/projects",
    `{"village":"Ferry","work":"repair_bank"}`,
  )
  upton = api.post_json<Report>("/games/{id}/years/2/flood", `{}`).villages[0]
  if (upton.harvest, upton.losses.crops) != (190, 190) { panic("year 2 has the old rule") }

  game = api.get_json<Game>("/games/{id}")
  if game.title != "\u{1b}[2J\n" or game.villages[0].sacks != -10 { panic("the past changed") }
  if api.get_json<Report>("/games/{id}/years/1/report").villages[0].losses.crops != 200 {
    panic("the past changed")
  }

  _ = exec.stop(server, :term, 10s)
}

fn id_of(api: web.Client, title: Str) -> Text {
  games = api.get_json<GameList>("/games").games
  (games.first_where(game => game.title == title) else panic("a game is gone")).id
}

fn check_reckonings() {
  server = start_on("before_reckonings", saved_before_reckonings)
  api = log_in("ann")

  // Upton's raise broke Ferry's bank in year 1, and Upton repaired what was left in year 2.
  broken = api.get_json<Reckoning>("/games/{id_of(api, "Broken bank")}/years/2/reckoning")
  upton = Balance {
    lowered_by: [Share { village: "Upton", sacks: 38, this_year: 18 }],
    lost: 0,
    lost_with_no_lasting_works: 38,
  }

  ferry = Balance {
    raised_by: [Share { village: "Upton", sacks: 212, this_year: 120 }],
    helped_by: [Help { village: "Upton", days: 7 }],
    lost: 212,
    lost_with_no_lasting_works: 0,
  }

  if broken.villages != [upton, ferry] { panic("a saved game's reckoning is wrong") }

  // Today's rule would take 190 sacks from Upton, whether or not Ferry had raised its bank.
  id = id_of(api, "Earlier crop rule")
  drowned = api.get_json<Reckoning>("/games/{id}/years/1/reckoning")
  if drowned.villages != [190, 200].map(lost => Balance { lost, lost_with_no_lasting_works: lost })
      or drowned.who_paid != ["Ferry's works have changed nobody's losses."] {
    panic("a village is blamed for the change of rule")
  }

  if api.get_json<Report>("/games/{id}/years/1/report").villages[0].losses.crops != 200 {
    panic("the past changed")
  }

  _ = exec.stop(server, :term, 10s)
}

// The granary came down in year 1. Now it goes up, and comes down again.
fn check_granary(api: web.Client) {
  id = check_unchanged(api, "granary")
  for year in 2..=3 {
    move = `{"village":"Upton","work":"move_granary"}`
    _ = api.post_json<Project>("/games/{id}/years/{year}/projects", move)
    _ = api.post_json<Report>("/games/{id}/years/{year}/flood", `{}`)
  }

  told = api.get_json<Report>("/games/{id}/years/3/report").who_paid[0]
  if not told.ends_with("Upton gained 10 sacks of harvest by it.") {
    panic("a saved game's new report has the old words")
  }

  if api.get("/games/{id}/years/1/report").full_body() != old_reply("granary_report") {
    panic("a report changed")
  }
}

fn check_two_raises(api: web.Client) {
  id = id_of(api, "Two raises")
  for (year, totals) in [
    (1, [(50, 247), (50, 247), (200, 172)]),
    (2, [(98, 371), (98, 371), (400, 372)]),
  ] {
    balances = api.get_json<Reckoning>("/games/{id}/years/{year}/reckoning").villages
    if balances.map(each => (each.lost, each.lost_with_no_lasting_works)) != totals {
      panic("a saved game's total losses are wrong")
    }
  }

  last = json.parse(api.get("/games/{id}/years/2/reckoning").full_body())
  story = last.at("villages").item(2).at("story").text()
  if not story.starts_with("Lowfield has lost 400 sacks in all, and would have lost 372") {
    panic("a saved game's village isn't told of its harm")
  }
}

// Bo plays for Işık.
fn check_turkish_names(ann: web.Client, bo: web.Client) {
  id = id_of(ann, "Turkish names")
  own = bo.post("/games/{id}/years/1/projects", :json(`{"village":"Işık","work":"raise_bank"}`))
  if own.status != 201 or own.parse_json<Project>().village != "Işık" {
    panic("a player can't plan for their own village")
  }

  other = web.Request { method: "POST", body: :json(`{"village":"IŞIK","work":"raise_bank"}`) }
  :response(refused) = bo.send("/games/{id}/years/1/projects", other) else panic("no reply")
  if refused.status != 403 or json.decode<Refusal>(refused.body).error != "not_your_village" {
    panic("a player can plan for another village")
  }

  report = ann.post_json<Report>("/games/{id}/years/1/flood", `{}`)
  if report.villages.map(village => village.name) != ["Işık", "IŞIK"] { panic("a village is gone") }
}

fn check_games_before_gains() {
  server = start_on("before_gains", saved_before_gains)
  api = log_in("ann")
  check_granary(api)
  check_two_raises(api)
  check_turkish_names(api, log_in("bo"))
  _ = exec.stop(server, :term, 10s)
}

fn main() {
  check_old_reports()
  check_reckonings()
  check_games_before_gains()
}
