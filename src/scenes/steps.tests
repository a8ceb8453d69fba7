// The steps that scenes share: signing up, starting a game, seating players and playing.
import json
import server/scenarios { TestClient, anonymous, as_user }
import ../model
import ../river { River }
import ../samples { four_villages, river_json }
import ../weather
import ../works { Work }

pub fn sign_up(name: Str) -> TestClient {
  as_user(name).with_login(anonymous().post("/join", "name={name}&password={name}+password", :form))
}

pub fn log_in(name: Str) -> TestClient {
  as_user(name)
    .with_login(anonymous().post("/login", "name={name}&password={name}+password", :form))
}

// The body that starts a game. `river` and `key` are JSON, and are sent just as they're written, so
// that a test can send a bad one.
pub fn new_game(
  title: Str = "Workshop",
  seed: weather.Seed? = 7,
  river: Str = river_json(),
  key: Str? = none,
) -> Text {
  var fields = "\"title\":{json.quote(title)}"
  if seed is some(number) { fields += ",\"seed\":{number}" }
  if key is some(sent) { fields += ",\"key\":{sent}" }
  "\{{fields},\"river\":{river}}"
}

pub fn path_of(started: scenarios.Reply) -> Text { "/games/{started.text_at("id")}" }

// Starts a game with seed 7, and returns its path.
pub fn start_game(facilitator: TestClient, river: River = four_villages()) -> Text {
  path_of(facilitator.post("/games", new_game(river: json.encode(river))))
}

pub fn invitation(village: Str) -> Text { json.object().put("village", village).finish() }

// Returns the body with which a player takes the seat.
pub fn invite(facilitator: TestClient, game: Str, village: Str) -> Text {
  reply = facilitator.post("{game}/invitations", invitation(village))
  json.object().put("code", reply.text_at("code")).finish()
}

// Returns the player's id.
pub fn seat(facilitator: TestClient, game: Str, player: TestClient, village: Str) -> Text {
  player.post("{game}/players", invite(facilitator, game, village)).text_at("id")
}

pub fn proposal(village: Str, work: Work, days: Int? = none) -> Text {
  body = json.object().put("village", village).put("work", work.name)
  if days is none { body.finish() } else { body.put("days", days).finish() }
}

pub fn offer(village: Str, days: Int) -> Text {
  json.object().put("village", village).put("days", days).finish()
}

// A project for `play_years`, to which a helper gives these days, and its own village the rest.
pub data Scheduled { year: Int, village: Str, work: Work, help: (Str, Int)? = none }

// Plays on until `last_year` has ended.
pub fn play_years(facilitator: TestClient, game: Str, last_year: Int, schedule: [Scheduled] = []) {
  for year in facilitator.get(game).int_at("year")..=last_year {
    projects = "{game}/years/{year}/projects"
    for project in schedule {
      if project.year != year { continue }
      proposed = facilitator.post(projects, proposal(project.village, project.work))
      (helper, days) = project.help else continue
      offers = "{projects}/{proposed.int_at("number")}/offers"
      _ = facilitator.post(offers, offer(project.village, proposed.int_at("days_needed") - days))
      expect facilitator.post(offers, offer(helper, days)).int_at("days_short") == 0
    }

    expect facilitator.post("{game}/years/{year}/flood", "").status() == 201
  }
}

// All of a preview but its sentences.
pub fn numbers_of(preview: scenarios.Reply) -> model.Year {
  expect preview.json_at("preview") == "true"
  json.decode<model.Year>(preview.body)
}
