// The key that it takes to start a game.
import json
import tasks
import server/scenarios { start }
import ../main { with_server, with_server_set_to, with_server_stopped }
import ../samples { river_json }
import ./steps { new_game, path_of, proposal, seat, sign_up }

const right_key = "both-banks-of-the-river"

fn with_keyed_server(scenario: fn()) {
  with_server_set_to(["FACILITATOR_KEY={right_key}"], scenario)
}

fn with_key(sent: Str) -> Text { new_game(key: json.quote(sent)) }

const not_text: List<Text> = [
  "null",
  "7",
  "true",
  "[\"{right_key}\"]",
  "\{\"key\":\"{right_key}\"}",
  `"\ud800"`,
]

test "while a key is set, only exactly that text starts a game" with scenarios {
  with_keyed_server(() => {
    ann = sign_up("ann")
    near_misses: List<Text> = [
      "",
      "both-banks-of-the-rive",
      "{right_key}s",
      " {right_key}",
      "{right_key}\n",
      "{right_key}\u{0}",
      right_key.upper_ascii(),
    ]

    bodies: List<Text> = [new_game()]
    for body in bodies + near_misses.map(with_key) + not_text.map(sent => new_game(key: sent)) {
      refused = ann.post("/games", body)
      expect refused.status() == 403 and refused.text_at("error") == "not_approved"
      expect refused.text_at("message").contains("Ask whoever runs the server.")
    }

    expect ann.get("/games").int_at("games.size") == 0
    expect scenarios.count_writes_containing("Workshop") == 0
    expect ann.post("/games", with_key(right_key)).status() == 201
    expect scenarios.count_writes_containing("Workshop") > 0

    // Having sent it once isn't enough.
    expect ann.post("/games", new_game()).status() == 403
  })
}

test "one member's key lets in nobody who calls at the same time" with scenarios {
  with_keyed_server(() => {
    (ann, eve) = (sign_up("ann"), sign_up("eve"))
    replies = simulate(only: [], () => {
      tasks.all(() => ann.post("/games", with_key(right_key)), () => eve.post("/games", new_game()))
    })

    expect replies.0.status() == 201 and replies.1.status() == 403
    expect eve.get("/games").int_at("games.size") == 0
  })
}

test "a game that has started needs no key, even after the key changes" with scenarios {
  with_keyed_server(() => {
    ann = sign_up("ann")
    starting =
      ann.with_header("idempotency-key", "k").new_request("POST", "/games", with_key(right_key))
    game = path_of(starting.send())
    expect path_of(starting.send()) == game

    start(["FACILITATOR_KEY=another-key-altogether"])
    bo = sign_up("bo")
    _ = seat(ann, game, bo, "Upton")
    expect bo.post("{game}/years/1/projects", proposal("Upton", :raise_bank)).status() == 201
    expect ann.post("{game}/years/1/flood", "").status() == 201
    expect ann.post("/games", with_key(right_key)).status() == 403
      and starting.send().status() == 403
    expect ann.delete(game).status() == 204 and ann.get("/games").int_at("games.size") == 0
    expect bo.post("/games", with_key("another-key-altogether")).status() == 201
  })
}

test "the key is in no reply, log or saved data" with scenarios {
  with_keyed_server(() => {
    ann = sign_up("ann")
    for at, (body, status) in [
      (with_key(right_key), 201),
      (with_key("{right_key}!"), 403),
      (new_game(key: "[\"{right_key}\"]"), 403),
      (new_game(key: right_key), 400),
      (with_key(right_key).replace(`"key"`, `"kye"`), 400),
      (new_game(title: "", key: json.quote(right_key)), 400),
      (new_game(river: river_json("Upton", "Upton"), key: json.quote(right_key)), 400),
    ] {
      for _ in 0..2 {
        reply = ann.with_header("idempotency-key", "{at}").post("/games", body)
        expect reply.status() == status and not reply.contains(right_key)
      }
    }

    expect not ann.get("/games/{ann.get("/games").text_at("games.0.id")}").contains(right_key)
    scenarios.send_sigterm()
    expect scenarios.count_writes_containing(right_key) == 0
    expect scenarios.Checkpoint {}.places_reached(right_key).is_empty()
    expect scenarios.Checkpoint {}.was_logged("POST /games")
  })
}

test "a key of under 16 characters stops the server before it touches its data" with scenarios {
  short = each("", "short", "fifteen-letters", "ééééééééééééééé")
  with_server_stopped(() => {
    ended = scenarios.run_command("FACILITATOR_KEY={short} DATA=data")
    expect ended.exit_code == 2
    expect ended.stderr.contains("FACILITATOR_KEY: it needs at least 16 characters")
    expect short.is_empty() or not (ended.stdout + ended.stderr).contains(short)
    expect scenarios.count_files_containing("games") == 0

    start(["FACILITATOR_KEY= sixteen letters"])
    expect scenarios.count_files_containing("games") > 0
    expect sign_up("ann").post("/games", with_key(" sixteen letters")).status() == 201
  })
}

test "with no key set, anyone starts games, whatever key they send" with scenarios {
  with_server(() => {
    ann = sign_up("ann")
    for body in [new_game(), with_key(""), with_key(right_key)]
        + not_text.map(sent => new_game(key: sent)) {
      expect ann.post("/games", body).status() == 201
    }
  })
}
