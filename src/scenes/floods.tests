// Ending a year.
import json
import tasks
import server/scenarios { kill, start }
import ../main { with_server }
import ./steps { play_years, proposal, seat, sign_up, start_game }

test "the facilitator sends the flood, and every player reads the same report" with scenarios {
  with_server(() => {
    (ann, bo) = (sign_up("ann"), sign_up("bo"))
    game = start_game(ann)
    _ = seat(ann, game, bo, "Upton")
    expect ann.get(game).int_at("seed") == 7 and not bo.get(game).contains("seed")
    _ = bo.post("{game}/years/1/projects", proposal("Upton", :raise_bank))
    expect bo.post("{game}/years/1/flood", "").status() == 403
    expect bo.get("{game}/years/1/report").status() == 404

    report = ann.post("{game}/years/1/flood", "")
    expect report.int_at("water.entered") == 5_200 * (51 + 76 + 102 + 128 + 102 + 76 + 51) / 100
    expect report.int_at("water.entered")
      == ["stored", "soaked_up", "passed_downstream"].sum(part => report.int_at("water.{part}"))
    expect report.text_at("built.0.harmed.0.village") == "Ferry"
    expect report.int_at("built.0.harmed.0.losses_with") == report.int_at("villages.1.lost")
    expect report.text_at("villages.0.lowered_by.0.work") == "raise_bank"
    expect report.text_at("villages.1.raised_by.0.village") == "Upton"
    expect report.int_at("villages.0.raised_by.size") == 0
    expect report.text_at("who_paid.0").starts_with("Upton's higher bank saved Upton")
    expect bo.post("{game}/years/1/projects", proposal("Upton", :repair_bank)).status() == 409

    expect ann.post("{game}/years/2/flood", "").status() == 201
    kill()
    start([])
    expect bo.get("{game}/years/1/report").body == report.body
  })
}

test "a facilitator who means to try a flood doesn't send it" with scenarios {
  with_server(() => {
    ann = sign_up("ann")
    game = start_game(ann)
    play_years(ann, game, 1)
    _ = ann.post("{game}/years/2/projects", proposal("Upton", :raise_bank))
    before = ann.get(game).body
    for (query, body) in [
      ("", `{"preview": true}`),
      ("", `{"flood": 1}`),
      ("", "[]"),
      ("", "not json"),
      ("?flood=1", `{}`),
      ("?preview=true", ""),
    ] {
      expect ann.post("{game}/years/2/flood{query}", body).status() == 400
    }

    expect ann.get(game).body == before and ann.get("{game}/years/2/report").status() == 404
    expect ann.post("{game}/years/2/flood", `{}`).status() == 201
    expect ann.post("{game}/years/3/flood", "").status() == 201
    expect ann.get(game).int_at("year") == 4
  })
}

type Word = Text where it.size <= 20

const empty_bodies: List<Text> = ["", `{}`, " \{\t}\r\n"]

// Each query and body that says something, in whatever shape, with this word or without.
fn requests_for_more(word: Str) -> List<(Text, Text)> {
  (quoted, encoded) = (json.quote(word), word.percent_encode())
  queries: List<Text> = ["?{encoded}", "?{encoded}=", "?{encoded}=1", "?flood={encoded}"]
  bodies: List<Text> = [
    "\{{quoted}:true}",
    "\{{quoted}:null}",
    "\{{quoted}:\{}}",
    "\{}{quoted}",
    "[{quoted}]",
    "{encoded}=1",
    quoted,
    "null",
    "0",
    " ",
    `{`,
  ]

  bodies.map(body => ("", body))
    + queries.flat_map(query => empty_bodies.map(body => (query, body)))
}

test "a year ends only by a request that asks for nothing else" (word: Word, is_form: Bool)
    with scenarios {
  set_time_limit(2m)
  with_server(() => {
    ann = sign_up("ann")
    game = start_game(ann)
    before = ann.get(game).body
    body_type: scenarios.BodyType = if is_form { :form } else { :json }
    for (query, body) in requests_for_more(word) {
      expect ann.post("{game}/years/1/flood{query}", body, body_type).status() == 400
    }

    expect ann.get(game).body == before
    for at, body in empty_bodies {
      expect ann.post("{game}/years/{at + 1}/flood", body, body_type).status() == 201
    }
  })
}

test "a flood that asks for something else gets 400 before any other refusal, or a repeat's reply"
    with scenarios {
  with_server(() => {
    (ann, bo, eve) = (sign_up("ann"), sign_up("bo"), sign_up("eve"))
    game = start_game(ann)
    _ = seat(ann, game, bo, "Upton")
    for (client, year, usual) in [
      (eve, "{game}/years/1", 404),
      (ann, "{game}0/years/1", 404),
      (bo, "{game}/years/1", 403),
      (ann, "{game}/years/2", 409),
      (ann.with_header("idempotency-key", "k"), "{game}/years/1", 201),
    ] {
      expect client.post("{year}/flood", "").status() == usual
      expect client.post("{year}/flood", `{"preview":true}`).status() == 400
      expect client.post("{year}/flood?flood=1", "").status() == 400
    }
  })
}

test "a year's flood comes once, and builds a racing project only if that was accepted"
    with scenarios {
  with_server(() => {
    ann = sign_up("ann")
    game = start_game(ann)
    calls = [("flood", ""), ("flood", ""), ("projects", proposal("Upton", :raise_bank))]
    statuses = simulate(only: [], () => {
      tasks.map_index(3, i => ann.post("{game}/years/1/{calls[i].0}", calls[i].1).status())
    })

    expect statuses[..2].sorted() == [201, 409]
    built = ann.get("{game}/years/1/report").int_at("built.size")
    expect (statuses[2], built) is (201, 1) | (409, 0)
    expect ann.get(game).int_at("year") == 2 and ann.get(game).int_at("projects.size") == 0
  })
}

test "whatever fails, a year ends together with its report or not at all" with scenarios {
  with_server(() => {
    ann = sign_up("ann")
    game = start_game(ann)
    reply = simulate(() => ann.post("{game}/years/1/flood", ""))
    (year, report) = (ann.get(game).int_at("year"), ann.get("{game}/years/1/report"))
    expect (year, report.status()) is (1, 404) | (2, 200)
    if reply.end is :status(201) { expect report.body == reply.body }
  })
}
