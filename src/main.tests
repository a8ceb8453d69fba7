// Starts the real server on a simulated network, disk and clock. A test that does so is a scene,
// and scenes/ has a file of them for each subject:
//
//   steps          No scenes, but the steps that they share, such as `start_game`. Read it first
//   games          Starting, listing and deleting games, and their titles
//   key            The key that it takes to start a game
//   accounts       Deleting an account
//   village_names  Which names a river may have, and which village a typed name means
//   players        Invitations and seats
//   projects       Proposals, offers and cancellations
import json { Json }
import tasks
import server/access_test { Customer }
import server/request_search
import server/scenarios { TestClient, anonymous, kill, start }
import server/two_worlds
import ./model { Labor, Model, Part, Tallies, Tally, Totals }
import ./river { Reach, River, Village }
import ./samples { ferry, one_reach, river_json, upton }
import ./works { Work }
import ./scenes/steps {
  Scheduled, invite, log_in, new_game, numbers_of, offer, path_of, play_years, proposal, seat,
  sign_up, start_game,
}

pub fn with_server(scenario: fn()) { scenarios.run(main, scenario) }

pub fn with_server_set_to(settings: [Str], scenario: fn()) {
  scenarios.run(main, settings: settings, scenario)
}

// For a scene that starts the server itself.
pub fn with_server_stopped(scenario: fn()) { scenarios.run(main, autostart: false, scenario) }

test "nothing that a facilitator does in one game shows in another of theirs" with scenarios {
  with_server(() => {
    (ann, bo, cy) = (sign_up("ann"), sign_up("bo"), sign_up("cy"))
    (earlier, game, later) = (start_game(ann), start_game(ann), start_game(ann))
    _ = (seat(ann, game, bo, "Upton"), ann.post("{game}/years/1/flood", ""))
    unused = invite(ann, game, "Ferry")
    paths: List<Text> = [
      "/games",
      game,
      "{game}/players",
      "{game}/years/1/report",
      "{game}/years/2/report",
      "{game}/years/1/reckoning",
      "{game}/years/2/reckoning",
      "{game}/years/2/preview",
      "{game}/years/2/preview?flood=1",
    ]

    seen = paths.map(path => bo.get(path).body)
    for other in [earlier, later] {
      _ = seat(ann, other, cy, "Upton")
      expect cy.post("{other}/years/1/projects", proposal("Upton", :raise_bank)).status() == 201
      for year in 1..=2 {
        expect ann.post("{other}/years/{year}/flood", "").status() == 201
      }

      expect paths.map(path => bo.get(path).body) == seen
      for path in paths[1..] { expect cy.get(path).status() == 404 }

      expect ann.delete("{other}/invitations").status() == 204 and ann.delete(other).status() == 204
      expect paths.map(path => bo.get(path).body) == seen
    }

    expect cy.post("{game}/players", unused).status() == 201
  })
}

test "the facilitator sends the flood, and every player reads the same report" with scenarios {
  with_server(() => {
    (ann, bo) = (sign_up("ann"), sign_up("bo"))
    game = start_game(ann)
    _ = seat(ann, game, bo, "Upton")
    expect ann.get(game).int_at("seed") == 7 and not bo.get(game).contains("seed")
    _ = bo.post("{game}/years/1/projects", proposal("Upton", :raise_bank))
    expect bo.post("{game}/years/1/flood", "").status() == 403
    expect bo.get("{game}/years/1/report").status() == 404

    report = ann.post("{game}/years/1/flood", "")
    expect report.int_at("water.entered") == 5_200 * (51 + 76 + 102 + 128 + 102 + 76 + 51) / 100
    expect report.int_at("water.entered")
      == ["stored", "soaked_up", "passed_downstream"].sum(part => report.int_at("water.{part}"))
    expect report.text_at("built.0.harmed.0.village") == "Ferry"
    expect report.int_at("built.0.harmed.0.losses_with") == report.int_at("villages.1.lost")
    expect report.text_at("villages.0.lowered_by.0.work") == "raise_bank"
    expect report.text_at("villages.1.raised_by.0.village") == "Upton"
    expect report.int_at("villages.0.raised_by.size") == 0
    expect report.text_at("who_paid.0").starts_with("Upton's higher bank saved Upton")
    expect bo.post("{game}/years/1/projects", proposal("Upton", :repair_bank)).status() == 409

    expect ann.post("{game}/years/2/flood", "").status() == 201
    kill()
    start([])
    expect bo.get("{game}/years/1/report").body == report.body
  })
}

test "a facilitator who means to try a flood doesn't send it" with scenarios {
  with_server(() => {
    ann = sign_up("ann")
    game = start_game(ann)
    play_years(ann, game, 1)
    _ = ann.post("{game}/years/2/projects", proposal("Upton", :raise_bank))
    before = ann.get(game).body
    for (query, body) in [
      ("", `{"preview": true}`),
      ("", `{"flood": 1}`),
      ("", "[]"),
      ("", "not json"),
      ("?flood=1", `{}`),
      ("?preview=true", ""),
    ] {
      expect ann.post("{game}/years/2/flood{query}", body).status() == 400
    }

    expect ann.get(game).body == before and ann.get("{game}/years/2/report").status() == 404
    expect ann.post("{game}/years/2/flood", `{}`).status() == 201
    expect ann.post("{game}/years/3/flood", "").status() == 201
    expect ann.get(game).int_at("year") == 4
  })
}

type Word = Text where it.size <= 20

const empty_bodies: List<Text> = ["", `{}`, " \{\t}\r\n"]

// Each query and body that says something, in whatever shape, with this word or without.
fn requests_for_more(word: Str) -> List<(Text, Text)> {
  (quoted, encoded) = (json.quote(word), word.percent_encode())
  queries: List<Text> = ["?{encoded}", "?{encoded}=", "?{encoded}=1", "?flood={encoded}"]
  bodies: List<Text> = [
    "\{{quoted}:true}",
    "\{{quoted}:null}",
    "\{{quoted}:\{}}",
    "\{}{quoted}",
    "[{quoted}]",
    "{encoded}=1",
    quoted,
    "null",
    "0",
    " ",
    `{`,
  ]

  bodies.map(body => ("", body))
    + queries.flat_map(query => empty_bodies.map(body => (query, body)))
}

test "a year ends only by a request that asks for nothing else" (word: Word, is_form: Bool)
    with scenarios {
  set_time_limit(2m)
  with_server(() => {
    ann = sign_up("ann")
    game = start_game(ann)
    before = ann.get(game).body
    body_type: scenarios.BodyType = if is_form { :form } else { :json }
    for (query, body) in requests_for_more(word) {
      expect ann.post("{game}/years/1/flood{query}", body, body_type).status() == 400
    }

    expect ann.get(game).body == before
    for at, body in empty_bodies {
      expect ann.post("{game}/years/{at + 1}/flood", body, body_type).status() == 201
    }
  })
}

test "a flood that asks for something else gets 400 before any other refusal, or a repeat's reply"
    with scenarios {
  with_server(() => {
    (ann, bo, eve) = (sign_up("ann"), sign_up("bo"), sign_up("eve"))
    game = start_game(ann)
    _ = seat(ann, game, bo, "Upton")
    for (client, year, usual) in [
      (eve, "{game}/years/1", 404),
      (ann, "{game}0/years/1", 404),
      (bo, "{game}/years/1", 403),
      (ann, "{game}/years/2", 409),
      (ann.with_header("idempotency-key", "k"), "{game}/years/1", 201),
    ] {
      expect client.post("{year}/flood", "").status() == usual
      expect client.post("{year}/flood", `{"preview":true}`).status() == 400
      expect client.post("{year}/flood?flood=1", "").status() == 400
    }
  })
}

// A narrow reach, where a small Upton has no bank, so that the numbers are easy to follow.
fn small_river(granary: river.GranarySite) -> River {
  small = Village { ..upton, fields: 10, homes: 25, bank_height: 0, granary }
  River { reaches: [Reach { width: 10, inflow: 1_000, villages: [small, ferry] }] }
}

test "a report that was worked out by hand" with scenarios {
  with_server(() => {
    ann = sign_up("ann")
    game = start_game(ann, small_river(granary: :riverside))
    year = "{game}/years/1"
    _ = ann.post("{year}/projects", proposal("Upton", :move_granary))
    _ = ann.post("{year}/projects", proposal("Ferry", :repair_bank, days: 3))
    report = ann.post("{year}/flood", "")

    // Upton's fields stand in 25, 45, 68, 93, 92, 82 and 72 cm, and soak up 10 cm each day.
    expect report.json_at("water")
      == `{"entered":5860,"stored":620,"soaked_up":700,"passed_downstream":4540}`
    expect report.json_at("villages.0.losses") == `{"crops":88,"homes":63,"granary":0}`
    expect report.int_at("villages.0.lost_with_no_new_works") == 93 + 63 + 100
    expect report.int_at("villages.0.harvest") == 95
    expect report.int_at("villages.0.lowered_by.0.sacks") == 105
    expect report.int_at("built.size") == 1 and report.int_at("built.0.harvest_given_up") == 5
    expect report.json_at("lapsed")
      == `[{"number":2,"village":"Ferry","work":"repair_bank","days_needed":10,"days_short":7,`
        + `"days_given":{"Ferry":3}}]`
    expect ann.get(game).int_at("villages.0.sacks") == 95 - 88 - 63
  })
}

test "a village whose whole crop drowns ends on nothing, wherever its granary is" with scenarios {
  with_server(() => {
    ann = sign_up("ann")
    game = start_game(
      ann,
      one_reach(
        4_000,
        Village { ..upton, homes: 0, bank_height: 0, granary: :hill },
        Village { ..ferry, homes: 0, bank_height: 0 },
      ),
    )

    report = ann.post("{game}/years/1/flood", "")
    for at, harvest in [190, 200] {
      expect report.int_at("villages.{at}.deepest") == 160
      for field in ["harvest", "losses.crops", "lost"] {
        expect report.int_at("villages.{at}.{field}") == harvest
      }

      expect ann.get(game).int_at("villages.{at}.sacks") == 0
    }
  })
}

test "a granary that comes down is blamed for the larger harvest's losses too" with scenarios {
  with_server(() => {
    ann = sign_up("ann")
    game = start_game(ann, small_river(granary: :hill))
    expect ann.post("{game}/years/1/projects", proposal("Upton", :move_granary)).status() == 201
    report = ann.post("{game}/years/1/flood", "")
    expect report.int_at("villages.0.harvest") == 100
    expect report.json_at("villages.0.losses") == `{"crops":93,"homes":63,"granary":100}`
    expect report.int_at("villages.0.lost_with_no_new_works") == 151
    expect report.int_at("villages.0.raised_by.0.sacks") == 105
    expect report.int_at("built.0.harvest_given_up") == -5
  })
}

test "a rerun counts a neighbor's crop from its harvest too" with scenarios {
  with_server(() => {
    ann = sign_up("ann")
    game = start_game(ann, one_reach(4_000, upton, Village { ..ferry, granary: :hill }))
    expect ann.post("{game}/years/1/projects", proposal("Upton", :raise_bank)).status() == 201
    report = ann.post("{game}/years/1/flood", "")
    expect report.int_at("villages.1.deepest") == 79 and report.int_at("villages.1.harvest") == 190
    expect report.json_at("villages.1.losses") == `{"crops":150,"homes":58,"granary":0}`
    expect report.int_at("built.0.harmed.0.losses_without") == 121
    expect report.int_at("villages.1.raised_by.0.sacks") == 87
    expect report.int_at("villages.0.lowered_by.0.sacks") == 217
  })
}

fn tallies(ann: TestClient, game: Str, year: Int) -> List<Tally> {
  reckoning = json.decode<Tallies>(ann.get("{game}/years/{year}/reckoning").body)
  expect reckoning.year == year
  reckoning.villages
}

// What each village lost, and would have lost with no lasting works.
fn totals(ann: TestClient, game: Str, year: Int) -> List<(Int, Int)> {
  reckoning = json.decode<Totals>(ann.get("{game}/years/{year}/reckoning").body)
  reckoning.villages.map(total => (total.lost, total.lost_with_no_lasting_works))
}

fn by_upton(sacks: Int, this_year: Int) -> List<Part> {
  [Part { village: "Upton", sacks, this_year }]
}

fn help_from(village: Str, days: Int) -> List<Labor> { [Labor { village, days }] }

// Upton raises its bank three times, and everyone repairs theirs twice.
fn play_eight_years(ann: TestClient, game: Str) {
  var schedule: List<Scheduled> = [
    Scheduled { year: 1, village: "Upton", work: :raise_bank, help: ("Ferry", 5) },
    Scheduled { year: 2, village: "Upton", work: :raise_bank, help: ("Ferry", 0) },
  ]

  for year in [3, 6] {
    for village in ["Upton", "Ferry", "Lowfield", "Millbrook"] {
      schedule.push(Scheduled { year, village, work: :repair_bank })
    }
  }

  schedule.push(Scheduled { year: 3, village: "Upton", work: :raise_bank, help: ("Ferry", 13) })
  play_years(ann, game, 8, schedule)
}

test "a higher bank goes on costing the neighbors, and nobody is blamed for a repair"
    with scenarios {
  with_server(() => {
    ann = sign_up("ann")
    game = start_game(ann)
    play_eight_years(ann, game)
    expect tallies(ann, game, 1) == [
      Tally { name: "Upton", lowered_by: by_upton(217, 217), helped_by: help_from("Ferry", 5) },
      Tally { name: "Ferry", raised_by: by_upton(89, 89) },
      Tally { name: "Lowfield", raised_by: by_upton(29, 29) },
      Tally { name: "Millbrook", raised_by: by_upton(29, 29) },
    ]

    expect tallies(ann, game, 8) == [
      Tally { name: "Upton", lowered_by: by_upton(1_403, 263), helped_by: help_from("Ferry", 18) },
      Tally { name: "Ferry", raised_by: by_upton(1_132, 143) },
      Tally { name: "Lowfield", raised_by: by_upton(333, 32) },
      Tally { name: "Millbrook", raised_by: by_upton(333, 32) },
    ]

    expect totals(ann, game, 8) == [(30, 1_433), (2_565, 1_433), (2_883, 2_550), (2_883, 2_550)]

    reckoning = ann.get("{game}/years/8/reckoning")
    expect reckoning.int_at("who_paid.size") == 1
    expect reckoning.text_at("who_paid.0")
      == "Upton's works have saved Upton 1,403 sacks so far. In flood losses, they have cost Ferry "
        + "1,132 sacks, Lowfield 333 sacks and Millbrook 333 sacks."
    expect reckoning.text_at("villages.1.story")
      == "Upton's works have raised Ferry's losses by 1,132 sacks. Ferry has given 18 days to "
        + "Upton. Ferry has lost 2,565 sacks in all, and would have lost 1,433 sacks with no lasting "
        + "works in the valley."
  })
}

test "a break that a neighbor's work caused goes on counting" with scenarios {
  with_server(() => {
    ann = sign_up("ann")
    game = start_game(
      ann,
      one_reach(
        2_200,
        Village { ..upton, bank_height: 120, bank_wear: 0 },
        Village { ..ferry, bank_wear: 3 },
      ),
    )

    play_years(ann, game, 2, [
      Scheduled { year: 1, village: "Upton", work: :raise_bank },
      Scheduled { year: 2, village: "Ferry", work: :repair_bank, help: ("Upton", 7) },
    ])

    expect tallies(ann, game, 2) == [
      Tally { name: "Upton", lowered_by: by_upton(38, 18) },
      Tally { name: "Ferry", raised_by: by_upton(212, 120), helped_by: help_from("Upton", 7) },
    ]
  })
}

test "a granary that came back down counts only for its years on the hill" with scenarios {
  with_server(() => {
    ann = sign_up("ann")
    river =
      one_reach(1_500, Village { ..upton, bank_height: 0 }, Village { ..ferry, bank_height: 0 })
    game = start_game(ann, river)
    play_years(ann, game, 4, [1, 3].map(year => Scheduled {
      year,
      village: "Upton",
      work: :move_granary,
    }))

    for (year, this_year) in [(2, 5), (3, 0), (4, 0)] {
      expect tallies(ann, game, year) == [
        Tally { name: "Upton", lowered_by: by_upton(10, this_year), harvest_given_up: 20 },
        Tally { name: "Ferry" },
      ]

      expect ann.get("{game}/years/{year}/reckoning").text_at("villages.1.story")
        == "There's nothing to tell about Ferry so far."
    }

    expect totals(ann, game, 4) == [(753, 763), (763, 763)]
    expect ann.get("{game}/years/3/report").int_at("villages.0.raised_by.0.sacks") == 126
  })
}

test "a wetland is thanked every year, and a project that lapsed counts for nothing"
    with scenarios {
  with_server(() => {
    ann = sign_up("ann")
    game = start_game(ann, one_reach(4_000))
    _ = ann.post("{game}/years/1/projects", proposal("Ferry", :raise_bank, days: 10))
    expect ann.post("{game}/years/1/projects/1/offers", offer("Upton", 4)).status() == 200
    play_years(ann, game, 2, [
      Scheduled { year: 1, village: "Upton", work: :set_aside_wetland },
      Scheduled { year: 2, village: "Ferry", work: :repair_bank, help: ("Upton", 3) },
    ])

    expect tallies(ann, game, 2) == [
      Tally { name: "Upton", lowered_by: by_upton(191, 34), harvest_given_up: 60 },
      Tally { name: "Ferry", lowered_by: by_upton(163, 20), helped_by: help_from("Upton", 3) },
    ]

    expect ann.get("{game}/years/2/reckoning").int_at("who_paid.size") == 1
  })
}

test "good years never cancel bad ones" with scenarios {
  with_server(() => {
    ann = sign_up("ann")
    river = one_reach(3_000, Village { ..upton, bank_wear: 0 }, Village { ..ferry, bank_wear: 0 })
    game = start_game(ann, river)
    play_years(ann, game, 3, [
      Scheduled { year: 1, village: "Upton", work: :set_aside_wetland },
      Scheduled { year: 2, village: "Upton", work: :raise_bank },
    ])

    expect tallies(ann, game, 3) == [
      Tally { name: "Upton", lowered_by: by_upton(77, 40), harvest_given_up: 90 },
      Tally { name: "Ferry", raised_by: by_upton(10, 8), lowered_by: by_upton(8, 0) },
    ]
  })
}

// Either raise alone breaks Lowfield's bank in year 1.
fn play_two_raises(ann: TestClient) -> Text {
  lowfield = Village { name: "Lowfield", side: :left, bank_height: 194, bank_wear: 3, homes: 0 }
  var river = one_reach(4_000)
  river.reaches.push(Reach { villages: [lowfield] })
  game = start_game(ann, river)
  play_years(ann, game, 2, ["Upton", "Ferry"].map(village => Scheduled {
    year: 1,
    village,
    work: :raise_bank,
  }))

  game
}

test "a village that two neighbors harmed together hears of it, though neither is blamed"
    with scenarios {
  with_server(() => {
    ann = sign_up("ann")
    game = play_two_raises(ann)
    expect totals(ann, game, 1) == [(50, 247), (50, 247), (200, 172)]
    expect totals(ann, game, 2) == [(98, 371), (98, 371), (400, 372)]
    for (year, lost, without) in [(1, 200, 172), (2, 400, 372)] {
      expect tallies(ann, game, year)[2] == Tally { name: "Lowfield" }
      expect ann.get("{game}/years/{year}/reckoning").text_at("villages.2.story")
        == "Lowfield has lost {lost} sacks in all, and would have lost {without} sacks with no "
          + "lasting works in the valley."
    }
  })
}

test "a reckoning is refused just as its year's report is" with scenarios {
  with_server(() => {
    (ann, bo, cy, eve) = (sign_up("ann"), sign_up("bo"), sign_up("cy"), sign_up("eve"))
    (game, unplayed) = (start_game(ann), start_game(ann))
    (_, cy_id) = (seat(ann, game, bo, "Ferry"), seat(ann, game, cy, "Upton"))
    play_eight_years(ann, game)
    expect bo.get("{game}/years/8/reckoning").body == ann.get("{game}/years/8/reckoning").body
    expect cy.get("{game}/years/8/reckoning").status() == 200
    expect ann.delete("{game}/players/{cy_id}").status() == 204

    var refusals = [(eve, "{game}/years/8", 404), (cy, "{game}/years/8", 404)][..]
      + [(anonymous(), "{game}/years/8", 401), (ann, "{unplayed}/years/1", 404)]
    for year in ["0", "9", "-1", "x", "9223372036854775807", "-9223372036854775808"] {
      refusals.push((ann, "{game}/years/{year}", 404))
    }

    for (client, year, status) in refusals {
      refused = client.get("{year}/reckoning")
      expect refused.status() == status and refused.body == client.get("{year}/report").body
    }
  })
}

test "asking for a reckoning changes nothing, and nothing later changes it" with scenarios {
  with_server(() => {
    ann = sign_up("ann")
    game = start_game(ann)
    play_eight_years(ann, game)
    (before, path) = (ann.get(game).body, "{game}/years/8/reckoning")
    reckoning = ann.get(path).body
    expect ann.get(game).body == before

    _ = ann.post("{game}/years/9/projects", proposal("Ferry", :set_aside_wetland))
    expect ann.get(path).body == reckoning
    expect ann.post("{game}/years/9/flood", "").int_at("built.size") == 1
    expect ann.get(path).body == reckoning

    kill()
    start([])
    expect ann.get(path).body == reckoning
  })
}

test "a reckoning that races a flood or its game's deletion is whole, or isn't found"
    with scenarios {
  with_server(() => {
    ann = sign_up("ann")
    (game, twin) = (start_game(ann), start_game(ann))
    schedule = [1, 2].map(year => Scheduled { year, village: "Upton", work: :raise_bank })
    play_years(ann, game, 1, schedule)
    play_years(ann, twin, 2, schedule)
    _ = ann.post("{game}/years/2/projects", proposal("Upton", :raise_bank))
    whole = ann.get("{twin}/years/2/reckoning").body
    calls = [
      ann.new_request("GET", "{game}/years/2/reckoning", ""),
      ann.new_request("GET", "{twin}/years/2/reckoning", ""),
      ann.new_request("POST", "{game}/years/2/flood", ""),
      ann.new_request("DELETE", twin, ""),
    ]

    replies = simulate(only: [], () => tasks.map_index(4, i => calls[i].send()))
    for reply in replies[..2] { expect reply.body == whole or reply.status() == 404 }
    expect replies[2].status() == 201 and replies[3].status() == 204
    expect ann.get("{game}/years/2/reckoning").body == whole
  })
}

fn losses_in(year: model.Year) -> List<Int> { year.villages.map(village => village.lost) }

// What the year's projects added to each village's losses, and took from them.
fn blame_in(year: model.Year) -> List<(Int, Int)> {
  year.villages.map(village => {
    (village.raised_by.sum(reason => reason.sacks), village.lowered_by.sum(reason => reason.sacks))
  })
}

test "a player tries the plan against an average flood, before and after helping" with scenarios {
  with_server(() => {
    (ann, bo) = (sign_up("ann"), sign_up("bo"))
    game = start_game(ann)
    year = "{game}/years/1"
    _ = seat(ann, game, bo, "Ferry")
    _ = ann.post("{year}/projects", proposal("Upton", :raise_bank, days: 20))
    before = ann.get(game).body
    unaided = numbers_of(bo.get("{year}/preview"))
    expect unaided.year == 1 and unaided.strength_by_day == [40, 60, 80, 100, 80, 60, 40]
    expect unaided.built.is_empty() and unaided.lapsed.map(job => job.work) == [:raise_bank]
    expect losses_in(unaided) == [32, 32, 92, 92]
    expect ann.get(game).body == before and ann.get(game).int_at("projects.0.days_short") == 5
    expect bo.get("{year}/report").status() == 404

    expect bo.post("{year}/projects/1/offers", offer("Ferry", 5)).status() == 200
    aided = numbers_of(bo.get("{year}/preview"))
    expect aided.built.map(each => each.project.work) == [:raise_bank] and aided.lapsed.is_empty()
    expect losses_in(aided) == [0, 50, 98, 98]
    expect blame_in(aided) == [(0, 32), (18, 0), (6, 0), (6, 0)]
    expect aided.water
      == model.Water { entered: 23_920, stored: 560, soaked_up: 2_780, passed_downstream: 20_580 }
  })
}

// The report that a preview foretells.
fn less_its_mark(preview: scenarios.Reply) -> Text {
  expect preview.body.starts_with(`{"preview":true,`)
  preview.body.replace(`"preview":true,`, "")
}

test "the facilitator rehearses a flood, and a player tries a repair against it later"
    with scenarios {
  with_server(() => {
    (ann, bo) = (sign_up("ann"), sign_up("bo"))
    game = start_game(ann)
    _ = seat(ann, game, bo, "Ferry")
    _ = ann.post("{game}/years/1/projects", proposal("Upton", :raise_bank, days: 20))
    _ = bo.post("{game}/years/1/projects/1/offers", offer("Ferry", 5))
    rehearsal = ann.get("{game}/years/1/preview?flood=1")
    first = numbers_of(rehearsal)
    expect first.strength_by_day == [51, 76, 102, 128, 102, 76, 51]
    expect losses_in(first) == [30, 336, 365, 365]
    expect ann.post("{game}/years/1/flood", "").body == less_its_mark(rehearsal)
    expect bo.get("{game}/years/1/report").body == less_its_mark(rehearsal)

    play_years(ann, game, 2)
    neglected = numbers_of(bo.get("{game}/years/3/preview?flood=1"))
    expect neglected.year == 3 and neglected.strength_by_day == first.strength_by_day
    expect neglected.villages.all(village => village.breach is not none)
    expect losses_in(neglected) == [422, 454, 442, 442]
    places = json.decode<model.Valley>(bo.get(game).json_at("river")).places()
    expect places.map(place => place.bank_height) == [180, 150, 150, 150]

    expect bo.post("{game}/years/3/projects", proposal("Ferry", :repair_bank)).status() == 201
    repaired = numbers_of(bo.get("{game}/years/3/preview?flood=1"))
    expect repaired.villages[1].breach is none and losses_in(repaired) == [470, 30, 468, 468]
    expect blame_in(repaired) == [(48, 0), (0, 424), (26, 0), (26, 0)]
  })
}

test "a granary that comes down is told with the harvest that it gains" with scenarios {
  with_server(() => {
    ann = sign_up("ann")
    river = one_reach(3_200, Village { ..upton, homes: 0, granary: :hill })
    year = "{start_game(ann, river)}/years/1"
    _ = ann.post("{year}/projects", proposal("Upton", :move_granary))
    (tried, sent) = (ann.get("{year}/preview?flood=1"), ann.post("{year}/flood", ""))
    kill()
    start([])
    for reply in [tried, sent, ann.get("{year}/report")] {
      expect reply.int_at("built.0.harvest_given_up") == -10
      expect reply.text_at("who_paid.0")
        == "Upton's granary move saved nobody anything this year. In flood losses, it cost Upton 2 "
          + "sacks. The work took 20 days from Upton. Upton gained 10 sacks of harvest by it."
    }
  })
}

test "the facilitator may try any year's flood, and a player only those that have come"
    with scenarios {
  year = each(1, 3, 50)
  with_server(() => {
    (ann, bo) = (sign_up("ann"), sign_up("bo"))
    game = start_game(ann)
    _ = seat(ann, game, bo, "Ferry")
    play_years(ann, game, year - 1)
    for tried in 1..=50 {
      path = "{game}/years/{year}/preview?flood={tried}"
      (anns, bos) = (ann.get(path), bo.get(path))
      expect anns.json_at("strength_by_day")
        == json.encode(weather.flood_of(7, tried).strength_by_day)
      if tried < year {
        expect bos.body == anns.body
      } else {
        expect bos.status() == 403 and bos.text_at("error") == "not_the_facilitator"
      }
    }

    // Naming a later year in the path doesn't make its floods past ones.
    expect bo.get("{game}/years/{year + 1}/preview?flood={year}").text_at("error") == "wrong_year"
  })
}

test "a flood is chosen by a whole number from 1 to 50, and nothing else" with scenarios {
  with_server(() => {
    ann = sign_up("ann")
    game = start_game(ann)
    play_years(ann, game, 2)
    for flood in [
      "0", "51", "1.5", "big", "", "-1", "1e1", "%201", "1&flood=2", "18446744073709551617",
    ] {
      refused = ann.get("{game}/years/3/preview?flood={flood}")
      expect refused.status() == 400 and refused.text_at("field") == "flood"
    }
  })
}

test "a preview is refused just as a proposal is" with scenarios {
  with_server(() => {
    (ann, bo, eve) = (sign_up("ann"), sign_up("bo"), sign_up("eve"))
    (game, finished) = (start_game(ann), start_game(ann))
    bo_id = seat(ann, game, bo, "Ferry")
    play_years(ann, game, 2)
    play_years(ann, finished, 50)
    expect bo.get("{game}/years/3/preview").status() == 200
    expect ann.delete("{game}/players/{bo_id}").status() == 204
    for (client, year, status, code) in [
      (ann, "{game}/years/2", 409, "wrong_year"),
      (ann, "{game}/years/4", 409, "wrong_year"),
      (ann, "{game}/years/-1", 409, "wrong_year"),
      (ann, "{finished}/years/50", 409, "game_over"),
      (ann, "{finished}/years/51", 409, "game_over"),
      (eve, "{game}/years/3", 404, "not_found"),
      (eve, "{game}/years/4", 404, "not_found"),
      (eve, "{finished}/years/51", 404, "not_found"),
      (bo, "{game}/years/3", 404, "not_found"),
    ] {
      refused = client.get("{year}/preview")
      expect refused.status() == status and refused.text_at("error") == code
      expect refused.body == client.post("{year}/projects", proposal("Ferry", :raise_bank)).body
    }
  })
}

test "a preview that races an offer and the flood is of one moment, and disturbs neither"
    with scenarios {
  with_server(() => {
    (ann, bo) = (sign_up("ann"), sign_up("bo"))
    game = start_game(ann)
    year = "{game}/years/1"
    _ = seat(ann, game, bo, "Ferry")
    _ = ann.post("{year}/projects", proposal("Upton", :raise_bank, days: 20))
    _ = bo.post("{year}/projects/1/offers", offer("Ferry", 5))
    built = ann.get("{year}/preview?flood=1")
    _ = bo.post("{year}/projects/1/offers", offer("Ferry", 0))
    lapsed = ann.get("{year}/preview?flood=1")
    calls = [
      ann.new_request("GET", "{year}/preview?flood=1", ""),
      bo.new_request("GET", "{year}/preview?flood=1", ""),
      bo.new_request("POST", "{year}/projects/1/offers", offer("Ferry", 5)),
      ann.new_request("POST", "{year}/flood", ""),
    ]

    replies = simulate(only: [], () => tasks.map_index(4, i => calls[i].send()))
    expect [built.body, lapsed.body].has(replies[0].body)
      or replies[0].text_at("error") == "wrong_year"
    expect (replies[1].status(), replies[2].status()) is (403 | 409, 200 | 409)
    expect replies[3].body == less_its_mark(if replies[2].status() == 200 { built } else { lapsed })
  })
}

// Ann facilitates, Bo plays for Upton, Cy for Ferry, and Eve isn't in the game.
type Person = ann | bo | cy | eve

table Hamlet | title: Str {
  upton      | "Upton"
  ferry      | "Ferry"
  lowfield   | "Lowfield"
}

type Days = Int where 0 <= it <= 31
type ProjectNumber = Int where 1 <= it <= 3
type EarlyYear = Int where 1 <= it <= 3

type Move =
  | propose(Hamlet, Work, Days?)
  | offer(Hamlet, ProjectNumber, Days)
  | cancel(ProjectNumber)
  | preview(EarlyYear?)
  | flood
  | crash

type Moves = List<(Person, Move)> where it.size <= 40

// Three projects that are short of days, so that the moves have something to act on.
const opening: List<(Person, Move)> = [
  (:bo, :propose(:upton, :raise_bank, 24)),
  (:cy, :propose(:ferry, :set_aside_wetland, 0)),
  (:ann, :propose(:lowfield, :move_granary, 18)),
]

fn Person.speaks_for(self, village: Str) -> Bool {
  self is :ann or (self is :bo and village == "Upton") or (self is :cy and village == "Ferry")
}

// Makes a move in the model, and returns the status that the server should have given it.
fn expected_status(edit plain: Model, person: Person, move: Move) -> Int {
  if person is :eve { return 404 }
  match move {
    :propose(village, _, _) | :offer(village, _, _) if not person.speaks_for(village.title) => 403
    :propose(village, work, days) => if plain.propose(
      village.title,
      work,
      days.map(count => Int(count)),
    ) {
      201
    } else {
      409
    }
    :offer(_, number, _) | :cancel(number) if not plain.jobs.any(job => job.number == number) => 404
    :offer(village, number, days) => if plain.offer(number, village.title, days) {
      200
    } else {
      409
    }
    :cancel(number) => {
      is_theirs = plain.jobs.any(job => job.number == number and person.speaks_for(job.village))
      if is_theirs and plain.cancel(number) { 204 } else { 403 }
    }
    :preview(some(tried)) if person is not :ann and tried >= plain.year => 403
    :preview(_) => 200
    :flood => if person is :ann { 201 } else { 403 }
    :crash => 200
  }
}

fn send(client: TestClient, game: Str, year: Int, move: Move) -> scenarios.Reply {
  projects = "{game}/years/{year}/projects"
  match move {
    :propose(village, work, days) => {
      // Unlike `proposal`, this sends a null for no days.
      body = json.object().put("village", village.title).put("work", work.name).put("days", days)
      client.post(projects, body.finish())
    }
    :offer(village, number, days) =>
      client.post("{projects}/{number}/offers", offer(village.title, days))
    :cancel(number) => client.delete("{projects}/{number}")
    :preview(none) => client.get("{game}/years/{year}/preview")
    :preview(some(tried)) => client.get("{game}/years/{year}/preview?flood={tried}")
    :flood => client.post("{game}/years/{year}/flood", "")
    :crash => {
      kill()
      start([])
      client.get(game)
    }
  }
}

// Seed 7's flood of this year, or else an average one.
fn strengths_of(year: Int?) -> List<Int> {
  chosen = year else return [40, 60, 80, 100, 80, 60, 40]
  weather.flood_of(7, chosen).strength_by_day.map(strength => Int(strength))
}

data ShownVillage { name: Text, sacks: Int, free_days: Int, possible_works: Map<Text, Int> }

data ShownGame is Json {
  year: Int,
  river: model.Valley,
  villages: List<ShownVillage>,
  projects: List<model.Job>,
}

fn expected_game(plain: Model) -> ShownGame {
  villages = plain.valley.places().map(place => ShownVillage {
    name: place.name,
    sacks: plain.sacks.get(place.name) else 0,
    free_days: plain.free_days(place.name),
    possible_works: Map.of_pairs(
      Work.all.filter_map(work => ("{work.name}", try place.days_for(work)))
    ),
  })

  ShownGame { year: plain.year, river: plain.valley, villages, projects: plain.jobs }
}

test "whoever makes whatever moves, the replies agree with the plain model" (moves: Moves)
    with scenarios {
  set_time_limit(3m)
  with_server(() => {
    clients = Person.all.map(person => sign_up(person.name))
    game = start_game(clients[0])
    _ = (seat(clients[0], game, clients[1], "Upton"), seat(clients[0], game, clients[2], "Ferry"))
    var plain = Model { valley: model.valley_of(samples.four_villages()) }
    var reports = List<Text>()
    for (person, move) in opening + moves + [(Person.ann, Move.flood)] {
      reply = send(clients[Int(person)], game, plain.year, move)
      expect reply.status() == expected_status(edit plain, person, move)
      if move is :preview(tried) and reply.status() == 200 {
        expect numbers_of(reply) == plain.preview(strengths_of(tried))
      }

      if (person, move) is (:ann, :flood) {
        expect json.decode<model.Year>(reply.body) == plain.end_year(strengths_of(plain.year))
        reports.push(reply.body)
      }

      expect json.decode<ShownGame>(clients[1].get(game).body) == expected_game(plain)
    }

    for at, report in reports {
      expect clients[2].get("{game}/years/{at + 1}/report").body == report
      reckoning = clients[2].get("{game}/years/{at + 1}/reckoning")
      expect json.decode<Tallies>(reckoning.body) == plain.reckon(at + 1)
      expect json.decode<Totals>(reckoning.body) == plain.totals(at + 1)
    }
  })
}

test "a year's flood comes once, and builds a racing project only if that was accepted"
    with scenarios {
  with_server(() => {
    ann = sign_up("ann")
    game = start_game(ann)
    calls = [("flood", ""), ("flood", ""), ("projects", proposal("Upton", :raise_bank))]
    statuses = simulate(only: [], () => {
      tasks.map_index(3, i => ann.post("{game}/years/1/{calls[i].0}", calls[i].1).status())
    })

    expect statuses[..2].sorted() == [201, 409]
    built = ann.get("{game}/years/1/report").int_at("built.size")
    expect (statuses[2], built) is (201, 1) | (409, 0)
    expect ann.get(game).int_at("year") == 2 and ann.get(game).int_at("projects.size") == 0
  })
}

test "whatever fails, a year ends together with its report or not at all" with scenarios {
  with_server(() => {
    ann = sign_up("ann")
    game = start_game(ann)
    reply = simulate(() => ann.post("{game}/years/1/flood", ""))
    (year, report) = (ann.get(game).int_at("year"), ann.get("{game}/years/1/report"))
    expect (year, report.status()) is (1, 404) | (2, 200)
    if reply.end is :status(201) { expect report.body == reply.body }
  })
}

// A customer is a facilitator and their players.
fn set_up_customer(name: Str) -> Customer {
  (owner, spare) = (sign_up(name), log_in(name))
  (player, leaver) = (sign_up("{name}-player"), sign_up("{name}-leaver"))
  named_game = new_game(
    title: "{name}'s workshop",
    river: river_json(fourth: "{name} mill"),
    key: `"both-banks-of-the-river"`,
  )

  game = path_of(owner.post("/games", named_game))
  projects = "{game}/years/2/projects"
  _ = owner.post("{game}/years/1/flood", "")
  _ = seat(owner, game, player, "Upton")
  leaver_id = seat(owner, game, leaver, "Ferry")
  _ = owner.post(projects, proposal("Upton", :raise_bank, days: 20))
  _ = owner.post("{projects}/1/offers", offer("Ferry", 2))
  _ = owner.post(projects, proposal("Lowfield", :set_aside_wetland))
  _ = owner.post(projects, proposal("Lowfield", :repair_bank))
  _ = owner.post(projects, proposal("Ferry", :move_granary))
  Customer {
    people: [owner, player],
    leavers: [
      (spare, spare.new_request("POST", "/logout", "")),
      (leaver, owner.new_request("DELETE", "{game}/players/{leaver_id}", "")),
    ],
  }
}

test "each route keeps games apart" with scenarios {
  set_time_limit(5m)

  // An invitation is meant to work for whoever holds its code.
  access_test.run(with_server, set_up_customer, [:shared_input("POST /games/:id/players", "code")])
}

// This fails if a generated request breaks a rule in state.stet, causes a panic or gets a 500.
test "no sequence of requests breaks a rule" (seed: request_search.Seed) with scenarios {
  set_time_limit(3m)
  request_search.run(with_server, seed, set_up_customer)
}

test "nobody else can tell that Ann has a game" with scenarios {
  set_time_limit(2m)
  two_worlds.run(with_server, worlds => {
    (ann, bo) = (sign_up("ann"), sign_up("bo"))
    _ = start_game(bo)
    secret = worlds.secretly(
      owner: ann,
      outsiders: [bo, anonymous()],
      () => ann.post("/games", new_game()),
    )

    year = "{path_of(secret)}/years/1"
    _ = (bo.post("{year}/projects/1/offers", offer("Ferry", 1)), bo.delete("{year}/projects/1"))
    _ = bo.post("{year}/flood", "")
  })
}

// A seed with the same first flood as seed 7, and another second one.
fn twin_seed() -> weather.Seed {
  for seed in 8..100_000 {
    if weather.flood_of(seed, 1) == weather.flood_of(7, 1)
        and weather.flood_of(seed, 2) != weather.flood_of(7, 2) {
      return seed
    }
  }

  panic("there are only 2,430 floods")
}

test "a player learns nothing of the seed but the floods that have come" with scenarios {
  set_time_limit(4m)
  twin_game = new_game(seed: twin_seed())

  // The search would try every pair of a report's numbers in these two paths, and never finish. So
  // Bo sends them in the scene, where his replies are compared too.
  sent_by_hand = [
    "POST /games/:id/years/:year/projects/:number/offers",
    "DELETE /games/:id/years/:year/projects/:number",
  ]

  two_worlds.run(with_server, except: sent_by_hand, worlds => {
    (ann, bo) = (sign_up("ann"), sign_up("bo"))
    started = worlds.secretly_either(
      owner: ann,
      outsiders: [bo],
      () => ann.post("/games", new_game()),
      () => ann.post("/games", twin_game),
    )

    game = path_of(started)
    _ = seat(ann, game, bo, "Upton")
    expect bo.post("{game}/years/1/projects", proposal("Upton", :raise_bank)).status() == 201
    expect ann.post("{game}/years/1/flood", "").status() == 201
    expect bo.get("{game}/years/1/report").status() == 200
    expect bo.get("{game}/years/1/reckoning").status() == 200

    year = "{game}/years/2"
    replies = [
      bo.post("{year}/projects", proposal("Upton", :repair_bank)),
      bo.post("{year}/projects", proposal("Upton", :repair_bank)),
      bo.post("{year}/projects", proposal("Ferry", :repair_bank)),
      bo.post("{game}/years/3/projects", proposal("Upton", :move_granary)),
      bo.post("{year}/projects/1/offers", offer("Upton", 3)),
      bo.post("{year}/projects/1/offers", offer("Upton", 99)),
      bo.get(game),
      bo.delete("{year}/projects/1"),
      bo.post("{year}/flood", ""),
      bo.get("{year}/report"),
      bo.get("{year}/reckoning"),
      bo.get("{year}/preview"),
      bo.get("{year}/preview?flood=1"),
      bo.get("{year}/preview?flood=2"),
      bo.get("{year}/preview?flood=50"),
    ]

    expect replies.map(reply => reply.status())
      == [201, 409, 403, 409, 200, 409, 200, 204, 403, 404, 404, 200, 200, 403, 403]
  })
}
