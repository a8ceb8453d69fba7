// What lasting works have cost and saved over the years.
import json
import tasks
import server/scenarios { TestClient, anonymous, kill, start }
import ../main { with_server }
import ../model { Labor, Part, Tallies, Tally }
import ../river { Reach, Village }
import ../samples { ferry, one_reach, upton }
import ./steps { Scheduled, offer, play_years, proposal, seat, sign_up, start_game }

fn tallies(ann: TestClient, game: Str, year: Int) -> List<Tally> {
  reckoning = json.decode<Tallies>(ann.get("{game}/years/{year}/reckoning").body)
  expect reckoning.year == year
  reckoning.villages
}

// A tally that names nobody. `without` is what the village would have lost with no lasting works.
fn losing(name: Str, lost: Int, without: Int) -> Tally {
  Tally { name, lost, lost_with_no_lasting_works: without }
}

fn by_upton(sacks: Int, this_year: Int) -> List<Part> {
  [Part { village: "Upton", sacks, this_year }]
}

fn help_from(village: Str, days: Int) -> List<Labor> { [Labor { village, days }] }

// Upton raises its bank three times, and everyone repairs theirs twice.
fn play_eight_years(ann: TestClient, game: Str) {
  var schedule: List<Scheduled> = [
    Scheduled { year: 1, village: "Upton", work: :raise_bank, help: ("Ferry", 5) },
    Scheduled { year: 2, village: "Upton", work: :raise_bank, help: ("Ferry", 0) },
  ]

  for year in [3, 6] {
    for village in ["Upton", "Ferry", "Lowfield", "Millbrook"] {
      schedule.push(Scheduled { year, village, work: :repair_bank })
    }
  }

  schedule.push(Scheduled { year: 3, village: "Upton", work: :raise_bank, help: ("Ferry", 13) })
  play_years(ann, game, 8, schedule)
}

test "a higher bank goes on costing the neighbors, and nobody is blamed for a repair"
    with scenarios {
  with_server(() => {
    ann = sign_up("ann")
    game = start_game(ann)
    play_eight_years(ann, game)
    expect tallies(ann, game, 1) == [
      Tally {
        ..losing("Upton", 30, without: 247),
        lowered_by: by_upton(217, 217),
        helped_by: help_from("Ferry", 5),
      },
      Tally { ..losing("Ferry", 336, without: 247), raised_by: by_upton(89, 89) },
      Tally { ..losing("Lowfield", 365, without: 336), raised_by: by_upton(29, 29) },
      Tally { ..losing("Millbrook", 365, without: 336), raised_by: by_upton(29, 29) },
    ]

    expect tallies(ann, game, 8) == [
      Tally {
        ..losing("Upton", 30, without: 1_433),
        lowered_by: by_upton(1_403, 263),
        helped_by: help_from("Ferry", 18),
      },
      Tally { ..losing("Ferry", 2_565, without: 1_433), raised_by: by_upton(1_132, 143) },
      Tally { ..losing("Lowfield", 2_883, without: 2_550), raised_by: by_upton(333, 32) },
      Tally { ..losing("Millbrook", 2_883, without: 2_550), raised_by: by_upton(333, 32) },
    ]

    reckoning = ann.get("{game}/years/8/reckoning")
    expect reckoning.int_at("who_paid.size") == 1
    expect reckoning.text_at("who_paid.0")
      == "Upton's works have saved Upton 1,403 sacks so far. In flood losses, they have cost Ferry "
        + "1,132 sacks, Lowfield 333 sacks and Millbrook 333 sacks."
    expect reckoning.text_at("villages.1.story")
      == "Upton's works have raised Ferry's losses by 1,132 sacks. Ferry has given 18 days to "
        + "Upton. Ferry has lost 2,565 sacks in all, and would have lost 1,433 sacks with no lasting "
        + "works in the valley."
  })
}

test "a break that a neighbor's work caused goes on counting" with scenarios {
  with_server(() => {
    ann = sign_up("ann")
    game = start_game(
      ann,
      one_reach(
        2_200,
        Village { ..upton, bank_height: 120, bank_wear: 0 },
        Village { ..ferry, bank_wear: 3 },
      ),
    )

    play_years(ann, game, 2, [
      Scheduled { year: 1, village: "Upton", work: :raise_bank },
      Scheduled { year: 2, village: "Ferry", work: :repair_bank, help: ("Upton", 7) },
    ])

    expect tallies(ann, game, 2) == [
      Tally { ..losing("Upton", 0, without: 38), lowered_by: by_upton(38, 18) },
      Tally {
        ..losing("Ferry", 212, without: 0),
        raised_by: by_upton(212, 120),
        helped_by: help_from("Upton", 7),
      },
    ]
  })
}

test "a granary that came back down counts only for its years on the hill" with scenarios {
  with_server(() => {
    ann = sign_up("ann")
    river =
      one_reach(1_500, Village { ..upton, bank_height: 0 }, Village { ..ferry, bank_height: 0 })
    game = start_game(ann, river)
    moves = [1, 3].map(year => Scheduled { year, village: "Upton", work: :move_granary })
    play_years(ann, game, 4, moves)
    for (year, this_year, lost) in [(2, 5, 240), (3, 0, 503), (4, 0, 763)] {
      expect tallies(ann, game, year) == [
        Tally {
          ..losing("Upton", lost - 10, without: lost),
          lowered_by: by_upton(10, this_year),
          harvest_given_up: 20,
        },
        losing("Ferry", lost, without: lost),
      ]

      expect ann.get("{game}/years/{year}/reckoning").text_at("villages.1.story")
        == "There's nothing to tell about Ferry so far."
    }

    expect ann.get("{game}/years/3/report").int_at("villages.0.raised_by.0.sacks") == 126
  })
}

test "a wetland is thanked every year, and a project that lapsed counts for nothing"
    with scenarios {
  with_server(() => {
    ann = sign_up("ann")
    game = start_game(ann, one_reach(4_000))
    _ = ann.post("{game}/years/1/projects", proposal("Ferry", :raise_bank, days: 10))
    expect ann.post("{game}/years/1/projects/1/offers", offer("Upton", 4)).status() == 200
    play_years(ann, game, 2, [
      Scheduled { year: 1, village: "Upton", work: :set_aside_wetland },
      Scheduled { year: 2, village: "Ferry", work: :repair_bank, help: ("Upton", 3) },
    ])

    expect tallies(ann, game, 2) == [
      Tally {
        ..losing("Upton", 180, without: 371),
        lowered_by: by_upton(191, 34),
        harvest_given_up: 60,
      },
      Tally {
        ..losing("Ferry", 208, without: 371),
        lowered_by: by_upton(163, 20),
        helped_by: help_from("Upton", 3),
      },
    ]

    expect ann.get("{game}/years/2/reckoning").int_at("who_paid.size") == 1
  })
}

test "good years never cancel bad ones" with scenarios {
  with_server(() => {
    ann = sign_up("ann")
    river = one_reach(3_000, Village { ..upton, bank_wear: 0 }, Village { ..ferry, bank_wear: 0 })
    game = start_game(ann, river)
    play_years(ann, game, 3, [
      Scheduled { year: 1, village: "Upton", work: :set_aside_wetland },
      Scheduled { year: 2, village: "Upton", work: :raise_bank },
    ])

    expect tallies(ann, game, 3) == [
      Tally {
        ..losing("Upton", 17, without: 94),
        lowered_by: by_upton(77, 40),
        harvest_given_up: 90,
      },
      Tally {
        ..losing("Ferry", 96, without: 94),
        raised_by: by_upton(10, 8),
        lowered_by: by_upton(8, 0),
      },
    ]
  })
}

// Either raise alone breaks Lowfield's bank in year 1.
fn play_two_raises(ann: TestClient) -> Text {
  lowfield = Village { name: "Lowfield", side: :left, bank_height: 194, bank_wear: 3, homes: 0 }
  var river = one_reach(4_000)
  river.reaches.push(Reach { villages: [lowfield] })
  game = start_game(ann, river)
  raises = ["Upton", "Ferry"].map(village => Scheduled { year: 1, village, work: :raise_bank })
  play_years(ann, game, 2, raises)
  game
}

test "a village that two neighbors harmed together hears of it, though neither is blamed"
    with scenarios {
  with_server(() => {
    ann = sign_up("ann")
    game = play_two_raises(ann)
    for (year, builders_losses, lost, without) in [
      (1, (50, 247), 200, 172),
      (2, (98, 371), 400, 372),
    ] {
      villages = tallies(ann, game, year)
      for builder in villages[..2] {
        expect (builder.lost, builder.lost_with_no_lasting_works) == builders_losses
      }

      expect villages[2..] == [losing("Lowfield", lost, without)]
      expect ann.get("{game}/years/{year}/reckoning").text_at("villages.2.story")
        == "Lowfield has lost {lost} sacks in all, and would have lost {without} sacks with no "
          + "lasting works in the valley."
    }
  })
}

test "a reckoning is refused just as its year's report is" with scenarios {
  with_server(() => {
    (ann, bo, cy, eve) = (sign_up("ann"), sign_up("bo"), sign_up("cy"), sign_up("eve"))
    (game, unplayed) = (start_game(ann), start_game(ann))
    (_, cy_id) = (seat(ann, game, bo, "Ferry"), seat(ann, game, cy, "Upton"))
    play_eight_years(ann, game)
    expect bo.get("{game}/years/8/reckoning").body == ann.get("{game}/years/8/reckoning").body
    expect cy.get("{game}/years/8/reckoning").status() == 200
    expect ann.delete("{game}/players/{cy_id}").status() == 204

    var refusals = [(eve, "{game}/years/8", 404), (cy, "{game}/years/8", 404)][..]
      + [(anonymous(), "{game}/years/8", 401), (ann, "{unplayed}/years/1", 404)]
    for year in ["0", "9", "-1", "x", "9223372036854775807", "-9223372036854775808"] {
      refusals.push((ann, "{game}/years/{year}", 404))
    }

    for (client, year, status) in refusals {
      refused = client.get("{year}/reckoning")
      expect refused.status() == status and refused.body == client.get("{year}/report").body
    }
  })
}

test "asking for a reckoning changes nothing, and nothing later changes it" with scenarios {
  with_server(() => {
    ann = sign_up("ann")
    game = start_game(ann)
    play_eight_years(ann, game)
    (before, path) = (ann.get(game).body, "{game}/years/8/reckoning")
    reckoning = ann.get(path).body
    expect ann.get(game).body == before

    _ = ann.post("{game}/years/9/projects", proposal("Ferry", :set_aside_wetland))
    expect ann.get(path).body == reckoning
    expect ann.post("{game}/years/9/flood", "").int_at("built.size") == 1
    expect ann.get(path).body == reckoning

    kill()
    start([])
    expect ann.get(path).body == reckoning
  })
}

test "a reckoning that races a flood or its game's deletion is whole, or isn't found"
    with scenarios {
  with_server(() => {
    ann = sign_up("ann")
    (game, twin) = (start_game(ann), start_game(ann))
    schedule = [1, 2].map(year => Scheduled { year, village: "Upton", work: :raise_bank })
    play_years(ann, game, 1, schedule)
    play_years(ann, twin, 2, schedule)
    _ = ann.post("{game}/years/2/projects", proposal("Upton", :raise_bank))
    whole = ann.get("{twin}/years/2/reckoning").body
    calls = [
      ann.new_request("GET", "{game}/years/2/reckoning", ""),
      ann.new_request("GET", "{twin}/years/2/reckoning", ""),
      ann.new_request("POST", "{game}/years/2/flood", ""),
      ann.new_request("DELETE", twin, ""),
    ]

    replies = simulate(only: [], () => tasks.map_index(4, i => calls[i].send()))
    for reply in replies[..2] { expect reply.body == whole or reply.status() == 404 }
    expect replies[2].status() == 201 and replies[3].status() == 204
    expect ann.get("{game}/years/2/reckoning").body == whole
  })
}
