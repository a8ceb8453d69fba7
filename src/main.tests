// Starts the real server on a simulated network, disk and clock. A test that does so is a scene,
// and scenes/ has a file of them for each subject:
//
//   steps          No scenes, but the steps that they share, such as `start_game`. Read it first
//   games          Starting, listing and deleting games, and their titles
//   key            The key that it takes to start a game
//   accounts       Deleting an account
//   village_names  Which names a river may have, and which village a typed name means
//   players        Invitations and seats
//   projects       Proposals, offers and cancellations
//   floods         Ending a year
//   reports        A report's numbers and sentences
//   previews       Trying a plan before its flood
import json { Json }
import tasks
import server/access_test { Customer }
import server/request_search
import server/scenarios { TestClient, anonymous, kill, start }
import server/two_worlds
import ./model { Labor, Model, Part, Tallies, Tally, Totals }
import ./river { Reach, Village }
import ./samples { ferry, one_reach, river_json, upton }
import ./works { Work }
import ./scenes/steps {
  Scheduled, invite, log_in, new_game, numbers_of, offer, path_of, play_years, proposal, seat,
  sign_up, start_game,
}

pub fn with_server(scenario: fn()) { scenarios.run(main, scenario) }

pub fn with_server_set_to(settings: [Str], scenario: fn()) {
  scenarios.run(main, settings: settings, scenario)
}

// For a scene that starts the server itself.
pub fn with_server_stopped(scenario: fn()) { scenarios.run(main, autostart: false, scenario) }

test "nothing that a facilitator does in one game shows in another of theirs" with scenarios {
  with_server(() => {
    (ann, bo, cy) = (sign_up("ann"), sign_up("bo"), sign_up("cy"))
    (earlier, game, later) = (start_game(ann), start_game(ann), start_game(ann))
    _ = (seat(ann, game, bo, "Upton"), ann.post("{game}/years/1/flood", ""))
    unused = invite(ann, game, "Ferry")
    paths: List<Text> = [
      "/games",
      game,
      "{game}/players",
      "{game}/years/1/report",
      "{game}/years/2/report",
      "{game}/years/1/reckoning",
      "{game}/years/2/reckoning",
      "{game}/years/2/preview",
      "{game}/years/2/preview?flood=1",
    ]

    seen = paths.map(path => bo.get(path).body)
    for other in [earlier, later] {
      _ = seat(ann, other, cy, "Upton")
      expect cy.post("{other}/years/1/projects", proposal("Upton", :raise_bank)).status() == 201
      for year in 1..=2 {
        expect ann.post("{other}/years/{year}/flood", "").status() == 201
      }

      expect paths.map(path => bo.get(path).body) == seen
      for path in paths[1..] { expect cy.get(path).status() == 404 }

      expect ann.delete("{other}/invitations").status() == 204 and ann.delete(other).status() == 204
      expect paths.map(path => bo.get(path).body) == seen
    }

    expect cy.post("{game}/players", unused).status() == 201
  })
}

fn tallies(ann: TestClient, game: Str, year: Int) -> List<Tally> {
  reckoning = json.decode<Tallies>(ann.get("{game}/years/{year}/reckoning").body)
  expect reckoning.year == year
  reckoning.villages
}

// What each village lost, and would have lost with no lasting works.
fn totals(ann: TestClient, game: Str, year: Int) -> List<(Int, Int)> {
  reckoning = json.decode<Totals>(ann.get("{game}/years/{year}/reckoning").body)
  reckoning.villages.map(total => (total.lost, total.lost_with_no_lasting_works))
}

fn by_upton(sacks: Int, this_year: Int) -> List<Part> {
  [Part { village: "Upton", sacks, this_year }]
}

fn help_from(village: Str, days: Int) -> List<Labor> { [Labor { village, days }] }

// Upton raises its bank three times, and everyone repairs theirs twice.
fn play_eight_years(ann: TestClient, game: Str) {
  var schedule: List<Scheduled> = [
    Scheduled { year: 1, village: "Upton", work: :raise_bank, help: ("Ferry", 5) },
    Scheduled { year: 2, village: "Upton", work: :raise_bank, help: ("Ferry", 0) },
  ]

  for year in [3, 6] {
    for village in ["Upton", "Ferry", "Lowfield", "Millbrook"] {
      schedule.push(Scheduled { year, village, work: :repair_bank })
    }
  }

  schedule.push(Scheduled { year: 3, village: "Upton", work: :raise_bank, help: ("Ferry", 13) })
  play_years(ann, game, 8, schedule)
}

test "a higher bank goes on costing the neighbors, and nobody is blamed for a repair"
    with scenarios {
  with_server(() => {
    ann = sign_up("ann")
    game = start_game(ann)
    play_eight_years(ann, game)
    expect tallies(ann, game, 1) == [
      Tally { name: "Upton", lowered_by: by_upton(217, 217), helped_by: help_from("Ferry", 5) },
      Tally { name: "Ferry", raised_by: by_upton(89, 89) },
      Tally { name: "Lowfield", raised_by: by_upton(29, 29) },
      Tally { name: "Millbrook", raised_by: by_upton(29, 29) },
    ]

    expect tallies(ann, game, 8) == [
      Tally { name: "Upton", lowered_by: by_upton(1_403, 263), helped_by: help_from("Ferry", 18) },
      Tally { name: "Ferry", raised_by: by_upton(1_132, 143) },
      Tally { name: "Lowfield", raised_by: by_upton(333, 32) },
      Tally { name: "Millbrook", raised_by: by_upton(333, 32) },
    ]

    expect totals(ann, game, 8) == [(30, 1_433), (2_565, 1_433), (2_883, 2_550), (2_883, 2_550)]

    reckoning = ann.get("{game}/years/8/reckoning")
    expect reckoning.int_at("who_paid.size") == 1
    expect reckoning.text_at("who_paid.0")
      == "Upton's works have saved Upton 1,403 sacks so far. In flood losses, they have cost Ferry "
        + "1,132 sacks, Lowfield 333 sacks and Millbrook 333 sacks."
    expect reckoning.text_at("villages.1.story")
      == "Upton's works have raised Ferry's losses by 1,132 sacks. Ferry has given 18 days to "
        + "Upton. Ferry has lost 2,565 sacks in all, and would have lost 1,433 sacks with no lasting "
        + "works in the valley."
  })
}

test "a break that a neighbor's work caused goes on counting" with scenarios {
  with_server(() => {
    ann = sign_up("ann")
    game = start_game(
      ann,
      one_reach(
        2_200,
        Village { ..upton, bank_height: 120, bank_wear: 0 },
        Village { ..ferry, bank_wear: 3 },
      ),
    )

    play_years(ann, game, 2, [
      Scheduled { year: 1, village: "Upton", work: :raise_bank },
      Scheduled { year: 2, village: "Ferry", work: :repair_bank, help: ("Upton", 7) },
    ])

    expect tallies(ann, game, 2) == [
      Tally { name: "Upton", lowered_by: by_upton(38, 18) },
      Tally { name: "Ferry", raised_by: by_upton(212, 120), helped_by: help_from("Upton", 7) },
    ]
  })
}

test "a granary that came back down counts only for its years on the hill" with scenarios {
  with_server(() => {
    ann = sign_up("ann")
    river =
      one_reach(1_500, Village { ..upton, bank_height: 0 }, Village { ..ferry, bank_height: 0 })
    game = start_game(ann, river)
    play_years(ann, game, 4, [1, 3].map(year => Scheduled {
      year,
      village: "Upton",
      work: :move_granary,
    }))

    for (year, this_year) in [(2, 5), (3, 0), (4, 0)] {
      expect tallies(ann, game, year) == [
        Tally { name: "Upton", lowered_by: by_upton(10, this_year), harvest_given_up: 20 },
        Tally { name: "Ferry" },
      ]

      expect ann.get("{game}/years/{year}/reckoning").text_at("villages.1.story")
        == "There's nothing to tell about Ferry so far."
    }

    expect totals(ann, game, 4) == [(753, 763), (763, 763)]
    expect ann.get("{game}/years/3/report").int_at("villages.0.raised_by.0.sacks") == 126
  })
}

test "a wetland is thanked every year, and a project that lapsed counts for nothing"
    with scenarios {
  with_server(() => {
    ann = sign_up("ann")
    game = start_game(ann, one_reach(4_000))
    _ = ann.post("{game}/years/1/projects", proposal("Ferry", :raise_bank, days: 10))
    expect ann.post("{game}/years/1/projects/1/offers", offer("Upton", 4)).status() == 200
    play_years(ann, game, 2, [
      Scheduled { year: 1, village: "Upton", work: :set_aside_wetland },
      Scheduled { year: 2, village: "Ferry", work: :repair_bank, help: ("Upton", 3) },
    ])

    expect tallies(ann, game, 2) == [
      Tally { name: "Upton", lowered_by: by_upton(191, 34), harvest_given_up: 60 },
      Tally { name: "Ferry", lowered_by: by_upton(163, 20), helped_by: help_from("Upton", 3) },
    ]

    expect ann.get("{game}/years/2/reckoning").int_at("who_paid.size") == 1
  })
}

test "good years never cancel bad ones" with scenarios {
  with_server(() => {
    ann = sign_up("ann")
    river = one_reach(3_000, Village { ..upton, bank_wear: 0 }, Village { ..ferry, bank_wear: 0 })
    game = start_game(ann, river)
    play_years(ann, game, 3, [
      Scheduled { year: 1, village: "Upton", work: :set_aside_wetland },
      Scheduled { year: 2, village: "Upton", work: :raise_bank },
    ])

    expect tallies(ann, game, 3) == [
      Tally { name: "Upton", lowered_by: by_upton(77, 40), harvest_given_up: 90 },
      Tally { name: "Ferry", raised_by: by_upton(10, 8), lowered_by: by_upton(8, 0) },
    ]
  })
}

// Either raise alone breaks Lowfield's bank in year 1.
fn play_two_raises(ann: TestClient) -> Text {
  lowfield = Village { name: "Lowfield", side: :left, bank_height: 194, bank_wear: 3, homes: 0 }
  var river = one_reach(4_000)
  river.reaches.push(Reach { villages: [lowfield] })
  game = start_game(ann, river)
  play_years(ann, game, 2, ["Upton", "Ferry"].map(village => Scheduled {
    year: 1,
    village,
    work: :raise_bank,
  }))

  game
}

test "a village that two neighbors harmed together hears of it, though neither is blamed"
    with scenarios {
  with_server(() => {
    ann = sign_up("ann")
    game = play_two_raises(ann)
    expect totals(ann, game, 1) == [(50, 247), (50, 247), (200, 172)]
    expect totals(ann, game, 2) == [(98, 371), (98, 371), (400, 372)]
    for (year, lost, without) in [(1, 200, 172), (2, 400, 372)] {
      expect tallies(ann, game, year)[2] == Tally { name: "Lowfield" }
      expect ann.get("{game}/years/{year}/reckoning").text_at("villages.2.story")
        == "Lowfield has lost {lost} sacks in all, and would have lost {without} sacks with no "
          + "lasting works in the valley."
    }
  })
}

test "a reckoning is refused just as its year's report is" with scenarios {
  with_server(() => {
    (ann, bo, cy, eve) = (sign_up("ann"), sign_up("bo"), sign_up("cy"), sign_up("eve"))
    (game, unplayed) = (start_game(ann), start_game(ann))
    (_, cy_id) = (seat(ann, game, bo, "Ferry"), seat(ann, game, cy, "Upton"))
    play_eight_years(ann, game)
    expect bo.get("{game}/years/8/reckoning").body == ann.get("{game}/years/8/reckoning").body
    expect cy.get("{game}/years/8/reckoning").status() == 200
    expect ann.delete("{game}/players/{cy_id}").status() == 204

    var refusals = [(eve, "{game}/years/8", 404), (cy, "{game}/years/8", 404)][..]
      + [(anonymous(), "{game}/years/8", 401), (ann, "{unplayed}/years/1", 404)]
    for year in ["0", "9", "-1", "x", "9223372036854775807", "-9223372036854775808"] {
      refusals.push((ann, "{game}/years/{year}", 404))
    }

    for (client, year, status) in refusals {
      refused = client.get("{year}/reckoning")
      expect refused.status() == status and refused.body == client.get("{year}/report").body
    }
  })
}

test "asking for a reckoning changes nothing, and nothing later changes it" with scenarios {
  with_server(() => {
    ann = sign_up("ann")
    game = start_game(ann)
    play_eight_years(ann, game)
    (before, path) = (ann.get(game).body, "{game}/years/8/reckoning")
    reckoning = ann.get(path).body
    expect ann.get(game).body == before

    _ = ann.post("{game}/years/9/projects", proposal("Ferry", :set_aside_wetland))
    expect ann.get(path).body == reckoning
    expect ann.post("{game}/years/9/flood", "").int_at("built.size") == 1
    expect ann.get(path).body == reckoning

    kill()
    start([])
    expect ann.get(path).body == reckoning
  })
}

test "a reckoning that races a flood or its game's deletion is whole, or isn't found"
    with scenarios {
  with_server(() => {
    ann = sign_up("ann")
    (game, twin) = (start_game(ann), start_game(ann))
    schedule = [1, 2].map(year => Scheduled { year, village: "Upton", work: :raise_bank })
    play_years(ann, game, 1, schedule)
    play_years(ann, twin, 2, schedule)
    _ = ann.post("{game}/years/2/projects", proposal("Upton", :raise_bank))
    whole = ann.get("{twin}/years/2/reckoning").body
    calls = [
      ann.new_request("GET", "{game}/years/2/reckoning", ""),
      ann.new_request("GET", "{twin}/years/2/reckoning", ""),
      ann.new_request("POST", "{game}/years/2/flood", ""),
      ann.new_request("DELETE", twin, ""),
    ]

    replies = simulate(only: [], () => tasks.map_index(4, i => calls[i].send()))
    for reply in replies[..2] { expect reply.body == whole or reply.status() == 404 }
    expect replies[2].status() == 201 and replies[3].status() == 204
    expect ann.get("{game}/years/2/reckoning").body == whole
  })
}

// Ann facilitates, Bo plays for Upton, Cy for Ferry, and Eve isn't in the game.
type Person = ann | bo | cy | eve

table Hamlet | title: Str {
  upton      | "Upton"
  ferry      | "Ferry"
  lowfield   | "Lowfield"
}

type Days = Int where 0 <= it <= 31
type ProjectNumber = Int where 1 <= it <= 3
type EarlyYear = Int where 1 <= it <= 3

type Move =
  | propose(Hamlet, Work, Days?)
  | offer(Hamlet, ProjectNumber, Days)
  | cancel(ProjectNumber)
  | preview(EarlyYear?)
  | flood
  | crash

type Moves = List<(Person, Move)> where it.size <= 40

// Three projects that are short of days, so that the moves have something to act on.
const opening: List<(Person, Move)> = [
  (:bo, :propose(:upton, :raise_bank, 24)),
  (:cy, :propose(:ferry, :set_aside_wetland, 0)),
  (:ann, :propose(:lowfield, :move_granary, 18)),
]

fn Person.speaks_for(self, village: Str) -> Bool {
  self is :ann or (self is :bo and village == "Upton") or (self is :cy and village == "Ferry")
}

// Makes a move in the model, and returns the status that the server should have given it.
fn expected_status(edit plain: Model, person: Person, move: Move) -> Int {
  if person is :eve { return 404 }
  match move {
    :propose(village, _, _) | :offer(village, _, _) if not person.speaks_for(village.title) => 403
    :propose(village, work, days) => if plain.propose(
      village.title,
      work,
      days.map(count => Int(count)),
    ) {
      201
    } else {
      409
    }
    :offer(_, number, _) | :cancel(number) if not plain.jobs.any(job => job.number == number) => 404
    :offer(village, number, days) => if plain.offer(number, village.title, days) {
      200
    } else {
      409
    }
    :cancel(number) => {
      is_theirs = plain.jobs.any(job => job.number == number and person.speaks_for(job.village))
      if is_theirs and plain.cancel(number) { 204 } else { 403 }
    }
    :preview(some(tried)) if person is not :ann and tried >= plain.year => 403
    :preview(_) => 200
    :flood => if person is :ann { 201 } else { 403 }
    :crash => 200
  }
}

fn send(client: TestClient, game: Str, year: Int, move: Move) -> scenarios.Reply {
  projects = "{game}/years/{year}/projects"
  match move {
    :propose(village, work, days) => {
      // Unlike `proposal`, this sends a null for no days.
      body = json.object().put("village", village.title).put("work", work.name).put("days", days)
      client.post(projects, body.finish())
    }
    :offer(village, number, days) =>
      client.post("{projects}/{number}/offers", offer(village.title, days))
    :cancel(number) => client.delete("{projects}/{number}")
    :preview(none) => client.get("{game}/years/{year}/preview")
    :preview(some(tried)) => client.get("{game}/years/{year}/preview?flood={tried}")
    :flood => client.post("{game}/years/{year}/flood", "")
    :crash => {
      kill()
      start([])
      client.get(game)
    }
  }
}

// Seed 7's flood of this year, or else an average one.
fn strengths_of(year: Int?) -> List<Int> {
  chosen = year else return [40, 60, 80, 100, 80, 60, 40]
  weather.flood_of(7, chosen).strength_by_day.map(strength => Int(strength))
}

data ShownVillage { name: Text, sacks: Int, free_days: Int, possible_works: Map<Text, Int> }

data ShownGame is Json {
  year: Int,
  river: model.Valley,
  villages: List<ShownVillage>,
  projects: List<model.Job>,
}

fn expected_game(plain: Model) -> ShownGame {
  villages = plain.valley.places().map(place => ShownVillage {
    name: place.name,
    sacks: plain.sacks.get(place.name) else 0,
    free_days: plain.free_days(place.name),
    possible_works: Map.of_pairs(
      Work.all.filter_map(work => ("{work.name}", try place.days_for(work)))
    ),
  })

  ShownGame { year: plain.year, river: plain.valley, villages, projects: plain.jobs }
}

test "whoever makes whatever moves, the replies agree with the plain model" (moves: Moves)
    with scenarios {
  set_time_limit(3m)
  with_server(() => {
    clients = Person.all.map(person => sign_up(person.name))
    game = start_game(clients[0])
    _ = (seat(clients[0], game, clients[1], "Upton"), seat(clients[0], game, clients[2], "Ferry"))
    var plain = Model { valley: model.valley_of(samples.four_villages()) }
    var reports = List<Text>()
    for (person, move) in opening + moves + [(Person.ann, Move.flood)] {
      reply = send(clients[Int(person)], game, plain.year, move)
      expect reply.status() == expected_status(edit plain, person, move)
      if move is :preview(tried) and reply.status() == 200 {
        expect numbers_of(reply) == plain.preview(strengths_of(tried))
      }

      if (person, move) is (:ann, :flood) {
        expect json.decode<model.Year>(reply.body) == plain.end_year(strengths_of(plain.year))
        reports.push(reply.body)
      }

      expect json.decode<ShownGame>(clients[1].get(game).body) == expected_game(plain)
    }

    for at, report in reports {
      expect clients[2].get("{game}/years/{at + 1}/report").body == report
      reckoning = clients[2].get("{game}/years/{at + 1}/reckoning")
      expect json.decode<Tallies>(reckoning.body) == plain.reckon(at + 1)
      expect json.decode<Totals>(reckoning.body) == plain.totals(at + 1)
    }
  })
}

// A customer is a facilitator and their players.
fn set_up_customer(name: Str) -> Customer {
  (owner, spare) = (sign_up(name), log_in(name))
  (player, leaver) = (sign_up("{name}-player"), sign_up("{name}-leaver"))
  named_game = new_game(
    title: "{name}'s workshop",
    river: river_json(fourth: "{name} mill"),
    key: `"both-banks-of-the-river"`,
  )

  game = path_of(owner.post("/games", named_game))
  projects = "{game}/years/2/projects"
  _ = owner.post("{game}/years/1/flood", "")
  _ = seat(owner, game, player, "Upton")
  leaver_id = seat(owner, game, leaver, "Ferry")
  _ = owner.post(projects, proposal("Upton", :raise_bank, days: 20))
  _ = owner.post("{projects}/1/offers", offer("Ferry", 2))
  _ = owner.post(projects, proposal("Lowfield", :set_aside_wetland))
  _ = owner.post(projects, proposal("Lowfield", :repair_bank))
  _ = owner.post(projects, proposal("Ferry", :move_granary))
  Customer {
    people: [owner, player],
    leavers: [
      (spare, spare.new_request("POST", "/logout", "")),
      (leaver, owner.new_request("DELETE", "{game}/players/{leaver_id}", "")),
    ],
  }
}

test "each route keeps games apart" with scenarios {
  set_time_limit(5m)

  // An invitation is meant to work for whoever holds its code.
  access_test.run(with_server, set_up_customer, [:shared_input("POST /games/:id/players", "code")])
}

// This fails if a generated request breaks a rule in state.stet, causes a panic or gets a 500.
test "no sequence of requests breaks a rule" (seed: request_search.Seed) with scenarios {
  set_time_limit(3m)
  request_search.run(with_server, seed, set_up_customer)
}

test "nobody else can tell that Ann has a game" with scenarios {
  set_time_limit(2m)
  two_worlds.run(with_server, worlds => {
    (ann, bo) = (sign_up("ann"), sign_up("bo"))
    _ = start_game(bo)
    secret = worlds.secretly(
      owner: ann,
      outsiders: [bo, anonymous()],
      () => ann.post("/games", new_game()),
    )

    year = "{path_of(secret)}/years/1"
    _ = (bo.post("{year}/projects/1/offers", offer("Ferry", 1)), bo.delete("{year}/projects/1"))
    _ = bo.post("{year}/flood", "")
  })
}

// A seed with the same first flood as seed 7, and another second one.
fn twin_seed() -> weather.Seed {
  for seed in 8..100_000 {
    if weather.flood_of(seed, 1) == weather.flood_of(7, 1)
        and weather.flood_of(seed, 2) != weather.flood_of(7, 2) {
      return seed
    }
  }

  panic("there are only 2,430 floods")
}

test "a player learns nothing of the seed but the floods that have come" with scenarios {
  set_time_limit(4m)
  twin_game = new_game(seed: twin_seed())

  // The search would try every pair of a report's numbers in these two paths, and never finish. So
  // Bo sends them in the scene, where his replies are compared too.
  sent_by_hand = [
    "POST /games/:id/years/:year/projects/:number/offers",
    "DELETE /games/:id/years/:year/projects/:number",
  ]

  two_worlds.run(with_server, except: sent_by_hand, worlds => {
    (ann, bo) = (sign_up("ann"), sign_up("bo"))
    started = worlds.secretly_either(
      owner: ann,
      outsiders: [bo],
      () => ann.post("/games", new_game()),
      () => ann.post("/games", twin_game),
    )

    game = path_of(started)
    _ = seat(ann, game, bo, "Upton")
    expect bo.post("{game}/years/1/projects", proposal("Upton", :raise_bank)).status() == 201
    expect ann.post("{game}/years/1/flood", "").status() == 201
    expect bo.get("{game}/years/1/report").status() == 200
    expect bo.get("{game}/years/1/reckoning").status() == 200

    year = "{game}/years/2"
    replies = [
      bo.post("{year}/projects", proposal("Upton", :repair_bank)),
      bo.post("{year}/projects", proposal("Upton", :repair_bank)),
      bo.post("{year}/projects", proposal("Ferry", :repair_bank)),
      bo.post("{game}/years/3/projects", proposal("Upton", :move_granary)),
      bo.post("{year}/projects/1/offers", offer("Upton", 3)),
      bo.post("{year}/projects/1/offers", offer("Upton", 99)),
      bo.get(game),
      bo.delete("{year}/projects/1"),
      bo.post("{year}/flood", ""),
      bo.get("{year}/report"),
      bo.get("{year}/reckoning"),
      bo.get("{year}/preview"),
      bo.get("{year}/preview?flood=1"),
      bo.get("{year}/preview?flood=2"),
      bo.get("{year}/preview?flood=50"),
    ]

    expect replies.map(reply => reply.status())
      == [201, 409, 403, 409, 200, 409, 200, 204, 403, 404, 404, 200, 200, 403, 403]
  })
}
