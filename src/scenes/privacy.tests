// Who can learn what of a game, and searches for a request that breaks a rule.
import server/access_test { Customer }
import server/request_search
import server/scenarios { anonymous }
import server/two_worlds
import ../main { with_server }
import ../samples { river_json }
import ../weather
import ./steps { invite, log_in, new_game, offer, path_of, proposal, seat, sign_up, start_game }

test "nothing that a facilitator does in one game shows in another of theirs" with scenarios {
  with_server(() => {
    (ann, bo, cy) = (sign_up("ann"), sign_up("bo"), sign_up("cy"))
    (earlier, game, later) = (start_game(ann), start_game(ann), start_game(ann))
    _ = (seat(ann, game, bo, "Upton"), ann.post("{game}/years/1/flood", ""))
    unused = invite(ann, game, "Ferry")
    paths: List<Text> = [
      "/games",
      game,
      "{game}/players",
      "{game}/years/1/report",
      "{game}/years/2/report",
      "{game}/years/1/reckoning",
      "{game}/years/2/reckoning",
      "{game}/years/2/preview",
      "{game}/years/2/preview?flood=1",
    ]

    seen = paths.map(path => bo.get(path).body)
    for other in [earlier, later] {
      _ = seat(ann, other, cy, "Upton")
      expect cy.post("{other}/years/1/projects", proposal("Upton", :raise_bank)).status() == 201
      for year in 1..=2 {
        expect ann.post("{other}/years/{year}/flood", "").status() == 201
      }

      expect paths.map(path => bo.get(path).body) == seen
      for path in paths[1..] { expect cy.get(path).status() == 404 }

      expect ann.delete("{other}/invitations").status() == 204 and ann.delete(other).status() == 204
      expect paths.map(path => bo.get(path).body) == seen
    }

    expect cy.post("{game}/players", unused).status() == 201
  })
}

// A customer is a facilitator and their players.
fn set_up_customer(name: Str) -> Customer {
  (owner, spare) = (sign_up(name), log_in(name))
  (player, leaver) = (sign_up("{name}-player"), sign_up("{name}-leaver"))
  named_game = new_game(
    title: "{name}'s workshop",
    river: river_json(fourth: "{name} mill"),
    key: `"both-banks-of-the-river"`,
  )

  game = path_of(owner.post("/games", named_game))
  projects = "{game}/years/2/projects"
  _ = owner.post("{game}/years/1/flood", "")
  _ = seat(owner, game, player, "Upton")
  leaver_id = seat(owner, game, leaver, "Ferry")
  _ = owner.post(projects, proposal("Upton", :raise_bank, days: 20))
  _ = owner.post("{projects}/1/offers", offer("Ferry", 2))
  _ = owner.post(projects, proposal("Lowfield", :set_aside_wetland))
  _ = owner.post(projects, proposal("Lowfield", :repair_bank))
  _ = owner.post(projects, proposal("Ferry", :move_granary))
  Customer {
    people: [owner, player],
    leavers: [
      (spare, spare.new_request("POST", "/logout", "")),
      (leaver, owner.new_request("DELETE", "{game}/players/{leaver_id}", "")),
    ],
  }
}

test "each route keeps games apart" with scenarios {
  set_time_limit(5m)

  // An invitation is meant to work for whoever holds its code.
  access_test.run(with_server, set_up_customer, [:shared_input("POST /games/:id/players", "code")])
}

// This fails if a generated request breaks a rule in state.stet, causes a panic or gets a 500.
test "no sequence of requests breaks a rule" (seed: request_search.Seed) with scenarios {
  set_time_limit(3m)
  request_search.run(with_server, seed, set_up_customer)
}

test "nobody else can tell that Ann has a game" with scenarios {
  set_time_limit(2m)
  two_worlds.run(with_server, worlds => {
    (ann, bo) = (sign_up("ann"), sign_up("bo"))
    _ = start_game(bo)
    secret = worlds.secretly(
      owner: ann,
      outsiders: [bo, anonymous()],
      () => ann.post("/games", new_game()),
    )

    year = "{path_of(secret)}/years/1"
    _ = (bo.post("{year}/projects/1/offers", offer("Ferry", 1)), bo.delete("{year}/projects/1"))
    _ = bo.post("{year}/flood", "")
  })
}

// A seed with the same first flood as seed 7, and another second one.
fn twin_seed() -> weather.Seed {
  for seed in 8..100_000 {
    if weather.flood_of(seed, 1) == weather.flood_of(7, 1)
        and weather.flood_of(seed, 2) != weather.flood_of(7, 2) {
      return seed
    }
  }

  panic("there are only 2,430 floods")
}

test "a player learns nothing of the seed but the floods that have come" with scenarios {
  set_time_limit(4m)
  twin_game = new_game(seed: twin_seed())

  // The search would try every pair of a report's numbers in these two paths, and never finish. So
  // Bo sends them in the scene, where his replies are compared too.
  sent_by_hand = [
    "POST /games/:id/years/:year/projects/:number/offers",
    "DELETE /games/:id/years/:year/projects/:number",
  ]

  two_worlds.run(with_server, except: sent_by_hand, worlds => {
    (ann, bo) = (sign_up("ann"), sign_up("bo"))
    started = worlds.secretly_either(
      owner: ann,
      outsiders: [bo],
      () => ann.post("/games", new_game()),
      () => ann.post("/games", twin_game),
    )

    game = path_of(started)
    _ = seat(ann, game, bo, "Upton")
    expect bo.post("{game}/years/1/projects", proposal("Upton", :raise_bank)).status() == 201
    expect ann.post("{game}/years/1/flood", "").status() == 201
    expect bo.get("{game}/years/1/report").status() == 200
    expect bo.get("{game}/years/1/reckoning").status() == 200

    year = "{game}/years/2"
    replies = [
      bo.post("{year}/projects", proposal("Upton", :repair_bank)),
      bo.post("{year}/projects", proposal("Upton", :repair_bank)),
      bo.post("{year}/projects", proposal("Ferry", :repair_bank)),
      bo.post("{game}/years/3/projects", proposal("Upton", :move_granary)),
      bo.post("{year}/projects/1/offers", offer("Upton", 3)),
      bo.post("{year}/projects/1/offers", offer("Upton", 99)),
      bo.get(game),
      bo.delete("{year}/projects/1"),
      bo.post("{year}/flood", ""),
      bo.get("{year}/report"),
      bo.get("{year}/reckoning"),
      bo.get("{year}/preview"),
      bo.get("{year}/preview?flood=1"),
      bo.get("{year}/preview?flood=2"),
      bo.get("{year}/preview?flood=50"),
    ]

    expect replies.map(reply => reply.status())
      == [201, 409, 403, 409, 200, 409, 200, 204, 403, 404, 404, 200, 200, 403, 403]
  })
}
