// Proposals, offers and cancellations.
import tasks
import server/scenarios
import ../main { with_server }
import ../river { Village }
import ../samples { one_reach, upton }
import ../works { Work }
import ./steps { offer, proposal, seat, sign_up, start_game }

test "a village gives its own project what it can, and a neighbor makes up the rest"
    with scenarios {
  with_server(() => {
    ann = sign_up("ann")
    game = start_game(ann)
    projects = "{game}/years/1/projects"
    expect ann.post(projects, proposal("Upton", :raise_bank)).int_at("days_given.Upton") == 25
    expect ann.post(projects, proposal("Upton", :move_granary)).int_at("days_short") == 15
    expect ann.post("{projects}/2/offers", offer("Ferry", 15)).int_at("days_short") == 0
    expect ann.get(game).int_at("villages.1.free_days") == 15

    expect ann.delete("{projects}/2").status() == 204
    expect ann.get(game).int_at("villages.1.free_days") == 30
  })
}

test "a player decides for their own village, and no other" with scenarios {
  with_server(() => {
    (ann, bo, cy) = (sign_up("ann"), sign_up("bo"), sign_up("cy"))
    game = start_game(ann)
    projects = "{game}/years/1/projects"
    _ = (seat(ann, game, bo, "Upton"), seat(ann, game, cy, "Ferry"))
    expect cy.post(projects, proposal("Upton", :raise_bank)).status() == 403
    expect bo.post(projects, proposal("Upton", :raise_bank, days: 20)).status() == 201
    expect bo.post("{projects}/1/offers", offer("Ferry", 5)).status() == 403
    expect cy.post("{projects}/1/offers", offer("Upton", 0)).status() == 403
    expect cy.post("{projects}/1/offers", offer("Ferry", 5)).int_at("days_short") == 0
    expect cy.delete("{projects}/1").status() == 403
    expect bo.delete("{projects}/1").status() == 204
  })
}

test "a refused request says why, and changes nothing" with scenarios {
  with_server(() => {
    ann = sign_up("ann")
    game = start_game(ann)
    expect ann.post("{game}/years/1/projects", proposal("Upton", :raise_bank)).status() == 201
    before = ann.get(game).body
    for (path, body, status, code) in [
      ("1/projects", proposal("Upton", :raise_bank), 409, "already_planned"),
      ("1/projects", proposal("Nowhere", :raise_bank), 400, "no_such_village"),
      ("1/projects", proposal("Upton", :repair_bank, days: 6), 409, "too_few_days"),
      ("2/projects", proposal("Ferry", :raise_bank), 409, "wrong_year"),
      ("1/projects/1/offers", offer("Ferry", 1), 409, "too_many_days"),
      ("1/projects/1/offers", offer("Ferry", -1), 400, "days"),
      ("1/projects/2/offers", offer("Ferry", 1), 404, "not_found"),
    ] {
      reply = ann.post("{game}/years/{path}", body)
      expect reply.status() == status and reply.contains(code)
    }

    expect ann.get(game).body == before
  })
}

test "a work that can't be done isn't listed, and its refusal says why" with scenarios {
  with_server(() => {
    ann = sign_up("ann")
    river = one_reach(4_000, Village { ..upton, bank_height: 1_971, bank_wear: 0, fields: 5 })
    game = start_game(ann, river)
    expect ann.get(game).json_at("villages.0.possible_works") == `{"move_granary":20}`
    for (work, code) in [
      (Work.raise_bank, "bank_at_its_highest"),
      (Work.repair_bank, "bank_is_sound"),
      (Work.set_aside_wetland, "too_few_fields"),
    ] {
      refused = ann.post("{game}/years/1/projects", proposal("Upton", work))
      expect refused.status() == 409 and refused.text_at("error") == code
    }
  })
}

test "two offers at once can't spend the same days" with scenarios {
  with_server(() => {
    ann = sign_up("ann")
    projects = "{start_game(ann)}/years/1/projects"
    _ = ann.post(projects, proposal("Upton", :raise_bank, days: 0))
    _ = ann.post(projects, proposal("Lowfield", :raise_bank, days: 0))
    statuses = simulate(only: [], () => {
      tasks.map_index(2, i => ann.post("{projects}/{i + 1}/offers", offer("Ferry", 20)).status())
    })

    expect statuses.sorted() == [200, 409]
  })
}
