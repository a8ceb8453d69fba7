// Invitations and seats.
import tasks
import server/scenarios { becomes_true }
import ../main { with_server }
import ../samples { one_reach }
import ./steps { invitation, invite, offer, proposal, seat, sign_up, start_game }

test "only the facilitator invites players, and one who leaves sees no more" with scenarios {
  with_server(() => {
    (ann, bo, cy) = (sign_up("ann"), sign_up("bo"), sign_up("cy"))
    game = start_game(ann)
    expect bo.get(game).status() == 404
    (bo_id, cy_id) = (seat(ann, game, bo, "Upton"), seat(ann, game, cy, "Ferry"))
    expect bo.get(game).status() == 200 and bo.get("{game}/players").int_at("players.size") == 2
    expect bo.post("{game}/invitations", invitation("Ferry")).status() == 403
    expect bo.delete("{game}/invitations").status() == 403
    expect ann.post("{game}/invitations", invitation("Nowhere")).status() == 400

    expect bo.delete("{game}/players/{cy_id}").status() == 403
    expect bo.delete("{game}/players/{bo_id}").status() == 204
    spare = invite(ann, game, "Upton")
    expect ann.delete("{game}/players/{cy_id}").status() == 204
    expect cy.post("{game}/players", spare).status() == 404
    expect bo.get(game).status() == 404 and cy.get(game).status() == 404
  })
}

test "an invitation seats one player, in its own game, unless it's withdrawn" with scenarios {
  with_server(() => {
    (ann, players) = (sign_up("ann"), [sign_up("bo"), sign_up("cy")])
    game = start_game(ann)
    withdrawn = invite(ann, game, "Upton")
    expect ann.delete("{game}/invitations").status() == 204
    expect players[0].post("{game}/players", withdrawn).status() == 404

    code = invite(ann, game, "Upton")
    expect ann.post("{game}/players", code).status() == 409
    expect players[0].post("{start_game(ann)}/players", code).status() == 404
    statuses = simulate(only: [], () => {
      tasks.map_index(2, i => players[i].post("{game}/players", code).status())
    })

    expect statuses.sorted() == [201, 404]
  })
}

test "a second invitation moves a player, and their project stays with its village" with scenarios {
  with_server(() => {
    (ann, bo) = (sign_up("ann"), sign_up("bo"))
    game = start_game(ann, one_reach(4_000))
    projects = "{game}/years/1/projects"
    bo_id = seat(ann, game, bo, "Upton")
    expect bo.post(projects, proposal("Upton", :raise_bank)).int_at("number") == 1
    expect bo.post("{game}/players", invite(ann, game, "Ferry")).status() == 201

    listed = ann.get("{game}/players")
    expect listed.int_at("players.size") == 1 and listed.text_at("players.0.id") == bo_id
    expect listed.text_at("players.0.village") == "Ferry"
    expect bo.get(game).json_at("projects.0.days_given") == `{"Upton":25}`

    refused = bo.delete("{projects}/1")
    expect refused.status() == 403 and refused.text_at("error") == "not_your_village"
    proposed = bo.post(projects, proposal("Ferry", :raise_bank))
    expect proposed.status() == 201 and proposed.int_at("number") == 2
  })
}

test "an invitation's code is too long to guess, and isn't kept or logged" with scenarios {
  with_server(() => {
    (ann, since) = (sign_up("ann"), scenarios.checkpoint())
    inviting = ann.with_header("idempotency-key", "k")
      .new_request("POST", "{start_game(ann)}/invitations", invitation("Upton"))

    code = inviting.send().text_at("code")
    expect code.size >= 32 and not inviting.send().contains(code)
    expect scenarios.count_writes_containing(code) == 0 and not since.was_logged(code)
  })
}

type Parting = leaves | is_removed | game_is_deleted | facilitator_leaves

test "however a player loses their seat, a repeated request no longer shows them the game"
    with scenarios {
  parting = each(Parting.all)
  with_server(() => {
    (ann, bo) = (sign_up("ann"), sign_up("bo"))
    game = start_game(ann)
    writes = [
      ("players", invite(ann, game, "Upton")),
      ("years/1/projects", proposal("Upton", :raise_bank)),
      ("years/1/projects/1/offers", offer("Upton", 3)),
    ].map(((path, body)) => {
      bo.with_header("idempotency-key", path).new_request("POST", "{game}/{path}", body)
    })

    replies = writes.map(write => write.send())
    for at, write in writes {
      expect replies[at].contains("Upton") and write.send().body == replies[at].body
    }

    bos_seat = "{game}/players/{replies[0].text_at("id")}"
    parted = match parting {
      :leaves => bo.delete(bos_seat)
      :is_removed => ann.delete(bos_seat)
      :game_is_deleted => ann.delete(game)
      :facilitator_leaves => ann.delete("/me")
    }

    expect parted.status() == 204 and becomes_true(1m, () => bo.get(game).status() == 404)
    for write in writes {
      repeat = write.send()
      expect repeat.status() == 409 and not repeat.contains("Upton")
    }
  })
}
