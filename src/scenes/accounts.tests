// Deleting an account.
import server/scenarios { day, wait }
import ../main { with_server }
import ./steps { seat, sign_up, start_game }

test "an old session needs the password to delete the account" with scenarios {
  with_server(() => {
    ann = sign_up("ann")
    wait(day)
    expect ann.delete("/me").status() == 403
    expect ann.call("DELETE", "/me", `{"password":"ann password"}`).status() == 204
  })
}

test "whatever fails, a deleted account's games and seats all go, and nobody else's do"
    with scenarios {
  set_time_limit(2m)
  with_server(() => {
    (ann, bo) = (sign_up("ann"), sign_up("bo"))
    (anns_games, bos_game) = ([start_game(ann), start_game(ann)], start_game(bo))
    for game in anns_games {
      _ = (seat(ann, game, bo, "Ferry"), ann.post("{game}/years/1/flood", ""))
    }

    _ = seat(bo, bos_game, ann, "Upton")
    simulate(() => {
      _ = ann.delete("/me")
      wait(1s)
    })

    wait(5m)
    expect (
      ann.get("/games").status(),
      bo.get("/games").int_at("games.size"),
      bo.get("{bos_game}/players").int_at("players.size"),
      anns_games.map(game => bo.get("{game}/years/1/report").status()),
    ) is (401, 1, 0, [404, 404]) | (200, 3, 1, [200, 200])
  })
}
