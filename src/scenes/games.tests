// Starting, listing and deleting games, and their titles.
import json
import server/scenarios { becomes_true, kill, start }
import ../main { with_server }
import ../river { Reach, River, Village }
import ../samples { ferry, four_villages, one_reach, river_json, upton }
import ./steps { new_game, path_of, seat, sign_up, start_game }

test "a facilitator's river is kept, with its defaults filled in" with scenarios {
  with_server(() => {
    ann = sign_up("ann")
    game = ann.get(path_of(ann.post("/games", new_game())))
    expect game.text_at("river.reaches.1.villages.0.name") == "Lowfield"
    expect game.int_at("river.reaches.1.villages.0.bank_height") == 150
    expect game.json_at("river") == json.encode(four_villages())

    bare = `
      {"reaches":[{"inflow":4000,
        "villages":[{"name":"Upton","side":"left"},{"name":"Ferry","side":"right"}]}]}
      `

    expect ann.post("/games", new_game(river: bare)).int_at("river.reaches.0.width") == 20

    refused = ann.post("/games", new_game(river: river_json("Upton", "Upton")))
    expect refused.status() == 400 and refused.contains("repeated_name")
  })
}

test "a river with several flaws is refused for the first of them" with scenarios {
  with_server(() => {
    ann = sign_up("ann")
    for (dry, code) in [
      (River { reaches: List.filled(13, Reach {}) }, "too_long"),
      (River { reaches: [Reach { villages: [upton] }] }, "too_few_villages"),
      (one_reach(0, upton, Village { ..ferry, name: "UPTON" }), "repeated_name"),
      (one_reach(0), "no_water"),
    ] {
      refused = ann.post("/games", new_game(river: json.encode(dry)))
      expect refused.status() == 400 and refused.text_at("error") == code
    }
  })
}

test "a title can't have control characters, but may have spaces at its ends" with scenarios {
  with_server(() => {
    ann = sign_up("ann")
    for title in ["\u{1b}[2J\n", "a\u{0}b", "\u{202e}abc", "", "a".repeat(101)] {
      refused = ann.post("/games", new_game(title))
      expect refused.status() == 400 and refused.text_at("field") == "title"
    }

    expect ann.get("/games").int_at("games.size") == 0
    expect ann.post("/games", new_game(title: " Atelier de l'été ")).status() == 201
    expect ann.get("/games").text_at("games.0.title") == " Atelier de l'été "
  })
}

// Most control characters are among the first 160, and the rest are near U+2000.
type Offset = Int where 0 <= it < 160

test "a title refuses the characters that a village's name does, and no others" (
  offset: Offset,
  other: Char,
) with scenarios {
  with_server(() => {
    ann = sign_up("ann")
    for c in [Char.of(u32(offset)), Char.of(u32(0x2000 + offset)), other].filter_map(each => each) {
      as_name = ann.post("/games", new_game(river: river_json("Upton", "a{c}b")))
      expect as_name.status() == if c.is_unsafe_to_print() { 400 } else { 201 }
      for title in ["{c}b", "a{c}b", "a{c}"] {
        expect ann.post("/games", new_game(title)).status() == as_name.status()
      }
    }
  })
}

test "games that were given no seed get different ones, which are too large to guess"
    with scenarios {
  with_server(() => {
    (ann, unseeded) = (sign_up("ann"), new_game(seed: none))
    seeds = List.filled_by(3, _ => ann.post("/games", unseeded).int_at("seed"))
    expect Set.of(seeds).size == 3 and seeds.any(seed => seed > 1_000_000_000_000)
  })
}

test "a game is started once for each idempotency key, even across a crash" with scenarios {
  with_server(() => {
    ann = sign_up("ann").with_header("idempotency-key", "k")
    first = ann.post("/games", new_game())
    expect first.status() == 201

    kill()
    start([])
    expect ann.post("/games", new_game()).text_at("id") == first.text_at("id")
  })
}

test "a game is deleted even by a request that asks for a preview" with scenarios {
  with_server(() => {
    ann = sign_up("ann")
    game = start_game(ann, one_reach(4_000))
    expect ann.delete("{game}?preview=true").status() == 204
    expect ann.get(game).status() == 404
  })
}

test "people find their own games, until the facilitator deletes one or leaves" with scenarios {
  with_server(() => {
    (ann, bo) = (sign_up("ann"), sign_up("bo"))
    games = [start_game(ann), start_game(ann), start_game(bo)]
    for game in games[..2] {
      _ = (seat(ann, game, bo, "Ferry"), ann.post("{game}/years/1/flood", ""))
    }

    expect ann.get("/games").int_at("games.size") == 2
    expect bo.get("/games").int_at("games.size") == 3
    expect bo.get("/games").text_at("games.1.your_village") == "Ferry"

    expect bo.delete(games[0]).status() == 403 and ann.delete(games[0]).status() == 204
    expect bo.get("{games[0]}/years/1/report").status() == 404
    expect ann.delete("/me").status() == 204
    expect becomes_true(1m, () => bo.get("/games").int_at("games.size") == 1)
  })
}
