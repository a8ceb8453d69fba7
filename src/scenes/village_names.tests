// Which names a river may have, and which village a typed name means.
import json
import random
import unicode
import server/scenarios
import ../main { with_server }
import ../river { Village }
import ../samples { ferry, one_reach, river_json, upton }
import ../weather
import ../works { Work }
import ./steps { invitation, invite, new_game, offer, proposal, seat, sign_up, start_game }

test "a new game's names can't differ only in which I they have" with scenarios {
  with_server(() => {
    ann = sign_up("ann")
    for (left, right) in [("Işık", "IŞIK"), ("İpek", "ipek"), ("Kır", "Kir")] {
      refused = ann.post("/games", new_game(river: river_json(left, right)))
      expect refused.status() == 400 and refused.text_at("error") == "repeated_name"
    }

    expect ann.get("/games").int_at("games.size") == 0
    for (left, right) in [("Işık", "Isık"), ("Bélé", "Bele")] {
      expect ann.post("/games", new_game(river: river_json(left, right))).status() == 201
    }
  })
}

test "an unknown name gets the same 400 on every route, but a 403 or a 404 comes first"
    with scenarios {
  with_server(() => {
    (ann, bo) = (sign_up("ann"), sign_up("bo"))
    game = start_game(ann, one_reach(4_000))
    _ = seat(ann, game, bo, "Upton")
    expect bo.post("{game}/years/1/projects", proposal("Upton", :raise_bank)).int_at("number") == 1

    unknown = ann.post("{game}/invitations", invitation("Nowhere"))
    expect unknown.text_at("error") == "no_such_village"
    expect unknown.text_at("message") == "No village has that name."
    for (path, body, anns_status, bos_code) in [
      ("years/1/projects", proposal("Nowhere", :raise_bank), 400, "not_your_village"),
      ("years/1/projects/1/offers", offer("Nowhere", 1), 400, "not_your_village"),
      ("years/1/projects/9/offers", offer("Nowhere", 1), 404, "not_your_village"),
      ("invitations", invitation("Nowhere"), 400, "not_the_facilitator"),
    ] {
      (anns, bos) = (ann.post("{game}/{path}", body), bo.post("{game}/{path}", body))
      expect anns.status() == anns_status and (anns.body == unknown.body) == (anns_status == 400)
      expect bos.status() == 403 and bos.text_at("error") == bos_code
    }
  })
}

test "a player may type their village's accents either way" with scenarios {
  (joined, apart) = ("B\u{e9}l\u{e9}", "Be\u{301}le\u{301}")
  (name, typed) = each((joined, apart), (apart, joined))
  with_server(() => {
    (ann, bo, cy) = (sign_up("ann"), sign_up("bo"), sign_up("cy"))
    game = start_game(ann, one_reach(4_000, Village { ..upton, name }))
    projects = "{game}/years/1/projects"
    expect bo.post("{game}/players", invite(ann, game, typed)).text_at("village") == name

    proposed = bo.post(projects, proposal(typed, :raise_bank, days: 10))
    expect proposed.status() == 201 and proposed.text_at("village") == name
    offered = bo.post("{projects}/1/offers", offer(typed, 15))
    expect offered.status() == 200
    expect offered.json_at("days_given") == json.object().put(name, 15).finish()

    _ = seat(ann, game, cy, "Ferry")
    for (client, village, status, code) in [
      (cy, name, 403, "not_your_village"),
      (cy, typed, 403, "not_your_village"),
      (bo, "Bele", 403, "not_your_village"),
      (ann, "Bele", 400, "no_such_village"),
      (ann, "b\u{e9}l\u{e9}", 400, "no_such_village"),
    ] {
      refused = client.post(projects, proposal(village, :repair_bank))
      expect refused.status() == status and refused.text_at("error") == code
    }
  })
}

// Some letters, each with ways to type it. The last has two accents, which can come in any order.
const typings: List<List<Text>> = [
  ["b"],
  ["\u{e9}", "e\u{301}"],
  ["\u{c5}", "A\u{30a}"],
  ["\u{130}", "I\u{307}"],
  ["\u{439}", "\u{438}\u{306}"],
  ["\u{1ec7}", "\u{1eb9}\u{302}", "\u{ea}\u{323}", "e\u{323}\u{302}", "e\u{302}\u{323}"],
]

fn type_out(edit rng: random.Rng, letters: [List<Text>]) -> Text {
  var name = ""
  for ways in letters { name += ways[rng.below(ways.size)] }
  name
}

test "every route that takes a village's name knows it, however its accents are typed" (
  seed: weather.Seed,
) with scenarios {
  set_time_limit(2m)
  with_server(() => {
    var rng = random.new(seed)
    letters = List.filled_by(1 + rng.below(12), _ => typings[rng.below(typings.size)])
    name = type_out(edit rng, letters)
    (ann, bo) = (sign_up("ann"), sign_up("bo"))
    game = start_game(ann, one_reach(4_000, upton, Village { ..ferry, name }))
    projects = "{game}/years/1/projects"
    _ = seat(ann, game, bo, type_out(edit rng, letters))
    for (client, work) in [(bo, Work.raise_bank), (ann, Work.repair_bank)] {
      proposed = client.post(projects, proposal(type_out(edit rng, letters), work))
      expect proposed.text_at("village") == name
      offered = client.post("{projects}/1/offers", offer(type_out(edit rng, letters), 3))
      expect offered.json_at("days_given") == json.object().put(name, 3).finish()
    }

    expect bo.get(game).text_at("your_village") == name

    // Case and the accents themselves still count.
    typed = type_out(edit rng, letters)
    for other in [unicode.upper(typed), unicode.lower(typed), "{typed}\u{300}"] {
      if other == typed { continue }
      for (path, body) in [
        (copy projects, proposal(other, :move_granary)),
        ("{projects}/1/offers", offer(other, 1)),
        ("{game}/invitations", invitation(other)),
      ] {
        expect ann.post(path, body).text_at("error") == "no_such_village"
        expect bo.post(path, body).status() == 403
      }
    }
  })
}

test "a name has at most 40 characters as it's typed" with scenarios {
  with_server(() => {
    ann = sign_up("ann")
    game = start_game(ann, one_reach(4_000, Village { ..upton, name: "\u{e9}".repeat(39) }))
    for (apart, status) in [(1, 201), (2, 400)] {
      typed = "e\u{301}".repeat(apart) + "\u{e9}".repeat(39 - apart)
      expect ann.post("{game}/years/1/projects", proposal(typed, :raise_bank)).status() == status
    }
  })
}
