// Trying a plan before its flood.
import json
import tasks
import server/scenarios
import ../main { with_server }
import ../model
import ../samples { one_reach }
import ../weather
import ./steps { numbers_of, offer, play_years, proposal, seat, sign_up, start_game }

fn losses_in(year: model.Year) -> List<Int> { year.villages.map(village => village.lost) }

// What the year's projects added to each village's losses, and took from them.
fn blame_in(year: model.Year) -> List<(Int, Int)> {
  year.villages.map(village => {
    (village.raised_by.sum(reason => reason.sacks), village.lowered_by.sum(reason => reason.sacks))
  })
}

// The report that a preview foretells.
fn less_its_mark(preview: scenarios.Reply) -> Text {
  expect preview.body.starts_with(`{"preview":true,`)
  preview.body.replace(`"preview":true,`, "")
}

test "a player tries the plan against an average flood, before and after helping" with scenarios {
  with_server(() => {
    (ann, bo) = (sign_up("ann"), sign_up("bo"))
    game = start_game(ann)
    year = "{game}/years/1"
    _ = seat(ann, game, bo, "Ferry")
    _ = ann.post("{year}/projects", proposal("Upton", :raise_bank, days: 20))
    before = ann.get(game).body
    unaided = numbers_of(bo.get("{year}/preview"))
    expect unaided.year == 1 and unaided.strength_by_day == [40, 60, 80, 100, 80, 60, 40]
    expect unaided.built.is_empty() and unaided.lapsed.map(job => job.work) == [:raise_bank]
    expect losses_in(unaided) == [32, 32, 92, 92]
    expect ann.get(game).body == before and ann.get(game).int_at("projects.0.days_short") == 5
    expect bo.get("{year}/report").status() == 404

    expect bo.post("{year}/projects/1/offers", offer("Ferry", 5)).status() == 200
    aided = numbers_of(bo.get("{year}/preview"))
    expect aided.built.map(each => each.project.work) == [:raise_bank] and aided.lapsed.is_empty()
    expect losses_in(aided) == [0, 50, 98, 98]
    expect blame_in(aided) == [(0, 32), (18, 0), (6, 0), (6, 0)]
    expect aided.water
      == model.Water { entered: 23_920, stored: 560, soaked_up: 2_780, passed_downstream: 20_580 }
  })
}

test "the facilitator rehearses a flood, and a player tries a repair against it later"
    with scenarios {
  with_server(() => {
    (ann, bo) = (sign_up("ann"), sign_up("bo"))
    game = start_game(ann)
    _ = seat(ann, game, bo, "Ferry")
    _ = ann.post("{game}/years/1/projects", proposal("Upton", :raise_bank, days: 20))
    _ = bo.post("{game}/years/1/projects/1/offers", offer("Ferry", 5))
    rehearsal = ann.get("{game}/years/1/preview?flood=1")
    first = numbers_of(rehearsal)
    expect first.strength_by_day == [51, 76, 102, 128, 102, 76, 51]
    expect losses_in(first) == [30, 336, 365, 365]
    expect ann.post("{game}/years/1/flood", "").body == less_its_mark(rehearsal)
    expect bo.get("{game}/years/1/report").body == less_its_mark(rehearsal)

    play_years(ann, game, 2)
    neglected = numbers_of(bo.get("{game}/years/3/preview?flood=1"))
    expect neglected.year == 3 and neglected.strength_by_day == first.strength_by_day
    expect neglected.villages.all(village => village.breach is not none)
    expect losses_in(neglected) == [422, 454, 442, 442]
    places = json.decode<model.Valley>(bo.get(game).json_at("river")).places()
    expect places.map(place => place.bank_height) == [180, 150, 150, 150]

    expect bo.post("{game}/years/3/projects", proposal("Ferry", :repair_bank)).status() == 201
    repaired = numbers_of(bo.get("{game}/years/3/preview?flood=1"))
    expect repaired.villages[1].breach is none and losses_in(repaired) == [470, 30, 468, 468]
    expect blame_in(repaired) == [(48, 0), (0, 424), (26, 0), (26, 0)]
  })
}

test "the facilitator may try any year's flood, and a player only those that have come"
    with scenarios {
  year = each(1, 3, 50)
  with_server(() => {
    (ann, bo) = (sign_up("ann"), sign_up("bo"))
    game = start_game(ann)
    _ = seat(ann, game, bo, "Ferry")
    play_years(ann, game, year - 1)
    for tried in 1..=50 {
      path = "{game}/years/{year}/preview?flood={tried}"
      (anns, bos) = (ann.get(path), bo.get(path))
      expect anns.json_at("strength_by_day")
        == json.encode(weather.flood_of(7, tried).strength_by_day)
      if tried < year {
        expect bos.body == anns.body
      } else {
        expect bos.status() == 403 and bos.text_at("error") == "not_the_facilitator"
      }
    }

    // Naming a later year in the path doesn't make its floods past ones.
    expect bo.get("{game}/years/{year + 1}/preview?flood={year}").text_at("error") == "wrong_year"
  })
}

test "a flood is chosen by a whole number from 1 to 50, and nothing else" with scenarios {
  with_server(() => {
    ann = sign_up("ann")
    game = start_game(ann)
    play_years(ann, game, 2)
    for flood in [
      "0", "51", "1.5", "big", "", "-1", "1e1", "%201", "1&flood=2", "18446744073709551617",
    ] {
      refused = ann.get("{game}/years/3/preview?flood={flood}")
      expect refused.status() == 400 and refused.text_at("field") == "flood"
    }
  })
}

test "a preview ignores a misspelled query" with scenarios {
  with_server(() => {
    ann = sign_up("ann")
    preview = "{start_game(ann, one_reach(4_000))}/years/1/preview"
    misspelled = ann.get("{preview}?Flood=1")
    expect misspelled.status() == 200 and misspelled.body == ann.get(preview).body
  })
}

test "a preview is refused just as a proposal is" with scenarios {
  with_server(() => {
    (ann, bo, eve) = (sign_up("ann"), sign_up("bo"), sign_up("eve"))
    (game, finished) = (start_game(ann), start_game(ann))
    bo_id = seat(ann, game, bo, "Ferry")
    play_years(ann, game, 2)
    play_years(ann, finished, 50)
    expect bo.get("{game}/years/3/preview").status() == 200
    expect ann.delete("{game}/players/{bo_id}").status() == 204
    for (client, year, status, code) in [
      (ann, "{game}/years/2", 409, "wrong_year"),
      (ann, "{game}/years/4", 409, "wrong_year"),
      (ann, "{game}/years/-1", 409, "wrong_year"),
      (ann, "{finished}/years/50", 409, "game_over"),
      (ann, "{finished}/years/51", 409, "game_over"),
      (eve, "{game}/years/3", 404, "not_found"),
      (eve, "{game}/years/4", 404, "not_found"),
      (eve, "{finished}/years/51", 404, "not_found"),
      (bo, "{game}/years/3", 404, "not_found"),
    ] {
      refused = client.get("{year}/preview")
      expect refused.status() == status and refused.text_at("error") == code
      expect refused.body == client.post("{year}/projects", proposal("Ferry", :raise_bank)).body
    }
  })
}

test "a preview that races an offer and the flood is of one moment, and disturbs neither"
    with scenarios {
  with_server(() => {
    (ann, bo) = (sign_up("ann"), sign_up("bo"))
    game = start_game(ann)
    year = "{game}/years/1"
    _ = seat(ann, game, bo, "Ferry")
    _ = ann.post("{year}/projects", proposal("Upton", :raise_bank, days: 20))
    _ = bo.post("{year}/projects/1/offers", offer("Ferry", 5))
    built = ann.get("{year}/preview?flood=1")
    _ = bo.post("{year}/projects/1/offers", offer("Ferry", 0))
    lapsed = ann.get("{year}/preview?flood=1")
    calls = [
      ann.new_request("GET", "{year}/preview?flood=1", ""),
      bo.new_request("GET", "{year}/preview?flood=1", ""),
      bo.new_request("POST", "{year}/projects/1/offers", offer("Ferry", 5)),
      ann.new_request("POST", "{year}/flood", ""),
    ]

    replies = simulate(only: [], () => tasks.map_index(4, i => calls[i].send()))
    expect [built.body, lapsed.body].has(replies[0].body)
      or replies[0].text_at("error") == "wrong_year"
    expect (replies[1].status(), replies[2].status()) is (403 | 409, 200 | 409)
    expect replies[3].body == less_its_mark(if replies[2].status() == 200 { built } else { lapsed })
  })
}
