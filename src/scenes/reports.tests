// A report's numbers and sentences.
import server/scenarios { kill, start }
import ../main { with_server }
import ../river { Reach, River, Village }
import ../samples { ferry, one_reach, upton }
import ./steps { offer, proposal, sign_up, start_game }

// A narrow reach, where a small Upton has no bank, so that the numbers are easy to follow.
fn small_river(granary: river.GranarySite) -> River {
  small = Village { ..upton, fields: 10, homes: 25, bank_height: 0, granary }
  River { reaches: [Reach { width: 10, inflow: 1_000, villages: [small, ferry] }] }
}

test "a report that was worked out by hand" with scenarios {
  with_server(() => {
    ann = sign_up("ann")
    game = start_game(ann, small_river(granary: :riverside))
    year = "{game}/years/1"
    _ = ann.post("{year}/projects", proposal("Upton", :move_granary))
    _ = ann.post("{year}/projects", proposal("Ferry", :repair_bank, days: 3))
    report = ann.post("{year}/flood", "")

    // Upton's fields stand in 25, 45, 68, 93, 92, 82 and 72 cm, and soak up 10 cm each day.
    expect report.json_at("water")
      == `{"entered":5860,"stored":620,"soaked_up":700,"passed_downstream":4540}`
    expect report.json_at("villages.0.losses") == `{"crops":88,"homes":63,"granary":0}`
    expect report.int_at("villages.0.lost_with_no_new_works") == 93 + 63 + 100
    expect report.int_at("villages.0.harvest") == 95
    expect report.int_at("villages.0.lowered_by.0.sacks") == 105
    expect report.int_at("built.size") == 1 and report.int_at("built.0.harvest_given_up") == 5
    expect report.json_at("lapsed")
      == `[{"number":2,"village":"Ferry","work":"repair_bank","days_needed":10,"days_short":7,`
        + `"days_given":{"Ferry":3}}]`
    expect ann.get(game).int_at("villages.0.sacks") == 95 - 88 - 63
  })
}

test "a village whose whole crop drowns ends on nothing, wherever its granary is" with scenarios {
  with_server(() => {
    ann = sign_up("ann")
    game = start_game(
      ann,
      one_reach(
        4_000,
        Village { ..upton, homes: 0, bank_height: 0, granary: :hill },
        Village { ..ferry, homes: 0, bank_height: 0 },
      ),
    )

    report = ann.post("{game}/years/1/flood", "")
    for at, harvest in [190, 200] {
      expect report.int_at("villages.{at}.deepest") == 160
      for field in ["harvest", "losses.crops", "lost"] {
        expect report.int_at("villages.{at}.{field}") == harvest
      }

      expect ann.get(game).int_at("villages.{at}.sacks") == 0
    }
  })
}

test "a granary that comes down is blamed for the larger harvest's losses too" with scenarios {
  with_server(() => {
    ann = sign_up("ann")
    game = start_game(ann, small_river(granary: :hill))
    expect ann.post("{game}/years/1/projects", proposal("Upton", :move_granary)).status() == 201
    report = ann.post("{game}/years/1/flood", "")
    expect report.int_at("villages.0.harvest") == 100
    expect report.json_at("villages.0.losses") == `{"crops":93,"homes":63,"granary":100}`
    expect report.int_at("villages.0.lost_with_no_new_works") == 151
    expect report.int_at("villages.0.raised_by.0.sacks") == 105
    expect report.int_at("built.0.harvest_given_up") == -5
  })
}

test "a rerun counts a neighbor's crop from its harvest too" with scenarios {
  with_server(() => {
    ann = sign_up("ann")
    game = start_game(ann, one_reach(4_000, upton, Village { ..ferry, granary: :hill }))
    expect ann.post("{game}/years/1/projects", proposal("Upton", :raise_bank)).status() == 201
    report = ann.post("{game}/years/1/flood", "")
    expect report.int_at("villages.1.deepest") == 79 and report.int_at("villages.1.harvest") == 190
    expect report.json_at("villages.1.losses") == `{"crops":150,"homes":58,"granary":0}`
    expect report.int_at("built.0.harmed.0.losses_without") == 121
    expect report.int_at("villages.1.raised_by.0.sacks") == 87
    expect report.int_at("villages.0.lowered_by.0.sacks") == 217
  })
}

test "a granary that comes down is told with the harvest that it gains" with scenarios {
  with_server(() => {
    ann = sign_up("ann")
    river = one_reach(3_200, Village { ..upton, homes: 0, granary: :hill })
    year = "{start_game(ann, river)}/years/1"
    _ = ann.post("{year}/projects", proposal("Upton", :move_granary))
    (tried, sent) = (ann.get("{year}/preview?flood=1"), ann.post("{year}/flood", ""))
    kill()
    start([])
    for reply in [tried, sent, ann.get("{year}/report")] {
      expect reply.int_at("built.0.harvest_given_up") == -10
      expect reply.text_at("who_paid.0")
        == "Upton's granary move saved nobody anything this year. In flood losses, it cost Upton 2 "
          + "sacks. The work took 20 days from Upton. Upton gained 10 sacks of harvest by it."
    }
  })
}

test "a helper can finish a project to which its own village gave no days" with scenarios {
  with_server(() => {
    ann = sign_up("ann")
    game = start_game(ann, one_reach(4_000))
    _ = ann.post("{game}/years/1/projects", proposal("Upton", :set_aside_wetland, days: 0))
    _ = ann.post("{game}/years/1/projects/1/offers", offer("Ferry", 20))
    report = ann.post("{game}/years/1/flood", "")
    expect report.int_at("built.size") == 1 and report.int_at("who_paid.size") == 1
    expect report.text_at("who_paid.0")
      == "Upton's new wetland saved Upton 157 sacks and Ferry 143 sacks. The work took 20 days "
        + "from Ferry. Upton gave up 30 sacks of its harvest for it."

    after = ann.get(game)
    expect after.int_at("river.reaches.0.villages.0.fields") == 17
    expect after.int_at("river.reaches.0.villages.0.wetland") == 3
  })
}
