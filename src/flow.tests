import ./river { Village }
import ./samples { four_villages }

const average = Flood { strength_by_day: [50, 75, 100, 75, 50] }

fn depths(river: River) -> List<Int> { run(river, average).shores.map(shore => shore.deepest) }

test "one day at one reach, worked out by hand" {
  // At 166 cm the channel carries 3,320 and each bank spills 320. 167 cm would take 4,020.
  river = River { reaches: [four_villages().reaches[0]] }
  result = run(river, Flood { strength_by_day: [100] })
  expect result.entered == 4_000 and result.passed_downstream == 3_360
  for shore in result.shores {
    expect shore.days[0].level == 166 and shore.stored() == 120 and shore.soaked == 200
  }
}

test "a higher bank pushes water across the river and downstream" {
  var raised = four_villages()
  raised.reaches[0].villages[0].bank_height = 200
  (before, after) = (depths(four_villages()), depths(raised))
  expect after[0] == 0 and before[0] > 0
  for neighbor in 1..4 { expect after[neighbor] > before[neighbor] }
}

test "a wetland lowers the water for all who are beside it or downstream" {
  var river = four_villages()
  river.reaches[0].villages[0].wetland = 6
  for village in 0..4 {
    expect depths(river)[village] < depths(four_villages())[village]
  }
}

test "a break floods its own village and relieves the others" {
  var river = four_villages()
  river.reaches[0].villages[0].bank_wear = 3
  (before, after) = (depths(four_villages()), depths(river))
  expect run(river, average).shores[0].breach == shore.Breach { day: 2, level: 150 }
  expect after[0] > before[0]
  for neighbor in 1..4 { expect after[neighbor] < before[neighbor] }
}

test "the narrowest reach takes the largest flood" {
  village = Village { name: "Upton", side: :left, fields: 1_000, wetland: 1_000, bank_wear: 5 }
  reaches = List.filled(12, Reach { width: 1, inflow: 1_000_000, villages: [village] })
  expect run(River { reaches }, Flood { strength_by_day: [150; 7] }).entered == 126_000_000
}

test "left and right are treated alike" (river: River, flood: Flood) {
  var mirrored = copy river
  for edit reach in mirrored.reaches { reach.villages = reach.villages.reversed() }
  (first, second) = (run(river, flood), run(mirrored, flood))
  expect first.passed_downstream == second.passed_downstream
  for shore in first.shores { expect second.shores.has(shore) }
}

test "nothing downstream changes a village's flood" (river: River, extra: Reach, flood: Flood) {
  shores = run(river, flood).shores
  expect run(River { reaches: river.reaches + [extra] }, flood).shores[..shores.size] == shores
}
