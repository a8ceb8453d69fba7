import ./samples { upton }

// Upton has 20 fields and 30 homes.
expect losses(upton, 30) == Losses { crops: 60, homes: 0, granary: 0 }
expect losses(upton, 50) == Losses { crops: 100, homes: 24, granary: 0 }
expect losses(upton, 51) == Losses { crops: 102, homes: 25, granary: 120 }
expect losses(upton, 9_000) == Losses { crops: 200, homes: 240, granary: 120 }

test "a granary on the hill costs a little of every harvest" {
  expect expected(upton) == 200 and expected(Village { ..upton, granary: :hill }) == 190
}
