import ./samples { upton }

// Upton has 20 fields behind a bank of 150 cm.
fn uptons_shore(wear: Wear = 0, wetland: river.Count = 0) -> Shore {
  Shore(Village { ..upton, bank_wear: wear, wetland })
}

test "water that's level with a bank stays in the river" {
  var shore = uptons_shore()
  expect shore.pass_day(150) == 0 and shore.deepest == 0
  expect shore.pass_day(151) == 20 and shore.deepest == 1
}

test "spilled water gathers on the fields, and 10 cm of it soaks in each day" {
  var shore = uptons_shore()
  expect shore.pass_day(180) == 600 and shore.pass_day(190) == 800 and shore.pass_day(0) == 0
  expect shore.deepest == 60 and shore.soaked == 600 and shore.stored() == 800
}

test "the fields fill no higher than the river" {
  var shore = uptons_shore()
  for _ in 0..9 { _ = shore.pass_day(250) }
  expect shore.deepest == 250 and shore.pass_day(200) == 0
}

test "a wetland takes water that's below the bank, and soaks up 50 cm a day" {
  var shore = uptons_shore(wetland: 3)
  expect shore.pass_day(100) == 300 and shore.pass_day(100) == 150
  expect shore.deepest == 0 and shore.soaked == 300 and shore.stored() == 150
}

test "a neglected bank breaks once, and the more worn it is the sooner" {
  (wear, holds) = each((3, 135), (4, 112), (5, 90))
  var shore = uptons_shore(Wear.of(wear) else panic("it's in range"))
  shore.strain(holds)
  expect shore.breach is none and shore.pass_day(holds) == 0
  shore.strain(holds + 1)
  shore.strain(500)
  expect shore.breach == Breach { day: 2, level: holds + 1 } and shore.bank_height == 75
  expect shore.pass_day(75) == 0 and shore.pass_day(80) == 100
}

test "a bank that's kept up doesn't break, however high the water" {
  var shore = uptons_shore(each(0, 1, 2))
  shore.strain(100_000)
  expect shore.breach is none
}
