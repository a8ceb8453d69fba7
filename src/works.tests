import ./samples { four_villages, upton }

test "a work changes its own village, and no other" {
  (work, wanted) = each(
    (Work.raise_bank, Village { ..upton, bank_height: 180 }),
    (Work.repair_bank, Village { ..upton, bank_wear: 0 }),
    (Work.move_granary, Village { ..upton, granary: :hill }),
    (Work.set_aside_wetland, Village { ..upton, fields: 17, wetland: 3 }),
  )

  var river = four_villages()
  build(edit river, "Upton", work)
  expect river.villages()[0] == wanted and river.villages()[1..] == four_villages().villages()[1..]
}

test "a taller bank takes longer to raise, and to repair" {
  expect Work.repair_bank.days_needed(upton) == 10
  expect Work.repair_bank.days_needed(Village { ..upton, bank_height: 300 }) == 15
  expect Work.raise_bank.days_needed(upton) == 25
  expect Work.raise_bank.days_needed(Village { ..upton, bank_height: 250 }) == 35
}

expect Work.raise_bank.obstacle(Village { ..upton, bank_height: 1_970 }) is none
expect Work.raise_bank.obstacle(Village { ..upton, bank_height: 1_971 }) == :bank_at_its_highest
expect Work.repair_bank.obstacle(Village { ..upton, bank_wear: 0 }) == :bank_is_sound
expect Work.set_aside_wetland.obstacle(Village { ..upton, fields: 6 }) is none
expect Work.set_aside_wetland.obstacle(Village { ..upton, fields: 5 }) == :too_few_fields

test "two different works can be done in either order" (village: Village, a: Work, b: Work) {
  if a == b or a.obstacle(village) is not none or b.obstacle(village) is not none { return }
  var first = copy village, second = copy village
  for work in [a, b] { work.apply(edit first) }
  for work in [b, a] { work.apply(edit second) }
  expect first == second
}

test "banks wear each year, and a broken one stays low" {
  expect a_year_later(upton, 75) == Village { ..upton, bank_height: 75, bank_wear: 2 }
  expect a_year_later(Village { ..upton, bank_wear: 5 }, 150).bank_wear == 5
}
