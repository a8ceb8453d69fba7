test "a flood rises to one peak, of 70% to 150%, and falls" (seed: Seed, year: u8) {
  days = flood_of(seed, year).strength_by_day
  peak = days.max() else panic("a flood has days")
  at = days.find(peak) else panic("the peak is one of them")
  expect days.size == 7 and 70 <= peak <= 150 and 2 <= at <= 4
  expect days[..=at].is_sorted() and days[at..].reversed().is_sorted()
}

test "floods differ by seed and by year" {
  expect flood_of(7, 1) != flood_of(7, 2) and flood_of(7, 1) != flood_of(8, 1)
}

// Facilitators reuse a seed to replay a workshop, so a release mustn't change its floods.
expect flood_of(7, 1).strength_by_day == [51, 76, 102, 128, 102, 76, 51]
