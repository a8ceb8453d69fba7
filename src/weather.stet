// Each year's flood. It depends only on the game's seed and the year, and never on what was built.
import json { Json }
import random

pub const flood_days = 7

// Seeds fit in a JavaScript number, so that a facilitator's tools can't round one.
pub const max_seed = 999_999_999_999_999
pub type Seed = Int where 0 <= it <= max_seed

// A day's inflow, as a percentage of the peak of an average flood.
pub type Strength = Int where 0 <= it <= 150

pub data Flood is Json { strength_by_day: List<Strength> }

pub const average_flood = Flood { strength_by_day: [40, 60, 80, 100, 80, 60, 40] }

// A flood rises to its peak on the third, fourth or fifth day, and then falls.
pub fn flood_of(seed: Seed, year: Int) -> Flood {
  var rng = random.stream(seed, year), strength_by_day = List<Strength>()
  peak = 70 + rng.below(81)
  peak_day = 2 + rng.below(3)
  fall_per_day = 15 + rng.below(10)
  for day in 0..flood_days {
    strength_by_day.push(peak * (100 - fall_per_day * (day - peak_day).abs()) / 100)
  }

  Flood { strength_by_day }
}
