// What a village grows in a year, and what a flood takes from it, in sacks of grain.
import json { Json }
import ./river { Village }

const sacks_per_field = 10
const sacks_stored_per_home = 4
const hill_haulage_percent = 5

// Depths on the fields, in centimeters.
const crops_drowned = 100
const doorstep = 30
const homes_ruined = 230
const granary_floor = 50

// A granary on the hill is safe, but some grain is spent on carrying the rest up there.
pub fn expected(village: Village) -> Int {
  grown = village.fields * sacks_per_field
  match village.granary {
    :riverside => grown
    :hill => grown - grown * hill_haulage_percent / 100
  }
}

pub data Losses is Json { crops: Int, homes: Int, granary: Int }

pub fn Losses.total(self) -> Int { @crops + @homes + @granary }

// `depth` is the deepest that the water stood on the fields.
pub fn losses(village: Village, depth: Int) -> Losses {
  require depth >= 0
  claim result.crops >= 0 and result.homes >= 0 and result.granary >= 0
  claim result.crops <= expected(village)
  claim if depth >= 100 { result.crops == expected(village) }
  claim if depth == 0 { result.total() == 0 }
  claim if village.granary is :hill { result.granary == 0 }

  is_granary_wet = village.granary is :riverside and depth > granary_floor
  Losses {
    crops: expected(village) * min(depth, crops_drowned) / crops_drowned,
    // Each home loses a sack for every 25 cm of water indoors.
    homes: village.homes * (depth.clamp(doorstep, homes_ruined) - doorstep) / 25,
    granary: if is_granary_wet { village.homes * sacks_stored_per_home } else { 0 },
  }
}

pub proof fn deeper_water_never_does_less_damage(village: Village, depth: Int, deeper: Int) {
  require 0 <= depth <= deeper

  claim losses(village, depth).total() <= losses(village, deeper).total()
}
