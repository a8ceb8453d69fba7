// The works that a village can undertake, what each costs, and what it changes.
import json { Json }
import ./river { Height, River, Village, max_bank_height, max_wear }

pub type Work = raise_bank | repair_bank | move_granary | set_aside_wetland
pub Work is Json

const bank_step = 30    // centimeters
const wetland_step = 3  // fields

// Returns the days that a work takes. A tall bank needs more earth for each step, so sooner or
// later a village can't raise its own without help.
pub fn Work.days_needed(self, village: Village) -> Int {
  claim result > 0

  match self {
    :raise_bank => 10 + village.bank_height / 10
    :repair_bank => 5 + village.bank_height / 30
    :move_granary | :set_aside_wetland => 20
  }
}

pub type Obstacle = bank_at_its_highest | bank_is_sound | too_few_fields

// Returns why this village can't do this work, or none if it can.
pub fn Work.obstacle(self, village: Village) -> Obstacle? {
  match self {
    :raise_bank if village.bank_height + bank_step > max_bank_height => :bank_at_its_highest
    :repair_bank if village.bank_wear == 0 => :bank_is_sound
    :set_aside_wetland if village.fields - wetland_step < village.wetland + wetland_step =>
      :too_few_fields
    else => none
  }
}

// Each kind of work changes different facts about a village. So a year's works can be done in any
// order, and a rerun can leave out any one of them.
fn Work.apply(self, edit village: Village) {
  require @obstacle(village) is none

  match self {
    :raise_bank => village.bank_height += bank_step
    :repair_bank => village.bank_wear = 0
    :move_granary => village.granary = if village.granary is :hill { :riverside } else { :hill }
    :set_aside_wetland => {
      village.fields -= wetland_step
      village.wetland += wetland_step
    }
  }
}

// Does a work for the village of this name.
pub fn build(edit river: River, name: Str, work: Work) {
  for edit reach in river.reaches {
    for edit village in reach.villages {
      if village.name == name { work.apply(edit village) }
    }
  }
}

// Returns a village as it starts the next year, given how much of its bank the flood left.
pub fn a_year_later(village: Village, bank_height: Height) -> Village {
  Village { ..village, bank_height, bank_wear: min(village.bank_wear + 1, max_wear) }
}
