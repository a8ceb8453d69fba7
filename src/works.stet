// The works that a village can undertake, what each costs, and what it changes.
import json { Json }
import ./river { Height, Reach, River, Village, max_bank_height, max_wear }

pub type Work = raise_bank | repair_bank | move_granary | set_aside_wetland
pub Work is Json

const bank_step = 30    // centimeters
const wetland_step = 3  // fields

// Returns the days that a work takes. A tall bank needs more earth for each step, so sooner or
// later a village can't raise its own without help.
pub fn Work.days_needed(self, village: Village) -> Int {
  claim result > 0

  match self {
    :raise_bank => 10 + village.bank_height / 10
    :repair_bank => 5 + village.bank_height / 30
    :move_granary | :set_aside_wetland => 20
  }
}

pub type Obstacle = bank_at_its_highest | bank_is_sound | too_few_fields

// Returns why this village can't do this work, or none if it can.
pub fn Work.obstacle(self, village: Village) -> Obstacle? {
  match self {
    :raise_bank if village.bank_height + bank_step > max_bank_height => :bank_at_its_highest
    :repair_bank if village.bank_wear == 0 => :bank_is_sound
    :set_aside_wetland if village.fields - wetland_step < village.wetland + wetland_step =>
      :too_few_fields
    else => none
  }
}

// Each kind of work changes different facts about a village. So a year's works can be done in any
// order, and a rerun can leave out any one of them.
fn Work.apply(self, edit village: Village) {
  require @obstacle(village) is none
  claim @turns(old village, village)

  match self {
    :raise_bank => village.bank_height += bank_step
    :repair_bank => village.bank_wear = 0
    :move_granary => village.granary = if village.granary is :hill { :riverside } else { :hill }
    :set_aside_wetland => {
      village.fields -= wetland_step
      village.wetland += wetland_step
    }
  }
}

// A repair is upkeep. The other works last, and a reckoning counts them in every later year.
pub fn Work.is_lasting(self) -> Bool { self is not :repair_bank }

// Does a work that was really built, in a replay. The bank may be taller there, if it didn't break,
// and in year 1 it has had its repair already.
pub fn Work.redo(self, edit village: Village) {
  match @obstacle(village) {
    none => @apply(edit village)
    some(:bank_at_its_highest) => village.bank_height = max_bank_height
    some(:bank_is_sound) => {}
    some(:too_few_fields) => panic("a replay has as many fields as the real game")
  }
}

// Takes a lasting work away from the village that has just built it. A repair stays.
pub fn Work.undo(self, edit village: Village) {
  match self {
    :raise_bank => village.bank_height -= bank_step
    :repair_bank => {}
    :move_granary => @apply(edit village)
    :set_aside_wetland => {
      village.fields += wetland_step
      village.wetland -= wetland_step
    }
  }
}

// Whether `after` is `before` with this work done, as README.md describes it, and nothing else.
pub spec fn Work.turns(self, before: Village, after: Village) -> Bool {
  match self {
    :raise_bank => after.bank_height == before.bank_height + 30
      and after == Village { ..before, bank_height: after.bank_height }
    :repair_bank => after == Village { ..before, bank_wear: 0 }
    :move_granary => after.granary != before.granary
      and after == Village { ..before, granary: after.granary }
    :set_aside_wetland => after.fields == before.fields - 3
      and after.wetland == before.wetland + 3
      and after == Village { ..before, fields: after.fields, wetland: after.wetland }
  }
}

spec fn villages_differ_by(before: [Village], after: [Village], name: Str, work: Work) -> Bool {
  after.size == before.size and every at, village in before {
    if village.name == name { work.turns(village, after[at]) } else { after[at] == village }
  }
}

// Whether two rivers differ by this work, at the village of this name, and in nothing else.
pub spec fn differ_by(before: River, after: River, name: Str, work: Work) -> Bool {
  after.has_course_of(before) and every at, reach in before.reaches {
    villages_differ_by(reach.villages, after.reaches[at].villages, name, work)
  }
}

// Does a work for the village of this name.
pub fn build(edit river: River, name: Str, work: Work) {
  claim differ_by(old river, river, name, work)

  for edit reach in river.reaches { build_beside(edit reach, name, work) }
}

fn build_beside(edit reach: Reach, name: Str, work: Work) {
  claim reach.width == old reach.width and reach.inflow == old reach.inflow
  claim villages_differ_by(old reach.villages, reach.villages, name, work)

  for edit village in reach.villages {
    if village.name == name { work.apply(edit village) }
  }
}

// Returns a village as it starts the next year, given how much of its bank the flood left.
pub fn a_year_later(village: Village, bank_height: Height) -> Village {
  Village { ..village, bank_height, bank_wear: min(village.bank_wear + 1, max_wear) }
}
