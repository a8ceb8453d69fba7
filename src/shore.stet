// What one village's side of the river does with the water, during one flood.
import json { Json }
import server/store
import ./river { Village, Wear }

// How many centimeters of standing water sink into the ground each day.
const field_soak = 10
const wetland_soak = 50

// One day at a bank. `bank_height` is what was standing that day.
pub data Day is Json { level: Int, bank_height: Int, spilled: Int, into_wetland: Int }

// Days count from 1.
pub data Breach is Json { day: Int, level: Int }

pub type Shore {
  pub readonly village: Village,
  pub readonly bank_height: Int,
  pub readonly breach: Breach? = none,
  pub readonly on_fields: Int = 0,
  pub readonly in_wetland: Int = 0,
  pub readonly soaked: Int = 0,
  pub readonly deepest: Int = 0,  // centimeters, on the fields
  pub readonly days: List<Day> = [],
}
  claim @on_fields >= 0 and @in_wetland >= 0 and @soaked >= 0 and @deepest >= 0
  claim 0 <= @bank_height <= @village.bank_height

  // All that left the river here is still here, or has soaked in.
  claim @on_fields + @in_wetland + @soaked == @days.sum(day => day.spilled + day.into_wetland)

  // A bank spills only when the water stands above it.
  claim every day in @days {
    day.spilled == 0 or (day.spilled > 0 and day.level > day.bank_height)
  }

  // A bank stands at its full height unless it broke, and only a neglected one breaks.
  claim if @breach is none {
    @bank_height == @village.bank_height
      and every day in @days { day.bank_height == @village.bank_height }
  }
  claim if @breach is not none { @village.bank_wear >= 3 }

  // A village stays dry unless its bank spilled.
  claim if every day in @days { day.spilled == 0 } { @on_fields == 0 and @deepest == 0 }

pub Shore is store.Row

pub fn Shore.new(village: Village) -> Shore { Shore { village, bank_height: village.bank_height } }

pub fn Shore.stored(self) -> Int { @on_fields + @in_wetland }

// All that this shore has taken from the river.
pub spec fn Shore.taken(self) -> Int { @on_fields + @in_wetland + @soaked }

// Each centimeter above the bank puts a centimeter on the fields in a day, until the water there is
// level with the river.
fn Shore.spill_at(self, level: Int) -> Int {
  if level <= @bank_height { return 0 }
  room = max(level * @village.fields - @on_fields, 0)
  min((level - @bank_height) * @village.fields, room)
}

// A wetland has no bank in front of it, so it fills to the river's level.
fn Shore.wetland_room_at(self, level: Int) -> Int { max(level * @village.wetland - @in_wetland, 0) }

// What this shore would take from the river, in a day at this level.
pub fn Shore.intake_at(self, level: Int) -> Int {
  claim result == @exact_intake_at(level)

  @spill_at(level) + @wetland_room_at(level)
}

// The same, in numbers that can't overflow.
pub spec fn Shore.exact_intake_at(self, level: Int) -> Int {
  claim result >= 0

  spill = min((level - @bank_height) * @village.fields, level * @village.fields - @on_fields)
  max(spill, 0) + max(level * @village.wetland - @in_wetland, 0)
}

// How far up a bank the water can stand before it breaks, or none for a bank that never does.
table breaking_percent(wear: Wear) -> Int? {
  0..=2 => none
  3     => 90
  4     => 75
  else  => 60
}

// Breaks the bank if it's too worn for this level. It then falls to half its height.
pub fn Shore.strain(edit self, level: Int) {
  claim @taken() == (old self).taken() and @village == old @village

  percent = breaking_percent(@village.bank_wear) else return
  if @breach is none and @bank_height > 0 and level * 100 > @bank_height * percent {
    @breach = Breach { day: @days.size + 1, level }
    @bank_height /= 2
  }
}

// Takes a day's water from a river at this level, and returns how much that was.
pub fn Shore.pass_day(edit self, level: Int) -> Int {
  claim result == (old self).exact_intake_at(level) and @taken() == (old self).taken() + result
  claim @village == old @village and @days.last()?.level == level

  (spilled, into_wetland) = (@spill_at(level), @wetland_room_at(level))
  @days.push(Day { level, bank_height: @bank_height, spilled, into_wetland })
  @on_fields += spilled
  @in_wetland += into_wetland
  @deepest = max(@deepest, @on_fields / @village.fields)

  from_fields = min(@on_fields, field_soak * @village.fields)
  from_wetland = min(@in_wetland, wetland_soak * @village.wetland)
  @on_fields -= from_fields
  @in_wetland -= from_wetland
  @soaked += from_fields + from_wetland
  spilled + into_wetland
}
