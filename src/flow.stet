// Sends a flood down the river, one reach after another.
import ./river { Reach, River, Width }
import ./shore { Shore }
import ./weather { Flood }

// Where a flood's water went. There's a shore for each village, from upstream to downstream.
pub data Run { entered: Int, passed_downstream: Int, shores: List<Shore> }

pub fn Run.shore_of(self, village: Str) -> read Shore {
  @shores.first_where(shore => shore.village.name == village) else panic("a run has every village")
}

pub spec fn water_entering(river: River, flood: Flood) -> Int {
  river.reaches.sum(reach => water_joining(reach, flood))
}

spec fn water_joining(reach: Reach, flood: Flood) -> Int {
  flood.strength_by_day.sum(strength => reach.inflow * strength / 100)
}

spec fn taken(shores: [Shore]) -> Int { shores.sum(shore => shore.taken()) }

pub fn run(river: River, flood: Flood) -> Run {
  claim result.entered == water_entering(river, flood)

  // Every unit is stored, soaked up or passed downstream.
  claim result.entered == result.passed_downstream + result.shores.sum(shore => shore.taken())
  claim result.passed_downstream >= 0
  claim result.shores.map(shore => shore.village) == river.villages()

  var flows = List.filled(flood.strength_by_day.size, 0), entered = 0, shores = List<Shore>()
  for at, reach in river.reaches {
    // Each village upstream has its shore. Saying so keeps the proof quick.
    invariant shores.map(shore => shore.village)
      == river.reaches[..at].flat_map(done => done.villages)
    invariant entered == flows.sum() + taken(shores) and every flow in flows { flow >= 0 }

    var banks = reach.villages.map(village => Shore(village))
    for day, strength in flood.strength_by_day {
      invariant entered == flows.sum() + taken(shores) + taken(banks)

      // These stay the same villages.
      invariant banks.map(shore => shore.village) == reach.villages

      joining = reach.inflow * strength / 100
      entered += joining
      flows[day] = pass_day(edit banks, reach.width, flows[day] + joining)
    }

    shores.append(banks)
  }

  Run { entered, passed_downstream: flows.sum(), shores }
}

// Takes one day's flow past the shores of a reach, and returns what goes on downstream.
fn pass_day(edit shores: List<Shore>, width: Width, flow: Int) -> Int {
  require flow >= 0
  claim result >= 0 and result + taken(shores) == flow + taken(old shores)
  claim shores.map(shore => shore.village) == (old shores).map(shore => shore.village)

  // Both banks record one level, and the water that stays in the river is enough to stand that
  // high. So a spill can't be put down to a level that the water never reached.
  claim every shore in shores {
    shore.days.last() is some(today)
      and today.level * width <= result
      and every other in shores { other.days.last()?.level == today.level }
  }

  // A break lowers the river, so the level is found again afterward.
  level_before_breaks = settle(shores, width, flow)
  for edit shore in shores { shore.strain(level_before_breaks) }

  level = settle(shores, width, flow)
  var rest = flow
  spec before = shores
  for at, edit shore in shores {
    invariant rest == flow - before[..at].sum(each => each.exact_intake_at(level))
    invariant every done in 0..at { shores[done].days.last()?.level == level }

    rest -= shore.pass_day(level)
  }

  rest
}

// The flow that it takes to hold a reach at this level for a day.
fn flow_at(shores: [Shore], width: Width, level: Int) -> Int {
  claim result == flow_for(shores, width, level)

  level * width + shores.sum(shore => shore.intake_at(level))
}

spec fn flow_for(shores: [Shore], width: Int, level: Int) -> Int {
  level * width + shores.sum(shore => shore.exact_intake_at(level))
}

// Returns the highest level, in whole centimeters, that this flow can hold. Both banks share it, so
// water that one bank keeps out stands higher against the other.
fn settle(shores: [Shore], width: Width, flow: Int) -> Int {
  require flow >= 0
  claim result >= 0
  claim flow_for(shores, width, result) <= flow < flow_for(shores, width, result + 1)

  var held = 0, too_high = flow / width + 1
  while too_high - held > 1 {
    middle = held + (too_high - held) / 2
    if flow_at(shores, width, middle) <= flow { held = middle } else { too_high = middle }
  }

  held
}
