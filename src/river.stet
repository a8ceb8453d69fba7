// The facilitator's river, and the villages on its banks.
//
// Heights are in centimeters above the fields. A unit of water covers one field one centimeter
// deep. Harvests and losses are in sacks of grain.
import json { Json }
import unicode
import ./names { name_key }

pub const max_bank_height = 2_000
pub const max_wear = 5

pub type Name = Text
  where 1 <= it.char_count() <= 40,
    it == unicode.trim(it) and not it.char_list().any(c => c.is_unsafe_to_print()),
    "can't have control characters, or spaces at its ends"

pub type Height = Int where 0 <= it <= max_bank_height
pub type Wear = Int where 0 <= it <= max_wear
pub type Count = Int where 0 <= it <= 1_000
pub type Width = Int where 1 <= it <= 10_000
pub type Inflow = Int where 0 <= it <= 1_000_000

pub type Side = left | right
pub type GranarySite = riverside | hill

pub data Village {
  name: Name,
  side: Side,
  fields: Count = 20,  // farmed, behind the bank
  wetland: Count = 0,  // fields that have been given to the river, in front of the bank
  homes: Count = 30,
  workdays: Count = 30,  // for each year
  bank_height: Height = 150,
  bank_wear: Wear = 1,  // years since the last repair, up to max_wear
  granary: GranarySite = :riverside,
} where fields >= 1, "needs at least one field"

// A stretch of the river. A side with no village is high ground, which takes no water.
pub data Reach {
  width: Width = 20,   // the units a day that it carries for each centimeter of its level
  inflow: Inflow = 0,  // the units a day that join here, at the peak of an average flood
  villages: List<Village> = [],
}
  where villages.size <= 1 or (villages.size == 2 and villages[0].side != villages[1].side),
    "can have only one village on each side"

// The reaches go from upstream to downstream.
pub data River { reaches: List<Reach> }

pub River is Json

pub fn River.villages(self) -> List<Village> { @reaches.flat_map(reach => reach.villages) }

// Returns this river with these villages in the places of its own, from upstream to downstream.
pub fn River.with_villages(self, villages: [Village]) -> River {
  claim result.has_course_of(self)
  claim if villages.size == @villages().size { result.villages() == villages }

  var reaches = List<Reach>(), placed = 0
  for at, reach in @reaches {
    invariant placed == @reaches[..at].flat_map(done => done.villages).size
    invariant placed <= villages.size
      and reaches.flat_map(done => done.villages) == villages[..placed]

    reaches.push(Reach { ..reach, villages: villages[placed..placed + reach.villages.size] })
    placed += reach.villages.size
  }

  River { reaches }
}

// Whether two rivers have the same reaches, each with as many villages.
pub spec fn River.has_course_of(self, other: River) -> Bool {
  @reaches.size == other.reaches.size and every at, reach in @reaches {
    reach.width == other.reaches[at].width
      and reach.inflow == other.reaches[at].inflow
      and reach.villages.size == other.reaches[at].villages.size
  }
}

pub type Flaw = too_long | too_few_villages | repeated_name | no_water

// Returns why a game can't be played on this river, or none if it can.
pub fn River.flaw(self) -> Flaw? {
  if @reaches.size > 12 { return :too_long }
  keys = @villages().map(village => name_key(village.name))
  if keys.size < 2 { return :too_few_villages }
  if Set.of(keys).size < keys.size { return :repeated_name }
  if @reaches.all(reach => reach.inflow == 0) { return :no_water }
  none
}
