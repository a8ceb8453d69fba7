// One game, from its first year to its last.
import ./plan { Plan, Refusal }
import ./river { Count, River }
import ./works { Work }

pub type Title = Text where 1 <= it.char_count() <= 100

// `river` is as it stands before this year's works.
pub data Game { title: Title, year: Int = 1, river: River, plan: Plan }

pub fn Game.new(title: Title, river: River) -> Game { Game { title, river, plan: Plan(river) } }

// Adds a project, and returns its number. If `days` is none, its village gives all that it can.
pub fn Game.propose(edit self, name: Str, work: Work, days: Count?) -> Int {
  villages = @river.villages()
  village = villages.first_where(each => each.name == name) else fail Refusal.no_such_village
  own_days = days else min(@plan.free_days(name), work.days_needed(village))
  var plan = copy @plan
  number = plan.propose(village, work)
  plan.offer(number, name, own_days)
  @plan = plan
  number
}
