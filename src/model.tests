// A slow, plain model of the game, written from NOTES.md and README.md. It shares none of the
// program's code or numbers, so that one slip can't change both. Its records have a reply's field
// names, and a test reads a reply into them.
import json { Json }
import ./river { River }
import ./works { Work }

pub data Place is Json {
  name: Text,
  fields: Int,
  wetland: Int,
  homes: Int,
  workdays: Int,
  bank_height: Int,
  bank_wear: Int,
  granary: Text,
}

pub data Stretch { width: Int, inflow: Int, villages: List<Place> }
pub data Valley is Json { reaches: List<Stretch> }

pub fn valley_of(river: River) -> Valley {
  json.decode<Valley>(json.encode(river)) catch _ { panic("a river has these fields") }
}

pub fn Valley.places(self) -> List<Place> { @reaches.flat_map(reach => reach.villages) }

pub data Gauge { level: Int, bank_height: Int, spilled: Int, into_wetland: Int }
pub data Break { day: Int, level: Int }
pub data Water { entered: Int, stored: Int, soaked_up: Int, passed_downstream: Int }

// A village during a flood. The program counts units of water, and this counts centimeters.
data Land {
  place: Place,
  reach: Int,
  bank: Int,
  field_depth: Int = 0,
  wetland_depth: Int = 0,
  deepest: Int = 0,
  breach: Break? = none,
  days: List<Gauge> = [],
}

fn Land.gauge(self, level: Int) -> Gauge {
  rise = max(min(level - @bank, level - @field_depth), 0)
  Gauge {
    level,
    bank_height: @bank,
    spilled: rise * @place.fields,
    into_wetland: max(level - @wetland_depth, 0) * @place.wetland,
  }
}

// Raises a reach a centimeter at a time, for as long as there's water to do it with.
fn level_of(lands: [Land], reach: Int, width: Int, flow: Int) -> Int {
  beside = lands.filter(land => land.reach == reach)
  var level = 0
  loop {
    var needed = (level + 1) * width
    for land in beside {
      gauge = land.gauge(level + 1)
      needed += gauge.spilled + gauge.into_wetland
    }

    if needed > flow { return level }
    level += 1
  }
}

fn Land.breaks_at(self, level: Int) -> Bool {
  if @place.bank_wear < 3 or @breach is not none or @bank == 0 { return false }
  level * 100 > @bank * [90, 75, 60][@place.bank_wear - 3]
}

// The program goes reach by reach, and this goes day by day.
fn send_flood(valley: Valley, strength_by_day: [Int]) -> (Water, List<Land>) {
  var water = Water { entered: 0, stored: 0, soaked_up: 0, passed_downstream: 0 }
  var lands = List<Land>()
  for reach, stretch in valley.reaches {
    for place in stretch.villages { lands.push(Land { place, reach, bank: place.bank_height }) }
  }

  for day, strength in strength_by_day {
    var flow = 0
    for reach, stretch in valley.reaches {
      flow += stretch.inflow * strength / 100
      water.entered += stretch.inflow * strength / 100
      first_level = level_of(lands, reach, stretch.width, flow)
      for edit land in lands {
        if land.reach != reach or not land.breaks_at(first_level) { continue }
        land.breach = Break { day: day + 1, level: first_level }
        land.bank /= 2
      }

      level = level_of(lands, reach, stretch.width, flow)
      for edit land in lands {
        if land.reach != reach { continue }
        gauge = land.gauge(level)
        flow -= gauge.spilled + gauge.into_wetland
        land.field_depth += gauge.spilled / land.place.fields
        land.wetland_depth = max(land.wetland_depth, level)
        land.deepest = max(land.deepest, land.field_depth)
        land.days.push(gauge)
      }
    }

    water.passed_downstream += flow
    for edit land in lands {
      (from_fields, from_wetland) = (min(land.field_depth, 10), min(land.wetland_depth, 50))
      land.field_depth -= from_fields
      land.wetland_depth -= from_wetland
      water.soaked_up += from_fields * land.place.fields + from_wetland * land.place.wetland
    }
  }

  for land in lands {
    water.stored += land.field_depth * land.place.fields + land.wetland_depth * land.place.wetland
  }

  (water, lands)
}

pub data Damage { crops: Int, homes: Int, granary: Int }

fn Land.damage(self) -> Damage {
  Damage {
    crops: @place.harvest() * min(@deepest, 100) / 100,
    homes: if @deepest > 30 { @place.homes * (min(@deepest, 230) - 30) / 25 } else { 0 },
    granary: if @place.granary == "riverside" and @deepest > 50 { @place.homes * 4 } else { 0 },
  }
}

fn Land.lost(self) -> Int { @damage().crops + @damage().homes + @damage().granary }

fn Place.harvest(self) -> Int {
  @fields * 10 - if @granary == "hill" { @fields * 10 * 5 / 100 } else { 0 }
}

pub data Job {
  number: Int,
  village: Text,
  work: Work,
  days_needed: Int,
  days_short: Int,
  days_given: Map<Text, Int>,
}

fn Valley.after(self, jobs: [Job]) -> Valley {
  var valley = copy self
  for edit reach in valley.reaches {
    for edit place in reach.villages {
      done = jobs.filter(job => job.village == place.name).map(job => job.work)
      if done.has(:raise_bank) { place.bank_height = min(place.bank_height + 30, 2_000) }
      if done.has(:repair_bank) { place.bank_wear = 0 }
      if done.has(:move_granary) {
        place.granary = if place.granary == "hill" { "riverside" } else { "hill" }
      }

      if done.has(:set_aside_wetland) {
        place.fields -= 3
        place.wetland += 3
      }
    }
  }

  valley
}

pub data Reason { project: Int, village: Text, work: Work, sacks: Int }

pub data PlaceYear {
  name: Text,
  raised_by: List<Reason>,
  lowered_by: List<Reason>,
  harvest: Int,
  lost: Int,
  losses: Damage,
  lost_with_no_new_works: Int,
  deepest: Int,
  breach: Break?,
  days: List<Gauge>,
}

pub data Difference { village: Text, losses_with: Int, losses_without: Int }

pub data Built {
  project: Job,
  harvest_given_up: Int,
  spared: List<Difference>,
  harmed: List<Difference>,
}

// All of a report but its sentences.
pub data Year is Json {
  year: Int,
  strength_by_day: List<Int>,
  water: Water,
  villages: List<PlaceYear>,
  built: List<Built>,
  lapsed: List<Job>,
}

// A year that has been played, from the valley as it stood before its works.
pub data Season { valley: Valley, done: List<Job>, strength_by_day: List<Int> }

pub data Model {
  valley: Valley,
  year: Int = 1,
  jobs: List<Job> = [],
  proposals: Int = 0,  // this year's, including those that were canceled
  sacks: Map<Text, Int> = Map(),
  seasons: List<Season> = [],
}

pub fn Model.end_year(edit self, strength_by_day: [Int]) -> Year {
  done = @jobs.filter(job => job.days_short == 0)
  (water, lands) = send_flood(@valley.after(done), strength_by_day)
  (_, untouched) = send_flood(@valley, strength_by_day)
  var villages = List.filled_by(lands.size, at => PlaceYear {
    name: lands[at].place.name,
    raised_by: [],
    lowered_by: [],
    harvest: lands[at].place.harvest(),
    lost: lands[at].lost(),
    losses: lands[at].damage(),
    lost_with_no_new_works: untouched[at].lost(),
    deepest: lands[at].deepest,
    breach: lands[at].breach,
    days: lands[at].days,
  })

  var built = List<Built>()
  for left_out, job in done {
    others = done[..left_out] + done[left_out + 1..]
    (_, rerun) = send_flood(@valley.after(others), strength_by_day)
    var entry = Built { project: job, harvest_given_up: 0, spared: [], harmed: [] }
    for at, edit village in villages {
      entry.harvest_given_up += rerun[at].place.harvest() - village.harvest
      (losses_with, losses_without) = (village.lost, rerun[at].lost())
      difference = Difference { village: village.name, losses_with, losses_without }
      sacks = (losses_with - losses_without).abs()
      reason = Reason { project: job.number, village: job.village, work: job.work, sacks }
      if losses_without < losses_with {
        entry.harmed.push(difference)
        insert_by_size(edit village.raised_by, reason)
      } else if losses_without > losses_with {
        entry.spared.push(difference)
        insert_by_size(edit village.lowered_by, reason)
      }
    }

    built.push(entry)
  }

  lapsed = @jobs.filter(job => job.days_short != 0)
  report = Year { year: @year, strength_by_day, water, villages, built, lapsed }
  @seasons.push(Season { valley: @valley, done, strength_by_day })
  @start_next_year(lands)
  report
}

// Ends the year in a copy of the game.
pub fn Model.preview(self, strength_by_day: [Int]) -> Year {
  var rehearsal = copy self
  rehearsal.end_year(strength_by_day)
}

// The largest comes first, and of two that tie, the earlier project.
fn insert_by_size(edit reasons: List<Reason>, reason: Reason) {
  reasons.insert(reasons.count(other => other.sacks >= reason.sacks), reason)
}

fn Model.start_next_year(edit self, lands: [Land]) {
  for edit reach in @valley.reaches { reach.villages.clear() }
  for land in lands {
    bank_wear = min(land.place.bank_wear + 1, 5)
    next = Place { ..land.place, bank_height: land.bank, bank_wear }
    @sacks[next.name] = (@sacks.get(next.name) else 0) + land.place.harvest() - land.lost()
    @valley.reaches[land.reach].villages.push(next)
  }

  @year += 1
  @jobs.clear()
  @proposals = 0
}

// Returns none if this village can't do this work.
pub fn Place.days_for(self, work: Work) -> Int? {
  match work {
    :raise_bank if @bank_height + 30 <= 2_000 => 10 + @bank_height / 10
    :repair_bank if @bank_wear > 0 => 5 + @bank_height / 30
    :move_granary => 20
    :set_aside_wetland if 2 * (@wetland + 3) <= @fields + @wetland => 20
    else => none
  }
}

fn Model.place(self, name: Str) -> Place {
  @valley.places().first_where(place => place.name == name) else panic("tests name real villages")
}

pub fn Model.free_days(self, name: Str) -> Int {
  @place(name).workdays - @jobs.sum(job => job.days_given.get(name) else 0)
}

// This and the next two return false if the rules refuse the move.
pub fn Model.propose(edit self, village: Str, work: Work, days: Int?) -> Bool {
  days_needed = @place(village).days_for(work) else return false
  if @jobs.any(job => job.village == village and job.work == work) { return false }
  most = min(days_needed, @free_days(village))
  if (days else most) > most { return false }
  @proposals += 1
  number = @proposals
  @jobs.push(Job { number, village, work, days_needed, days_short: days_needed, days_given: Map() })
  @offer(number, village, days else most)
}

pub fn Model.offer(edit self, number: Int, village: Str, days: Int) -> Bool {
  free = @free_days(village)
  edit job = @jobs.first_where(each => each.number == number) else return false
  more = days - (job.days_given.get(village) else 0)
  if more > free or more > job.days_short { return false }
  job.days_short -= more
  job.days_given[village] = days
  job.days_given.retain((_, given) => given > 0)
  true
}

pub fn Model.cancel(edit self, number: Int) -> Bool {
  at = @jobs.find_where(job => job.number == number) else return false
  _ = @jobs.remove(at)
  true
}

pub data Part { village: Text, sacks: Int, this_year: Int }
pub data Labor { village: Text, days: Int }

// All of a village's reckoning but its story.
pub data Tally {
  name: Text,
  raised_by: List<Part> = [],
  lowered_by: List<Part> = [],
  helped_by: List<Labor> = [],
  harvest_given_up: Int = 0,
  lost: Int,
  lost_with_no_lasting_works: Int,
}

pub data Tallies is Json { year: Int, villages: List<Tally> }

// Returns each year's lands in a new game, which has none of these villages' works but repairs.
fn played_again(seasons: [Season], left_out: [Text]) -> List<List<Land>> {
  var again = Model { valley: seasons[0].valley }, years = List<List<Land>>()
  for season in seasons {
    kept = season.done.filter(job => not left_out.has(job.village) or job.work is :repair_bank)
    (_, lands) = send_flood(again.valley.after(kept), season.strength_by_day)
    again.start_next_year(lands)
    years.push(lands)
  }

  years
}

// The program works back to the first valley, and replays only those who built something. This
// remembers that valley, and replays everyone.
pub fn Model.reckon(self, year: Int) -> Tallies {
  seasons = @seasons[..year]
  (real, done) = (played_again(seasons, []), seasons.flat_map(season => season.done))
  everyone = @valley.places().map(place => place.name)
  bare = played_again(seasons, everyone)
  var villages = List.filled_by(everyone.size, at => Tally {
    name: everyone[at],
    lost: real.sum(lands => lands[at].lost()),
    lost_with_no_lasting_works: bare.sum(lands => lands[at].lost()),
  })

  for other in @valley.places() {
    replayed = played_again(seasons, [other.name])
    for at, edit tally in villages {
      changes = List.filled_by(year, past => real[past][at].lost() - replayed[past][at].lost())
      add_part(edit tally.raised_by, other.name, changes)
      add_part(edit tally.lowered_by, other.name, changes.map(change => -change))
      if other.name == tally.name {
        for past in 0..year {
          tally.harvest_given_up += replayed[past][at].place.harvest()
            - real[past][at].place.harvest()
        }

        continue
      }

      days = done
        .filter(job => job.village == tally.name)
        .sum(job => job.days_given.get(other.name) else 0)
      ahead = tally.helped_by.count(labor => labor.days >= days)
      if days > 0 {
        tally.helped_by.insert(ahead, Labor { village: other.name, days })
      }
    }
  }

  Tallies { year, villages }
}

fn add_part(edit parts: List<Part>, village: Str, changes: [Int]) {
  sacks = changes.filter(change => change > 0).sum()
  if sacks == 0 { return }
  this_year = max(changes[changes.size - 1], 0)
  parts.insert(parts.count(other => other.sacks >= sacks), Part { village, sacks, this_year })
}
