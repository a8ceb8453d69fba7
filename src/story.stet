// Tells a report or a reckoning in plain sentences, for a facilitator to read aloud.
import ./plan { Project }
import ./reckoning { Balance, Share }
import ./report { Effect, Finding, Report }
import ./shore { Shore }
import ./works { Work }

table noun(work: Work) -> Str {
  :raise_bank        => "higher bank"
  :repair_bank       => "bank repair"
  :move_granary      => "granary move"
  :set_aside_wetland => "new wetland"
}

fn title(project: Project) -> Text { "{project.village}'s {noun(project.work)}" }

fn sacks(count: Int) -> Text { count.with_noun("sack", "sacks") }

fn days(count: Int) -> Text { count.with_noun("day", "days") }

fn listed(items: [Text]) -> Text {
  if items.size <= 1 { return items.join("") }
  "{items[..items.size - 1].join(", ")} and {items[items.size - 1]}"
}

fn largest_first(amounts: [(Text, Int)]) -> Text {
  sorted = amounts.sorted_by(((_, count)) => -count)
  listed(sorted.map(((village, count)) => "{village} {sacks(count)}"))
}

fn by_village(effects: [Effect]) -> Text {
  largest_first(effects.map(effect => (effect.village, effect.sacks())))
}

// Says whom a project made safer, and who paid for that in losses, work and harvest.
pub fn who_paid_in_report(finding: Finding) -> Text {
  project = finding.project
  var story = if finding.spared.is_empty() {
    "{title(project)} saved nobody anything this year."
  } else {
    "{title(project)} saved {by_village(finding.spared)}."
  }

  if not finding.harmed.is_empty() {
    story += " In flood losses, it cost {by_village(finding.harmed)}."
  }

  var shifts = List<Text>()
  for village, given in project.days_given {
    if given > 0 { shifts.push("{days(given)} from {village}") }
  }

  story += " The work took {listed(shifts)}."
  if finding.harvest_given_up > 0 {
    story += " {project.village} gave up {sacks(finding.harvest_given_up)} of its harvest for it."
  } else if finding.harvest_given_up < 0 and finding.tells_gain {
    story += " {project.village} gained {sacks(-finding.harvest_given_up)} of harvest by it."
  }

  story
}

// Tells one village what it lost, and which works raised or lowered that.
pub fn village_in_report(year: Report, shore: Shore) -> Text {
  name = shore.village.name
  account = year.accounts[name]
  var story = if shore.deepest == 0 {
    "{name} stayed dry."
  } else {
    "{name} stood in {shore.deepest} cm of water, and lost {sacks(account.losses.total())}."
  }

  if shore.breach is some(breach) { story += " Its neglected bank broke on day {breach.day}." }
  for cause in year.raised_by(name) {
    story += " {title(cause.project)} raised its losses by {sacks(cause.sacks)}."
  }

  for cause in year.lowered_by(name) {
    story += " {title(cause.project)} lowered its losses by {sacks(cause.sacks)}."
  }

  // Works act together, so this can differ from what their separate effects add up to.
  if account.losses_with_no_works != account.losses.total() {
    story += " With none of this year's works, it would have lost {sacks(account.losses_with_no_works)}."
  }

  story
}

// Says whom a village's lasting works have saved and cost how many sacks.
pub fn who_paid_in_reckoning(balances: [Balance], builder: Str) -> Text {
  saved = balances.filter_map(each => (each.name, try sacks_from(builder, each.lowered_by)))
  cost = balances.filter_map(each => (each.name, try sacks_from(builder, each.raised_by)))
  if saved.is_empty() and cost.is_empty() {
    return "{builder}'s works have changed nobody's losses."
  }

  whom = if saved.is_empty() { "nobody anything" } else { largest_first(saved) }
  var story = "{builder}'s works have saved {whom} so far."
  if not cost.is_empty() {
    story += " In flood losses, they have cost {largest_first(cost)}."
  }

  story
}

// Returns none if these shares don't name this builder.
fn sacks_from(builder: Str, shares: [Share]) -> Int? {
  shares.first_where(share => share.village == builder)?.sacks
}

// Tells one village what everyone's lasting works have done to it, and who has helped whom.
pub fn village_in_reckoning(balances: [Balance], own: Balance) -> Text {
  name = own.name
  var sentences = own.raised_by.map(share => change_in_losses(name, "raised", share))
    + own.lowered_by.map(share => change_in_losses(name, "lowered", share))

  if not own.helped_by.is_empty() {
    received = own.helped_by.map(help => "{days(help.days)} from {help.village}")
    sentences.push("{name} has had help with its work: {listed(received)}.")
  }

  given = gifts_from(name, balances).map(gift => "{days(gift.days)} to {gift.recipient}")
  if not given.is_empty() { sentences.push("{name} has given {listed(given)}.") }
  if own.harvest_given_up > 0 {
    sentences.push("{name} has given up {sacks(own.harvest_given_up)} of harvest for its works.")
  } else if own.harvest_given_up < 0 {
    sentences.push("{name} has gained {sacks(-own.harvest_given_up)} of harvest by its works.")
  }

  // Works act together, so these can differ even when no village is named above.
  if own.lost != own.lost_with_no_lasting_works {
    sentences.push(
      "{name} has lost {sacks(own.lost)} in all, and would have lost "
        + "{sacks(own.lost_with_no_lasting_works)} with no lasting works in the valley."
    )
  }

  if sentences.is_empty() { return "There's nothing to tell about {name} so far." }
  sentences.join(" ")
}

fn change_in_losses(name: Str, verb: Str, share: Share) -> Text {
  if share.village == name {
    return "{name}'s own works have {verb} its losses by {sacks(share.sacks)}."
  }

  "{share.village}'s works have {verb} {name}'s losses by {sacks(share.sacks)}."
}

data Gift { recipient: Text, days: Int }

// The days that a village has given to each of the others, with the most first.
fn gifts_from(helper: Str, balances: [Balance]) -> List<Gift> {
  gifts = balances.filter_map(helped => {
    help = try helped.helped_by.first_where(each => each.village == helper)
    Gift { recipient: helped.name, days: help.days }
  })

  gifts.sorted_by(gift => -gift.days)
}
