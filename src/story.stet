// Tells a report in plain sentences, for a facilitator to read aloud.
import ./plan { Project }
import ./report { Effect, Finding, Report }
import ./shore { Shore }
import ./works { Work }

table noun(work: Work) -> Str {
  :raise_bank        => "higher bank"
  :repair_bank       => "bank repair"
  :move_granary      => "granary move"
  :set_aside_wetland => "new wetland"
}

fn title(project: Project) -> Text { "{project.village}'s {noun(project.work)}" }

fn sacks(count: Int) -> Text { count.with_noun("sack", "sacks") }

fn listed(items: [Text]) -> Text {
  if items.size <= 1 { return items.join("") }
  "{items[..items.size - 1].join(", ")} and {items[items.size - 1]}"
}

fn by_village(effects: [Effect]) -> Text {
  largest_first = effects.sorted_by(effect => -effect.sacks())
  listed(largest_first.map(effect => "{effect.village} {sacks(effect.sacks())}"))
}

// Says whom a project made safer, and who paid for that in losses, work and harvest.
pub fn who_paid(finding: Finding) -> Text {
  project = finding.project
  var story = if finding.spared.is_empty() {
    "{title(project)} saved nobody anything this year."
  } else {
    "{title(project)} saved {by_village(finding.spared)}."
  }

  if not finding.harmed.is_empty() {
    story += " In flood losses, it cost {by_village(finding.harmed)}."
  }

  var shifts = List<Text>()
  for village, days in project.days_given {
    if days > 0 {
      shifts.push("{days.with_noun("day", "days")} from {village}")
    }
  }

  story += " The work took {listed(shifts)}."
  if finding.harvest_given_up > 0 {
    story += " {project.village} gave up {sacks(finding.harvest_given_up)} of its harvest for it."
  }

  story
}

// Tells one village what it lost, and which works raised or lowered that.
pub fn for_village(year: Report, shore: Shore) -> Text {
  name = shore.village.name
  account = year.accounts[name]
  var story = if shore.deepest == 0 {
    "{name} stayed dry."
  } else {
    "{name} stood in {shore.deepest} cm of water, and lost {sacks(account.losses.total())}."
  }

  if shore.breach is some(breach) { story += " Its neglected bank broke on day {breach.day}." }
  for cause in year.blamed_by(name) {
    story += " {title(cause.project)} raised its losses by {sacks(cause.sacks)}."
  }

  for cause in year.thanked_by(name) {
    story += " {title(cause.project)} lowered its losses by {sacks(cause.sacks)}."
  }

  // Works act together, so this can differ from what their separate effects add up to.
  if account.losses_with_no_works != account.losses.total() {
    story += " With none of this year's works, it would have lost {sacks(account.losses_with_no_works)}."
  }

  story
}
