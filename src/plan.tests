import sim
import tasks
import ./samples { four_villages, upton }

// Each village has 30 days. Upton's bank, which is project 1, needs 25.
fn with_uptons_bank() -> Plan {
  var plan = Plan(four_villages())
  expect plan.propose(upton, :raise_bank) == 1
  plan
}

test "a project is built only once all its days are given" {
  var plan = with_uptons_bank()
  plan.offer(1, "Upton", 15)
  plan.offer(1, "Ferry", 9)
  expect plan.staffed().is_empty() and plan.project(1).days_short() == 1
  plan.offer(1, "Ferry", 10)
  expect plan.staffed().size == 1 and plan.free_days("Ferry") == 20
  plan.offer(1, "Ferry", 0)
  expect plan.staffed().is_empty() and plan.free_days("Ferry") == 30
}

test "a village can give its last day, and no more" {
  var plan = with_uptons_bank()
  plan.offer(1, "Ferry", 25)
  granary = plan.propose(upton, :move_granary)
  expect plan.offer(granary, "Ferry", 6) fails :too_few_days(5)
  plan.offer(granary, "Ferry", 5)
  expect plan.free_days("Ferry") == 0
}

test "a project takes no more days than it needs" {
  var plan = with_uptons_bank()
  plan.offer(1, "Upton", 20)
  expect plan.offer(1, "Ferry", 6) fails :too_many_days(5)
}

// The routes refuse such a name first, so only a bug could get this far.
test "a plan takes no days from outside the valley" {
  sim.allow_panics(1)
  expect tasks.isolated(() => {
    var plan = with_uptons_bank()
    plan.offer(1, "Nowhere", 1)
  }) fails tasks.StopReport { .. }
}

test "canceling a project frees its helpers, and its number isn't used again" {
  var plan = with_uptons_bank()
  plan.offer(1, "Ferry", 25)
  plan.cancel(1)
  expect plan.free_days("Ferry") == 30 and plan.propose(upton, :raise_bank) == 2
  expect plan.offer(1, "Ferry", 1) fails :no_such_project
}

test "a village plans each work once a year, and only if it can be done" {
  var plan = with_uptons_bank()
  expect plan.propose(upton, :raise_bank) fails :already_planned
  sound = Village { ..upton, bank_wear: 0 }
  expect plan.propose(sound, :repair_bank) fails :impossible(:bank_is_sound)
}
