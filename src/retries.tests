// A link that was blamed is failing except when its failed route is open. If no plan tries it
// again, that goes on for good, and a folder mustn't swap between two plans that are each closed in
// turn.
import random
import ./choice { Choice }
import ./failed_routes
import ./hours
import ./names { Name }
import ./state
import ./test_helpers/company { quarters_per_day, random_company, random_target, Company, Wire }
import ./test_helpers/opening_hours { daily }
import ./topology { Topology }

fn Company.choice(self) -> Choice {
  Topology.new(@state, @now()).plan_for(@state, "docs", @folder(), @now())
}

fn Company.live(edit self, days: Int) {
  for _ in 0..days * quarters_per_day { @live_a_quarter() }
}

// The first link is dead, and fails for two days before the folder is given this target.
fn after_a_death(wires: List<Wire>, homes: [Size], target: state.TargetMinutes) -> Company {
  var company = Company.new(wires, homes)
  company.live(days: 1)
  company.wires[0].is_dead = true
  company.live(days: 2)
  company.set_target(target)
  company.live(days: 1)
  company
}

// For a day, the folder is shown as within its target. A change that's made then arrives that soon.
fn Company.expect_target_is_kept(edit self) {
  for _ in 0..quarters_per_day {
    expect @choice().delay <= @folder().target()
    @live_a_quarter()
  }

  @expect_arrival_within(@folder().target())
}

fn Company.expect_arrival_within(edit self, delay: Duration) {
  @make_changes()
  for _ in 0..delay.seconds() / 60 / 15 - 1 { @live_a_quarter() }
  expect @machines.all(machine => machine.changes.size == @machines.size)
}

// By day the cheapest plan has the dead link and takes 900 minutes, so the quickest would be used,
// with the night link. By night the cheapest has the other day link, and takes 885.
test "a dead link that's only in a plan that isn't used doesn't stop changes" {
  wires = [
    Wire { ends: (1, 2), cost: 10, hours: daily(8, 18) },
    Wire { ends: (0, 2), cost: 20, hours: daily(8, 18) },
    Wire { ends: (0, 2), cost: 30, hours: daily(18, 8) },
    Wire { ends: (0, 1), cost: 1, hours: hours.all_week },
  ]

  var company = after_a_death(wires, [0, 0, 1, 2], target: 885)
  company.expect_target_is_kept()
}

// It died on the night route through office 2. By night the plan would have it on the day route,
// and by day, when it's failing, have the direct link.
test "a dead link whose planned route is closed whenever it may be tried doesn't stop changes" {
  wires = [
    Wire { ends: (0, 2), cost: 1, hours: hours.all_week },
    Wire { ends: (2, 1), cost: 1, hours: daily(20, 6) },
    Wire { ends: (2, 1), cost: 5, hours: daily(6, 20) },
    Wire { ends: (0, 1), cost: 50, hours: daily(21, 5) },
  ]

  var company = after_a_death(wires, [0, 1], target: 700)
  company.expect_arrival_within(16h + 30m)
}

test "a link on trial counts as sound in its hours, where the routes would be the same either way" {
  wires = [
    Wire { ends: (0, 1), cost: 9, hours: daily(0, 1) },
    Wire { ends: (0, 1), cost: 50, hours: hours.all_week },
  ]

  var company = after_a_death(wires, [0, 1], target: 60)
  _ = company.all_check_in()
  expect company.choice() is Choice { routing: :balanced, cheapest_cost: 9, .. }
}

// Every link works, but some were blamed for a failure on another folder's route.
fn settle_after_old_failures(seed: u32) {
  var rng = random.new(seed)
  target = random_target(edit rng)
  var company = random_company(edit rng, target)
  company.quarter += 3
  route = List.filled_by(1 + rng.below(2), _ => Name("{rng.below(company.wires.size)}"))
  (number, now) = (failed_routes.add(edit company.state, route), company.now())
  for name in route {
    expect company.state.links.update(name, link => {
      (link.outcomes.failed_at, link.failed_route) = (now, number)
    })
  }

  company.live(days: 2)
  var costs = Set<Int>()
  for _ in 0..quarters_per_day {
    company.live_a_quarter()
    topology = Topology.new(company.state, company.now())
    costs.add(topology.cost_of_tree(company.choice().plan))
  }

  expect costs.size == 1
}

test "after an old failure a folder settles on one plan" (seed: u32) {
  settle_after_old_failures(seed)
}

test "a folder whose old failure once made it swap plans every day settles on one" {
  settle_after_old_failures(126)
}
