// What an administrator is shown of a generated company is compared with what then happens in it.
import random
import ./state
import ./company { random_company, random_target, Company }

fn summary_of(company: Company) -> Summary {
  (state, now) = (company.state, company.now())
  topology = Topology.new(state, now)
  summarize(topology, "docs", topology.plan_for(state, "docs", company.folder(), now))
}

test "a change arrives within the delay that's shown, or else some office is shown as cut off" (
  seed: u32,
  has_target: Bool,
) {
  var rng = random.new(seed)
  target: state.TargetMinutes? = if has_target { random_target(edit rng) } else { none }
  var company = random_company(edit rng, target)
  for _ in 0..1 + rng.below(24 * 4) { company.live_a_quarter() }
  summary = summary_of(company)
  count = company.machines.size
  is_whole = company.joinable().size == count * count
  expect summary.cut_off.is_empty() == is_whole
  expect (summary.worst_delay_minutes is not none) == is_whole
  allowed = target else (365 * 24 * 60 / 2)
  expect summary.meets_target == (summary.worst_delay_minutes is some(shown) and shown <= allowed)

  // The changes are made just after the last quarter's exchanges.
  minutes = summary.worst_delay_minutes else return
  company.make_changes()
  for _ in 0..minutes / 15 - 1 { company.live_a_quarter() }
  expect company.machines.all(machine => machine.changes.size == count)
}
