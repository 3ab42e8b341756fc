// What an administrator is shown of a generated company is compared with what then happens in it.
import random
import ./instructions { Assignment }
import ./state
import ./test_helpers/company { random_company, random_target, Company }

fn summary_of(company: Company) -> Summary {
  (state, now) = (company.state, company.now())
  topology = Topology.new(state, now)
  summarize(state, topology, "docs", topology.plan_for(state, "docs", company.folder(), now))
}

test "a change arrives within the delay that's shown, or else some office is shown as cut off" (
  seed: u32,
  has_target: Bool,
) {
  var rng = random.new(seed)
  target: state.TargetMinutes? = if has_target { random_target(edit rng) } else { none }
  var company = random_company(edit rng, target)
  for _ in 0..1 + rng.below(24 * 4) { company.live_a_quarter() }
  summary = summary_of(company)
  count = company.machines.size
  is_whole = company.joinable().size == count * count
  expect summary.cut_off.is_empty() == is_whole
  expect (summary.worst_delay_minutes is not none) == is_whole
  allowed = target else (365 * 24 * 60 / 2)
  expect summary.meets_target == (summary.worst_delay_minutes is some(shown) and shown <= allowed)

  // The changes are made just after the last quarter's exchanges.
  minutes = summary.worst_delay_minutes else return
  company.make_changes()
  for _ in 0..minutes / 15 - 1 { company.live_a_quarter() }
  expect company.machines.all(machine => machine.changes.size == count)
}

// Each server that's told to exchange both ways with a partner, and whose own records have it
// failing.
fn failing_pairs(company: Company, told: [(Size, Assignment)]) -> List<(Text, Text)> {
  var pairs = List<(Text, Text)>()
  for (number, given) in told {
    for partner in given.partners {
      exchange = company.machines[number].exchanges.get(partner.server) else continue
      failed_at = exchange.failed_at else continue
      is_failing =
        exchange.succeeded_at is none or exchange.succeeded_at is some(at) and failed_at - at > 30m
      if partner.direction is :both and is_failing { pairs.push(("{number}", partner.server)) }
    }
  }

  pairs.sorted()
}

test "whatever breaks, the target isn't met while partners keep failing" (seed: u32) {
  var rng = random.new(seed), company = random_company(edit rng)
  for _ in 0..60 {
    edit machine = company.machines[rng.below(company.machines.size)]
    edit wire = company.wires[rng.below(company.wires.size)]
    match rng.below(24) {
      0 => machine.is_broken = not machine.is_broken
      1 => machine.is_walled_in = not machine.is_walled_in
      2 => wire.is_dead = not wire.is_dead
      else => {}
    }

    told = company.all_check_in()
    (summary, failing) = (summary_of(company), failing_pairs(company, told))
    expect failing.is_empty() or not summary.meets_target
    expect summary.failing_exchanges.map(it => (it.server, it.partner)) == failing
    company.all_exchange(told)
  }
}
