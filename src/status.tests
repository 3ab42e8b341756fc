// What an administrator is shown. For a generated company, it's compared with what then happens.
import random
import server/scenarios { day, wait }
import ./instructions { Assignment }
import ./state
import ./test_helpers/company { random_company, random_target, Company }
import ./test_helpers/scenes {
  admin, failed, get_plan, put_link, report, status_at, summary, with_server,
}
import ./test_helpers/sites { triangle, triangle_without_p1_for }

fn summary_of(company: Company) -> Summary {
  (state, now) = (company.state, company.now())
  topology = Topology.new(state, now)
  summarize(state, topology, "docs", topology.plan_for(state, "docs", company.folder(), now))
}

test "a change arrives within the delay that's shown, or else some office is shown as cut off" (
  seed: u32,
  has_target: Bool,
) {
  var rng = random.new(seed)
  target: state.TargetMinutes? = if has_target { random_target(edit rng) } else { none }
  var company = random_company(edit rng, target)
  for _ in 0..1 + rng.below(24 * 4) { company.live_a_quarter() }
  summary = summary_of(company)
  count = company.machines.size
  is_whole = company.joinable().size == count * count
  expect summary.cut_off.is_empty() == is_whole
  expect (summary.worst_delay_minutes is not none) == is_whole
  allowed = target else (365 * 24 * 60 / 2)
  expect summary.meets_target == (summary.worst_delay_minutes is some(shown) and shown <= allowed)

  // The changes are made just after the last quarter's exchanges.
  minutes = summary.worst_delay_minutes else return
  company.make_changes()
  for _ in 0..minutes / 15 - 1 { company.live_a_quarter() }
  expect company.machines.all(machine => machine.changes.size == count)
}

// Each server that's told to exchange both ways with a partner, and whose own records have it
// failing.
fn failing_pairs(company: Company, told: [(Size, Assignment)]) -> List<(Text, Text)> {
  var pairs = List<(Text, Text)>()
  for (number, given) in told {
    for partner in given.partners {
      exchange = company.machines[number].exchanges.get(partner.server) else continue
      failed_at = exchange.failed_at else continue
      is_failing =
        exchange.succeeded_at is none or exchange.succeeded_at is some(at) and failed_at - at > 30m
      if partner.direction is :both and is_failing { pairs.push(("{number}", partner.server)) }
    }
  }

  pairs.sorted()
}

test "whatever breaks, the target isn't met while partners keep failing" (seed: u32) {
  var rng = random.new(seed), company = random_company(edit rng)
  for _ in 0..60 {
    edit machine = company.machines[rng.below(company.machines.size)]
    edit wire = company.wires[rng.below(company.wires.size)]
    match rng.below(24) {
      0 => machine.is_broken = not machine.is_broken
      1 => machine.is_walled_in = not machine.is_walled_in
      2 => wire.is_dead = not wire.is_dead
      else => {}
    }

    told = company.all_check_in()
    (summary, failing) = (summary_of(company), failing_pairs(company, told))
    expect failing.is_empty() or not summary.meets_target
    expect summary.failing_exchanges.map(it => (it.server, it.partner)) == failing
    company.all_exchange(told)
  }
}

test "an administrator sees the plan, and how long a change can take" with scenarios {
  with_server(() => {
    sites = triangle()
    sites.check_in_each(["o1", "p1", "p2", "r1"])
    expect summary("worst_delay_minutes") == "45"

    // A change made in Rome at 03:45 on Sunday is in Paris by 02:15 a week later, and then in Oslo.
    sundays = `{"offices":["paris","rome"],"cost":20,"hours":[{"days":["sun"],"from":2,"to":4}]}`
    expect admin().put("/links/paris-rome", sundays).status() == 200
    plan = get_plan()
    expect plan.int_at("summary.worst_delay_minutes") == (7 * 24 - 2) * 60 + 45
    expect plan.json_at("connections.1")
      == `{"from":"r1","to":"p1","is_one_way":false,"links":["paris-rome"],"cost":20,"hours":[{"days":["sun"],"from":2,"to":4}]}`
    expect plan.is_time_near("holders.0.isolated_after", day * 30)
    expect admin().get("/folders/maps/plan").status() == 404
  })
}

test "an administrator sees which offices are cut off, and why" with scenarios {
  with_server(() => {
    sites = triangle()
    sites.check_in_each(["o1", "p1", "p2", "r1"])
    put_link("oslo", "rome", 100, is_up: false)
    expect summary("cut_off") == "[]" and status_at("cut_off") == "[]"

    _ = report(sites.client("o1"), [failed("p1", ["oslo-paris"])])
    put_link("paris", "rome", 20, is_up: false)
    both = `[{"office":"oslo","reason":"failing_links"},{"office":"rome","reason":"no_route"}]`
    expect summary("cut_off") == both and summary("worst_delay_minutes") == "null"

    put_link("oslo", "paris", 10)
    wait(20m)
    sites.check_in_each(["o1", "p1"])
    expect status_at("cut_off") == `[{"office":"rome","reason":"no_route"}]`
    expect status_at("folders.0")
      == `{"name":"docs","worst_delay_minutes":30,"cut_off":[{"office":"rome","reason":"no_healthy_holder"}],"failing_exchanges":[],"healthy":2,"offline":2,"isolated":0,"target_minutes":21600,"routing":"cheapest","cost":10,"cheapest_cost":10,"meets_target":false}`
  })
}

test "an administrator sees who is isolated, and where it's being rebuilt from" with scenarios {
  with_server(() => {
    sites = triangle_without_p1_for(day * 31)
    sites.check_in_each(["p1"])
    plan = get_plan()
    expect plan.json_at("holders.1")
      == `{"server":"p1","office":"paris","status":"isolated","is_gateway":false,"is_stuck":false}`
    expect plan.text_at("connections.2.from") == "p2"
      and plan.json_at("connections.2.is_one_way") == "true"
    expect summary("isolated") == "1" and summary("worst_delay_minutes") == "45"
  })
}

test "a folder whose holders are all offline or isolated has no worst delay" with scenarios {
  with_server(() => {
    sites = triangle()
    expect summary("worst_delay_minutes") == "0"
    sites.check_in_each(["p1", "r1"])
    wait(each(1h, day * 31))
    expect summary("healthy") == "0" and summary("worst_delay_minutes") == "null"
  })
}
