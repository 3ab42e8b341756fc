// Who is chosen as a gateway. Generated companies have servers in every kind of condition.
import random
import server/scenarios
import ./failures { Streak }
import ./hours
import ./plan { Plan }
import ./replica { Replica }
import ./state { Server }
import ./test_helpers/company { quarters_per_day, random_company, random_target, Company, Wire }
import ./test_helpers/scenes { failed, report, succeeded, with_server }
import ./test_helpers/sites { triangle }
import ./topology { Topology }

fn Company.plan(self) -> Plan {
  Topology.new(@state, @now()).plan_for(@state, "docs", @folder(), @now()).plan
}

fn gateway_in(made: Plan, office: Size) -> Text? { made.holders[try made.gateways[office]].server }

fn company_in_any_condition(edit rng: random.Rng) -> Company {
  target = random_target(edit rng)
  var company = random_company(edit rng, target)
  _ = company.all_check_in()
  now = company.now()
  for number in 0..company.machines.size {
    expect company.state.replicas.update(("docs", "{number}"), it => {
      it.presence.is_held = rng.below(8) > 0
      if rng.below(8) == 0 { it.presence.seen_at = now - 16m }
      if rng.below(8) == 0 { it.isolated_at = now }
      it.attempts.is_stuck = rng.below(3) == 0
      it.attempts.failing_partners = rng.below(3)
      it.attempts.reached_outside_at = now - 30m * rng.below(6)
      until = now - 30m * rng.below(6)
      if rng.below(2) == 0 {
        it.attempts.failing_outside = Streak { from: until - 30m * rng.below(4), until }
      }
    })
  }

  company.prefer_some(edit rng)
  company
}

fn Company.is_suspended(self, office: Str, replica: Replica) -> Bool {
  Streak { from, until } = replica.attempts.failing_outside else return false
  has_got_through = @state.servers.all().to_list().any(((name, server)) => {
    other = @state.replicas.get(("docs", name)) else return false
    server.office == office
      and other.presence.is_held
      and other.attempts.reached_outside_at is some(at)
      and @now() - at <= 30m
  })

  until - from > 30m and (@now() - until <= 90m or not has_got_through)
}

// The order in README.md and NOTES.md, apart from the names. The least comes first.
fn Company.place_of(self, server: Server, replica: Replica) -> (Bool, Bool, Bool, Int, Bool) {
  is_preferred = server.is_preferred_gateway and not @is_suspended(server.office, replica)
  is_reaching = replica.attempts.reached_outside_at is some(at) and @now() - at <= 30m
  failing_partners = if is_reaching { 0 } else { replica.attempts.failing_partners }
  comes_first = is_preferred and not replica.attempts.is_stuck
  (replica.attempts.is_stuck, not comes_first, not is_reaching, failing_partners, not is_preferred)
}

fn Company.expected_gateway(self, office: Size) -> Text? {
  candidates = @state.servers.all().to_list().filter_map(((name, server)) => {
    replica = try @state.replicas.get(("docs", name))
    is_healthy = replica.presence.is_held
      and not replica.is_isolated()
      and @now() - replica.presence.seen_at <= 15m
    if server.office != "{office}" or not is_healthy { return none }
    some((@place_of(server, replica), copy name))
  })

  candidates.sorted().first()?.1
}

test "each office's gateway is the slow model's, with preferences and without" (seed: u32) {
  var rng = random.new(seed), company = company_in_any_condition(edit rng)
  for number in 0..=company.machines.size {
    made = company.plan()
    for office in 0..made.gateways.size {
      expect gateway_in(made, office) == company.expected_gateway(office)
    }

    if number < company.machines.size { company.set_preferred(number, false) }
  }
}

fn routes_of(made: Plan) -> List<List<Size>> { made.connections.map(it => it.links).sorted() }

test "a preference changes no route, and no gateway but one that its server can be" (seed: u32) {
  var rng = random.new(seed), company = company_in_any_condition(edit rng)
  for number in 0..company.machines.size {
    company.set_preferred(number, false)
    before = company.plan()
    company.set_preferred(number, true)
    after = company.plan()
    expect routes_of(after) == routes_of(before) and after.delay() == before.delay()
    for office in 0..after.gateways.size {
      if gateway_in(after, office) == gateway_in(before, office) { continue }
      expect gateway_in(after, office) == "{number}" and office == company.machines[number].office
    }

    company.set_preferred(number, rng.below(2) == 0)
  }
}

// The backup may be out too for some quarters of an hour, which can suspend the preference.
test "a preferred server has the job while a dead link is tried again and again" {
  wires: List<Wire> = [
    Wire { ends: (0, 1), cost: 10, hours: hours.all_week },
    Wire { ends: (0, 1), cost: 50, hours: hours.all_week },
  ]

  var company = Company.new(wires, [0, 0, 1])
  company.set_preferred(1, true)
  for _ in 0..4 { company.live_a_quarter() }
  company.wires[0].is_dead = true

  outage = each(0..16)
  if outage > 0 {
    company.wires[1].is_dead = true
    for _ in 0..outage { company.live_a_quarter() }
    company.wires[1].is_dead = false
    for _ in 0..16 { company.live_a_quarter() }
  }

  for _ in 0..quarters_per_day {
    company.live_a_quarter()
    expect gateway_in(company.plan(), 0) == "1"
  }
}

// Every exchange in the office fails for a while, and then all but the preferred server are mended.
test "holders that are all stuck can recover, though a preferred one is still broken" {
  var company = Company.new([], [0, 0, 0])
  broken = each(0..3)
  company.set_preferred(broken, true)
  for edit machine in company.machines { machine.is_broken = true }
  for _ in 0..quarters_per_day { company.live_a_quarter() }
  expect company.plan().holders.all(holder => holder.is_stuck)

  for number, edit machine in company.machines { machine.is_broken = number == broken }
  expect company.spread_changes(spare_days: 1) == []
}

test "a gateway that can't exchange gives way to one that can, which then keeps the job"
    with scenarios {
  with_server(() => {
    sites = triangle()
    sites.check_in_each(["o1", "p1", "p2"])
    expect report(sites.client("p1"), [failed("o1", [])]) == ["p2"]
    _ = report(sites.client("p2"), [succeeded("o1", ["oslo-paris"])])
    expect sites.partners_of("p1") == ["p2"]
    expect sites.partners_of("o1") == ["p2 by oslo-paris"]
  })
}
