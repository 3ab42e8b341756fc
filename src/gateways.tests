// Who is chosen as a gateway in generated companies, whose servers are in every kind of condition.
import random
import ./company { random_company, random_target, Company }
import ./plan { Plan }
import ./replica { Replica }
import ./state { Server }
import ./topology { Topology }

fn Company.plan(self) -> Plan {
  Topology.new(@state, @now()).plan_for(@state, "docs", @folder(), @now()).plan
}

fn gateway_in(made: Plan, office: Size) -> Text? { made.holders[try made.gateways[office]].server }

fn company_in_any_condition(edit rng: random.Rng) -> Company {
  target = random_target(edit rng)
  var company = random_company(edit rng, target)
  _ = company.all_check_in()
  now = company.now()
  for number in 0..company.machines.size {
    expect company.state.replicas.update(("docs", "{number}"), it => {
      it.is_held = rng.below(8) > 0
      if rng.below(8) == 0 { it.seen_at = now - 16m }
      if rng.below(8) == 0 { it.isolated_at = now }
      it.is_stuck = rng.below(3) == 0
      it.failing_partners = rng.below(3)
      it.reached_outside_at = now - 30m * rng.below(6)
    })
  }

  company.prefer_some(edit rng)
  company
}

// The order in NOTES.md, apart from the names. The least comes first.
fn place_of(server: Server, replica: Replica, now: Moment) -> (Bool, Bool, Bool, Int) {
  is_reaching = replica.reached_outside_at is some(at) and now - at <= 30m
  failing_partners = if is_reaching { 0 } else { replica.failing_partners }
  (replica.is_stuck, not server.is_preferred_gateway, not is_reaching, failing_partners)
}

fn Company.expected_gateway(self, office: Size) -> Text? {
  candidates = @state.servers.all().to_list().filter_map(((name, server)) => {
    replica = try @state.replicas.get(("docs", name))
    is_healthy = replica.is_held and not replica.is_isolated() and @now() - replica.seen_at <= 15m
    if server.office != "{office}" or not is_healthy { return none }
    some((place_of(server, replica, @now()), copy name))
  })

  candidates.sorted().first()?.1
}

test "each office's gateway is the slow model's, with preferences and without" (seed: u32) {
  var rng = random.new(seed), company = company_in_any_condition(edit rng)
  for number in 0..=company.machines.size {
    made = company.plan()
    for office in 0..made.gateways.size {
      expect gateway_in(made, office) == company.expected_gateway(office)
    }

    if number < company.machines.size { company.set_preferred(number, false) }
  }
}

fn routes_of(made: Plan) -> List<List<Size>> { made.connections.map(it => it.links).sorted() }

test "a preference changes no route, and no gateway but one that its server can be" (seed: u32) {
  var rng = random.new(seed), company = company_in_any_condition(edit rng)
  for number in 0..company.machines.size {
    company.set_preferred(number, false)
    before = company.plan()
    company.set_preferred(number, true)
    after = company.plan()
    expect routes_of(after) == routes_of(before) and after.delay() == before.delay()
    for office in 0..after.gateways.size {
      if gateway_in(after, office) == gateway_in(before, office) { continue }
      expect gateway_in(after, office) == "{number}" and office == company.machines[number].office
    }

    company.set_preferred(number, rng.below(2) == 0)
  }
}
