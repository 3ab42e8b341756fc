// The choice is compared with a slow model of README.md's words, which lists every route.
import random
import ./delay { Hop }
import ./failures { Outcomes }
import ./hours { Hours, Weekday, Window }
import ./test_helpers/company { Company, Wire }
import ./test_helpers/labels { merge }

// Offices and links are numbered as in the company.
data Model {
  wires: List<Wire>,
  failing: Set<Size>,
  homes: List<Size>,
  stuck: Set<Size>,
  target: Int,
}

data Way { from: Size, to: Size, links: List<Size>, hours: Hours }
data Outcome { routing: Routing, ways: List<Way>, cost: Int, minutes: Int }

fn wait_of(wire: Wire) -> Int {
  var longest = 0, closed_for = 0
  for hour in 0..2 * hours.per_week {
    closed_for = if wire.hours.has(hour % hours.per_week) { 0 } else { closed_for + 1 }
    longest = max(longest, closed_for)
  }

  longest * 60
}

// Every way between two offices that's open in some hour, and crosses no link twice.
fn Model.ways(self) -> List<Way> {
  var all = Set.of(@homes).map(it => Way { from: it, to: it, links: [], hours: hours.all_week })
  var last = copy all
  for _ in 0..3 {
    var longer = List<Way>()
    for way in last {
      for link, Wire { ends: (a, b), hours: open, .. } in @wires {
        shared = way.hours.shared_with(open)
        if (way.to != a and way.to != b) or way.links.has(link) or shared.is_empty() { continue }
        to = if way.to == a { b } else { a }
        longer.push(Way { from: way.from, to, links: way.links + [link], hours: shared })
      }
    }

    all.extend(longer)
    last = longer
  }

  all.filter(way => way.from < way.to and @homes.has(way.to))
}

fn Model.cost_of(self, way: Way) -> Int { way.links.sum(link => @wires[link].cost) }

fn Model.outcome(self, routing: Routing) -> Outcome {
  waits = @wires.map(wait_of).map(wait => match routing {
    :cheapest => 0
    :balanced => if wait + 30 > @target { wait } else { 0 }
    :quickest => wait
  })

  best_first = @ways().sorted_by(
    way => (
      Int(@stuck.has(way.from)) + Int(@stuck.has(way.to)),
      way.links.count(link => @failing.has(link)),
      way.links.sum(link => waits[link]),
      @cost_of(way),
    )
  )

  var groups: List<Int> = [0, 1, 2, 3], ways = List<Way>()
  for way in best_first {
    if groups[way.from] == groups[way.to] { continue }
    merge(edit groups, way.from, way.to)
    ways.push(way)
  }

  // Each office's first server stands for its gateway.
  var hops = ways.map(it => Hop { a: @first_in(it.from), b: @first_in(it.to), hours: it.hours })
  for server, office in @homes {
    if server != @first_in(office) {
      hops.push(Hop { a: @first_in(office), b: server, hours: hours.all_week })
    }
  }

  minutes = delay.worst_case(@homes.size, hops).seconds() / 60
  Outcome { routing, ways, cost: ways.sum(way => @cost_of(way)), minutes }
}

fn Model.first_in(self, office: Size) -> Size {
  @homes.find(office) else panic("a way ends at a holder")
}

fn random_hours(edit rng: random.Rng) -> Hours {
  from = rng.below(24)
  days = if rng.below(3) == 0 {
    [Weekday.all[rng.below(7)]] + Weekday.all.filter(_ => rng.below(2) == 0)
  } else {
    copy Weekday.all[..]
  }

  window = Window { days, from, to: (from + 1 + rng.below(23)) % 24 }
  if rng.below(4) == 0 { hours.all_week } else { hours.from_windows([window]) }
}

// No two sets of links cost the same, so there are no ties. The dearest is near the limit.
fn random_model(edit rng: random.Rng) -> Model {
  var costs: List<Int> = [1, 2, 4, 1 << 15, 1 << 16, 1 << 17, 1 << 18, 1 << 19]
  rng.shuffle(edit costs)
  wires = costs[..2 + rng.below(7)].map(cost => {
    a = rng.below(4)
    Wire { ends: (a, (a + 1 + rng.below(3)) % 4), cost, hours: random_hours(edit rng) }
  })

  homes: List<Size> = List.filled_by(2 + rng.below(5), _ => rng.below(4))
  links: List<Size> = List.filled_by(wires.size, link => link)
  near_a_wait = wait_of(wires[0]) + 29 + rng.below(2)
  Model {
    wires,
    failing: Set.of(links.filter(_ => rng.below(6) == 0)),
    homes,
    stuck: Set.of(homes.filter(_ => rng.below(8) == 0)),
    target: if rng.below(2) == 0 { max(near_a_wait, 30) } else { 30 + 15 * rng.below(200) },
  }
}

fn Model.real_choice(self) -> Choice {
  var company = Company.new(@wires, @homes)
  company.set_target(@target)
  _ = company.all_check_in()
  now = company.now()
  for link in @failing {
    expect company.state.links.update("{link}", it => { it.outcomes = Outcomes { failed_at: now } })
  }

  for server, office in @homes {
    expect company.state.replicas.update(("docs", "{server}"), it => {
      it.attempts.is_stuck = @stuck.has(office)
    })
  }

  Topology.new(company.state, now).plan_for(company.state, "docs", company.folder(), now)
}

// Returns the plan that's used, and whether it's within the target.
fn compare_with_model(edit rng: random.Rng) -> (Routing, Bool) {
  model = random_model(edit rng)
  outcomes = Routing.all.map(routing => model.outcome(routing))
  shortest = outcomes.map(it => it.minutes).min()
  expected = outcomes.first_where(it => it.minutes <= model.target)
    else outcomes.last_where(it => it.minutes == shortest)
    else panic("one of the three is the shortest")

  chosen = model.real_choice()
  routes = chosen.plan.tree().map(it => it.links.sorted()).filter(links => not links.is_empty())
  expect chosen.routing == expected.routing and chosen.delay == 1m * expected.minutes
  expect routes.sorted() == expected.ways.map(it => it.links.sorted()).sorted()
  expect chosen.cheapest_cost == outcomes[0].cost
  (chosen.routing, chosen.delay <= chosen.target)
}

test "the plan in use has the model's routes, delay and name" (seed: u32) {
  var rng = random.new(seed)
  for _ in 0..10 { _ = compare_with_model(edit rng) }
}

test "the generated folders use each plan, both within their targets and past them" {
  var rng = random.new(1)
  expect Set.of(List.filled_by(3_000, _ => compare_with_model(edit rng))).size == 6
}
