// Splits that began before the service knew of the folder.
import random
import ./isolation
import ./test_helpers/two_offices { day, head, Offices }

const branch: List<Text> = ["r1", "r2"]

// Each office exchanged inside itself 10 minutes ago. Nobody has checked in yet.
fn parted_on(number: Int) -> Offices {
  var offices = Offices()
  offices.meet("h1", "r1", day(number))
  for (a, b) in [("h1", "h2"), ("h1", "h3"), ("r1", "r2")] { offices.meet(a, b, day(0) - 10m) }
  offices
}

fn orders_of(servers: [Text]) -> List<List<Text>> {
  if servers.is_empty() { return [[]] }
  servers.flat_map(last => orders_of(servers.filter(it => it != last)).map(order => order + [last]))
}

expect Set.of(orders_of(head + branch)).size == 120

test "an office that parted too long ago is isolated, in any order of first check-ins" {
  for order in orders_of(head + branch) {
    var offices = parted_on(-40)
    offices.all_check_in(order)
    expect offices.isolated() == branch
    for server in branch {
      offices.check_in(server)
      expect offices.told(server).partners.map(it => it.direction) == [:receive]
    }
  }
}

test "an old split isolates nobody if other servers have joined the offices since" {
  for order in orders_of(head + branch) {
    var offices = parted_on(-40)
    offices.meet("h3", "r2", day(0) - 10m)
    offices.all_check_in(order)
    expect offices.isolated().is_empty()
  }
}

test "an old split is missed while one of the smaller side's servers hasn't reported" {
  for order in orders_of(head + ["r1"]) {
    var offices = parted_on(-40)
    offices.all_check_in(order)
    expect offices.isolated().is_empty()
  }
}

test "a split that isn't too old yet is counted from when it began" {
  var offices = parted_on(-20)
  offices.all_check_in(head + branch)
  expect (head + branch).all(server => offices.told(server).status is :healthy)

  offices.set_link(is_up: false)
  offices.live(from: 1, to: 10, [head, branch])
  offices.expect_last_moment_of(branch)
}

test "the server whose report shows the split can be rebuilt before anyone else checks in" {
  var offices = parted_on(-40)
  offices.all_check_in(head + branch)
  offices.rebuild("r2", from: "h1")
  expect offices.isolated() == ["r1"]
}

test "a longer memory doesn't excuse a split that only shows afterward" {
  number = each(-30, -31)
  var offices = parted_on(number)
  offices.set_memory(90)
  offices.all_check_in(head + branch)
  expect offices.isolated() == if number == -31 { branch } else { [] }
}

test "a success from before either one's rebuild doesn't date a split" {
  var offices = parted_on(-20)
  offices.all_check_in(head + branch)
  (server, source) = each(("h1", "h2"), ("r1", "r2"))
  expect offices.state.replicas.update(("docs", server), replica => replica.isolate(day(0)))
  offices.rebuild(server, from: source)
  offices.live(from: 1, to: 11, [head, branch])
  expect offices.isolated().is_empty()
}

test "a success from before a restart doesn't date a split" {
  var offices = parted_on(-40)
  offices.disks["r1"] = two_offices.Disk { met: Map.of_pairs([("h1", day(-40))]) }
  offices.check_in("r1")
  offices.as_admin((state, now) => isolation.restart(edit state, "docs", "r1", now))
  offices.all_check_in(["r1"] + head + ["r1"])
  expect offices.isolated().is_empty()
}

// These servers exchanged along a random tree, at different times in the last few hours.
fn Offices.join(edit self, servers: [Text], edit rng: random.Rng) {
  for i in 1..servers.size {
    @meet(servers[i], servers[rng.below(i)], day(0) - 1ms * rng.below(10_000_000))
  }
}

fn random_member(servers: [Text], edit rng: random.Rng) -> Text { servers[rng.below(servers.size)] }

fn named(prefix: Str, count: Size) -> List<Text> { List.filled_by(count, it => "{prefix}{it}") }

// A slow model of README.md's rule, for servers that have all just checked in.
data Model { offices: Offices, reported: List<Text> = [], isolated: List<Text> = [] }

fn Model.successes(self, group: [Text]) -> List<(Text, Moment)> {
  group.flat_map(server => @offices.disk_of(server).met.map((partner, at) => (partner, at)))
}

fn Model.group_of(self, server: Text) -> List<Text> {
  var group: List<Text> = [server]
  for _ in @reported {
    for (partner, at) in @successes(group) {
      if at >= day(-30) and @reported.has(partner) { group.push_unique(partner) }
    }
  }

  group.sorted()
}

fn Model.is_larger(self, first: [Text], second: [Text]) -> Bool {
  weights = [first, second].map(group => {
    sources = group.filter(server => not @isolated.has(server))
    (sources.size, @successes(sources).map(it => it.1).max() else Moment.epoch())
  })

  if weights[0] == weights[1] { first[0] < second[0] } else { weights[0] > weights[1] }
}

fn Model.is_stale(self, server: Text) -> Bool {
  group = @group_of(server)
  outside = @successes(group).filter(it => not group.has(it.0))
  outside.all(it => it.1 < day(-30))
    and outside.any(it => @reported.has(it.0) and @is_larger(@group_of(it.0), group))
}

test "after each first report, just the groups that are known to be stale are isolated" (
  seed: u32,
) {
  var rng = random.new(seed), offices = Offices(), servers = List<Text>()
  for prefix in ["h", "r", "s"][..2 + rng.below(2)] {
    side = named(prefix, 2 + rng.below(3))
    offices.join(side, edit rng)
    for _ in 0..if servers.is_empty() { 0 } else { rng.below(4) } {
      age = 24h * (25 + rng.below(25)) + 1m * rng.below(1_000)
      offices.meet(random_member(side, edit rng), random_member(servers, edit rng), day(0) - age)
    }

    servers.extend(side)
  }

  var model = Model { offices: copy offices }
  rng.shuffle(edit servers)
  for server in servers {
    offices.check_in(server)
    model.reported.push(server)
    model.isolated =
      model.reported.filter(it => model.isolated.has(it) or model.is_stale(it)).sorted()
    expect offices.isolated() == model.isolated
  }
}

// This goes by what really happened, and not by the rule.
test "however old a split is, the smaller side goes on just until it lacks a forgotten deletion" (
  seed: u32,
) {
  var rng = random.new(seed), offices = Offices(), parted = -99
  smaller = named(if rng.below(2) == 0 { "a" } else { "r" }, 1 + rng.below(3))
  larger = named("h", smaller.size + 1 + rng.below(2))
  for side in [smaller, larger] { offices.join(side, edit rng) }
  for _ in 0..=rng.below(3) {
    parted = max(parted, -1 - rng.below(60))
    offices.meet(random_member(smaller, edit rng), random_member(larger, edit rng), day(parted))
  }

  var order = smaller + larger
  rng.shuffle(edit order)
  for server in order {
    offices.check_in(server)
    expect offices.isolated().all(it => smaller.has(it))
  }

  var today = 0
  while today < parted + 30 {
    expect smaller.all(server => offices.deadline_of(server) == day(parted + 30))
    today = min(today + 1 + rng.below(10), parted + 30)
    offices.live(from: today, to: today, [smaller, larger])
  }

  if parted >= -30 { offices.expect_last_moment_of(smaller) }
  expect offices.isolated() == smaller
}
