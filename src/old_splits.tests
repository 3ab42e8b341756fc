// Splits that began before the service knew of the folder.
import ./isolation
import ./two_offices { day, paris, rome, Offices }

// Each office exchanged inside itself 10 minutes ago. Nobody has checked in yet.
fn parted_on(number: Int) -> Offices {
  var offices = Offices()
  offices.meet("p1", "r1", day(number))
  for (a, b) in [("p1", "p2"), ("p1", "p3"), ("r1", "r2")] { offices.meet(a, b, day(0) - 10m) }
  offices
}

fn orders_of(servers: [Text]) -> List<List<Text>> {
  if servers.is_empty() { return [[]] }
  servers.flat_map(last => orders_of(servers.filter(it => it != last)).map(order => order + [last]))
}

expect Set.of(orders_of(paris + rome)).size == 120

test "an office that parted too long ago is isolated, in any order of first check-ins" {
  for order in orders_of(paris + rome) {
    var offices = parted_on(-40)
    offices.all_check_in(order)
    expect offices.isolated() == rome
    for server in rome {
      offices.check_in(server)
      expect offices.told(server).partners.map(it => it.direction) == [:receive]
    }
  }
}

test "nobody is isolated if other servers have joined the offices since" {
  for order in orders_of(paris + rome) {
    var offices = parted_on(-40)
    offices.meet("p3", "r2", day(0) - 10m)
    offices.all_check_in(order)
    expect offices.isolated().is_empty()
  }
}

test "the split is missed while one of the smaller side's servers hasn't reported" {
  for order in orders_of(paris + ["r1"]) {
    var offices = parted_on(-40)
    offices.all_check_in(order)
    expect offices.isolated().is_empty()
  }
}

test "a split that isn't too old yet is counted from when it began" {
  var offices = parted_on(-20)
  offices.all_check_in(paris + rome)
  expect (paris + rome).all(server => offices.told(server).status is :healthy)

  offices.set_link(is_up: false)
  offices.live(from: 1, to: 10, [paris, rome])
  offices.expect_last_moment_of(rome)
}

test "the server whose report shows the split can be rebuilt before anyone else checks in" {
  var offices = parted_on(-40)
  offices.all_check_in(paris + rome)
  offices.rebuild("r2", from: "p1")
  expect offices.isolated() == ["r1"]
}

test "a longer memory doesn't excuse a split that only shows afterward" {
  number = each(-30, -31)
  var offices = parted_on(number)
  offices.set_memory(90)
  offices.all_check_in(paris + rome)
  expect offices.isolated() == if number == -31 { rome } else { [] }
}

test "a success from before either one's rebuild doesn't date a split" {
  var offices = parted_on(-20)
  offices.all_check_in(paris + rome)
  (server, source) = each(("p1", "p2"), ("r1", "r2"))
  expect offices.state.replicas.update(("docs", server), replica => replica.isolate(day(0)))
  offices.rebuild(server, from: source)
  offices.live(from: 1, to: 11, [paris, rome])
  expect offices.isolated().is_empty()
}

test "nor does one from before a restart" {
  var offices = parted_on(-40)
  offices.disks["r1"] = two_offices.Disk { met: Map.of_pairs([("p1", day(-40))]) }
  offices.check_in("r1")
  offices.as_admin((state, now) => isolation.restart(edit state, "docs", "r1", now))
  offices.all_check_in(["r1"] + paris + ["r1"])
  expect offices.isolated().is_empty()
}
