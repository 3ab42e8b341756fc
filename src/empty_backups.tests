// Servers that are restored from a backup which was made before their first exchange.
import server/scenarios { kill, start }
import ./isolation
import ./test_helpers/scenes { partners, with_server }
import ./test_helpers/sites { triangle }
import ./test_helpers/two_offices { day, Disk, Offices }

const everyone: List<Text> = ["b1", "h1", "b2"]

// h1 first lists the folder on day 0, and the others join on day 1. On the day after their last
// exchange with h1, it reports none.
fn restored_on(number: Int) -> Offices {
  var offices = Offices()
  offices.check_in("h1")
  offices.live(from: 1, to: number - 1, [everyone])
  offices.now = day(number)
  offices.all_check_in(["b1", "b2"])
  offices.disks["h1"] = Disk {}
  offices.check_in("h1")
  offices
}

test "a backup with no success in it is isolated at once if the first listing is too old" {
  offices = restored_on(61)
  expect offices.isolated() == ["h1"]
  expect offices.told("h1").partners.map(it => "{it.server} {it.direction}") == ["b1 receive"]
}

test "after a restart from a backup with no success in it, it may go on reporting none" {
  var offices = restored_on(61)
  for server in ["b1", "b2"] { offices.remove(server) }
  offices.as_admin((state, now) => isolation.restart(edit state, "docs", "h1", now))
  offices.live(from: 62, to: 100, [["h1"]])
  expect offices.told("h1").status is :healthy
}

test "a backup with no success is absent from its first listing, even if it's the only holder" {
  var offices = restored_on(20)
  if each(true, false) {
    offices.live(from: 21, to: 30, [["h1"], ["b1", "b2"]])
  } else {
    for server in ["b1", "b2"] { offices.remove(server) }
    offices.live(from: 21, to: 30, [["h1"]])
  }

  offices.expect_last_moment_of(["h1"])
}

test "a backup with no success in it isn't isolated if it exchanges again in time" {
  var offices = restored_on(20)
  offices.live(from: 21, to: 70, [everyone])
  expect offices.isolated().is_empty()
}

test "a rebuilt server may report no exchanges, until it has reported a later one" {
  var offices = restored_on(61)
  offices.rebuild("h1", from: "b1")
  has_exchanged = each(true, false)
  if has_exchanged { offices.live(from: 62, to: 62, [everyone]) }
  offices.disks["h1"] = Disk {}
  offices.check_in("h1")
  expect offices.isolated() == if has_exchanged { ["h1"] } else { [] }
}

test "a server that leaves out all its exchanges is taken for a backup from its first listing"
    with scenarios {
  with_server(() => {
    var sites = triangle()
    sites.check_in_each(["o1", "p1"])
    sites.stay_in_touch(["o1", "p1"], 24h * 31)
    kill()
    start([])
    body = each(`{"folders":[{"name":"docs"}]}`, `{"folders":[{"name":"docs","exchanges":[]}]}`)
    expect partners(sites.client("p1").post("/check-in", body)) == ["o1 by oslo-paris (receive)"]
  })
}
