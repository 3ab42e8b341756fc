// Servers are renamed, or given old names, while their offices are apart.
import ./two_offices { day, split, Disk, Offices }

const head: List<Text> = ["h1", "h2", "h3"]
const branch: List<Text> = ["b1", "b2"]

fn split_until(number: Int, first: List<Text>, second: List<Text>) -> Offices {
  var offices = split(first, second)
  offices.live(from: 1, to: number, [first, second])
  offices
}

test "renaming a cut-off office's servers doesn't start its 30 days again" {
  var offices = split_until(20, head, branch)
  offices.rename("b1", to: "b8")
  offices.rename("b2", to: "b9")
  offices.live(from: each(20, 21), to: 30, [head, ["b8", "b9"]])
  offices.expect_last_moment_of(["b8", "b9"])
}

test "nor does renaming the one that's left" {
  var offices = split_until(20, head, branch)
  offices.live(from: 21, to: 25, [head, ["b2"]])
  offices.rename("b2", to: "b9")
  offices.live(from: 25, to: 30, [head, ["b9"]])
  expect offices.isolated().is_empty()
  expect offices.isolated_at(day(30) + 1m) == ["b1", "b9"]
}

test "nor does renaming the other side's" {
  var offices = split_until(20, ["h1", "h2"], ["b1"])
  offices.rename("h1", to: "h8")
  offices.rename("h2", to: "h9")
  offices.live(from: each(20, 21), to: 30, [["h8", "h9"], ["b1"]])
  offices.expect_last_moment_of(["b1"])
}

test "nor does giving a name from the other side to a new server" {
  var offices = split_until(20, head + ["h4"], ["b1"])
  offices.remove("h4")
  offices.register("h4", is_in_paris: false)
  offices.disks["h4"] = Disk {}
  offices.check_in("h4")
  if offices.told("h4").status is :isolated { offices.rebuild("h4", from: "b1") }
  offices.live(from: 21, to: 30, [head, ["b1", "h4"]])
  offices.expect_last_moment_of(["b1", "h4"])
}

test "renames isolate nobody while the link works" {
  var offices = Offices()
  offices.live(from: -40, to: 20, [head, branch, ["h1", "b1"]])
  offices.rename("b1", to: "b8")
  offices.rename("b2", to: "b9")
  offices.live(from: 21, to: 70, [head, ["b8", "b9"], ["h1", "b8"]])
  expect offices.isolated().is_empty()
}

test "the old names may be removed afterward, or never" {
  var offices = split_until(20, head, branch)
  for (server, name) in [("b1", "b8"), ("b2", "b9")] {
    offices.disks[name] = offices.disk_of(server)
    offices.check_in(name)
  }

  offices.live(from: 21, to: 30, [head, ["b8", "b9"]])
  expect offices.isolated().is_empty()
  expect offices.isolated_at(day(30) + 1m) == ["b1", "b2", "b8", "b9"]
}

test "a server that was switched off is still just back under its new name" {
  var offices = split(["h1"], ["b1"])
  offices.live(from: 1, to: 29, [["h1"]])
  if each(true, false) { offices.check_in("b1") }
  offices.rename("b1", to: "b8")
  offices.live(from: 29, to: 30, [["h1"], ["b8"]])
  offices.expect_last_moment_of(["b8"])
}

test "a renamed server's backup with no success in it is from its first name's first listing" {
  var offices = split_until(20, head, branch)
  offices.rename("h2", to: "h9")
  offices.check_in("h9")
  offices.disks["h9"] = Disk {}
  offices.check_in("h9")
  expect offices.isolated() == ["h9"]
}

test "a server whose partner never confirms its successes isn't let off by a new name" {
  var offices = split(head, ["b1"])
  renamed_on = each(20, 31)
  var name = "b1"
  for number in 1..=31 {
    offices.live(from: number, to: number, [head])
    if number <= 30 {
      offices.disks.get_or_insert(name, Disk {}).met["h1"] = offices.now
    }

    offices.check_in(name)
    if number == renamed_on {
      offices.rename("b1", to: "b8")
      name = "b8"
      offices.check_in(name)
    }

    expect offices.isolated() == if number == 31 { [name] } else { [] }
  }
}

test "a restored server vouches for no more than its backup under a new name" {
  var offices = Offices()
  offices.live(from: -40, to: -20, [head, branch, ["h1", "b1"]])
  backups = copy offices.disks
  offices.live(from: -19, to: 0, [head, branch, ["h1", "b1"]])
  offices.live(from: 1, to: 5, [head, branch])
  for server in branch {
    offices.disks[server] = backups.get(server) else panic("it had a disk by then")
    offices.check_in(server)
  }

  offices.rename("b1", to: "b8")
  offices.check_in("b8")
  offices.live(from: 6, to: 10, [head, ["b8", "b2"]])
  offices.expect_last_moment_of(["b2", "b8"])
}

test "a restored server that's registered again has its backup's time, and no less" {
  var offices = Offices()
  offices.live(from: -40, to: -10, [head])
  backup = offices.disk_of("h3")
  offices.live(from: -9, to: 0, [head])
  offices.remove("h3")
  offices.disks["h3"] = backup
  offices.live(from: 1, to: 20, [["h1", "h2"], ["h3"]])
  offices.expect_last_moment_of(["h3"])
}
