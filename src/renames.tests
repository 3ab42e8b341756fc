// Servers are renamed, or given old names, while their offices are apart.
import random
import tasks
import server/scenarios { kill, start, wait }
import ./reports { Exchange }
import ./test_helpers/scenes { add_server, admin, report, with_server }
import ./test_helpers/sites { triangle }
import ./test_helpers/two_offices { day, head, split, Disk, Offices }

const branch: List<Text> = ["b1", "b2"]

fn split_until(number: Int, first: List<Text>, second: List<Text>) -> Offices {
  var offices = split(first, second)
  offices.live(from: 1, to: number, [first, second])
  offices
}

test "renaming a cut-off office's servers doesn't start its 30 days again" {
  var offices = split_until(20, head, branch)
  offices.rename("b1", to: "b8")
  offices.rename("b2", to: "b9")
  offices.live(from: each(20, 21), to: 30, [head, ["b8", "b9"]])
  offices.expect_last_moment_of(["b8", "b9"])
}

test "renaming a cut-off office's last running server doesn't start its 30 days again" {
  var offices = split_until(20, head, branch)
  offices.live(from: 21, to: 25, [head, ["b2"]])
  offices.rename("b2", to: "b9")
  offices.live(from: 25, to: 30, [head, ["b9"]])
  expect offices.isolated().is_empty()
  expect offices.isolated_at(day(30) + 1m) == ["b1", "b9"]
}

test "renaming the larger side's servers doesn't start a split's 30 days again" {
  var offices = split_until(20, ["h1", "h2"], ["b1"])
  offices.rename("h1", to: "h8")
  offices.rename("h2", to: "h9")
  offices.live(from: each(20, 21), to: 30, [["h8", "h9"], ["b1"]])
  offices.expect_last_moment_of(["b1"])
}

test "giving a new server a name from the other side doesn't start a split's 30 days again" {
  var offices = split_until(20, head + ["h4"], ["b1"])
  offices.remove("h4")
  offices.register("h4", office: "br")
  offices.disks["h4"] = Disk {}
  offices.check_in("h4")
  if offices.told("h4").status is :isolated { offices.rebuild("h4", from: "b1") }
  offices.live(from: 21, to: 30, [head, ["b1", "h4"]])
  offices.expect_last_moment_of(["b1", "h4"])
}

test "renames isolate nobody while the link works" {
  var offices = Offices()
  offices.live(from: -40, to: 20, [head, branch, ["h1", "b1"]])
  offices.rename("b1", to: "b8")
  offices.rename("b2", to: "b9")
  offices.live(from: 21, to: 70, [head, ["b8", "b9"], ["h1", "b8"]])
  expect offices.isolated().is_empty()
}

test "a rename is followed even while the old name is still registered" {
  var offices = split_until(20, head, branch)
  for (server, name) in [("b1", "b8"), ("b2", "b9")] {
    offices.disks[name] = offices.disk_of(server)
    offices.check_in(name)
  }

  offices.live(from: 21, to: 30, [head, ["b8", "b9"]])
  expect offices.isolated().is_empty()
  expect offices.isolated_at(day(30) + 1m) == ["b1", "b2", "b8", "b9"]
}

test "a new server isn't taken for one that met the same partner at the same time" {
  var offices = split_until(20, ["h1", "h2"], ["b1"])
  offices.now = day(21)
  for server in ["h2", "h3"] { offices.meet("h1", server, offices.now) }
  offices.all_check_in(["h2", "h3", "h1"])
  offices.disks["h3"] = Disk {}
  offices.check_in("h3")
  expect offices.deadline_of("h3") == day(51)
}

test "a server that was switched off is still just back under its new name" {
  var offices = split(["h1"], ["b1"])
  offices.live(from: 1, to: 29, [["h1"]])
  if each(true, false) { offices.check_in("b1") }
  offices.rename("b1", to: "b8")
  offices.live(from: 29, to: 30, [["h1"], ["b8"]])
  offices.expect_last_moment_of(["b8"])
}

test "a renamed server's backup with no success in it is from its first name's first listing" {
  var offices = split_until(20, head, branch)
  offices.rename("h2", to: "h9")
  offices.check_in("h9")
  offices.disks["h9"] = Disk {}
  offices.check_in("h9")
  expect offices.isolated() == ["h9"]
}

test "a server whose partner never confirms its successes isn't let off by a new name" {
  var offices = split(head, ["b1"])
  renamed_on = each(20, 31)
  var name = "b1"
  for number in 1..=31 {
    offices.live(from: number, to: number, [head])
    if number <= 30 {
      offices.disks.get_or_insert(name, Disk {}).met["h1"] = offices.now
    }

    offices.check_in(name)
    if number == renamed_on {
      offices.rename("b1", to: "b8")
      name = "b8"
      offices.check_in(name)
    }

    expect offices.isolated() == if number == 31 { [name] } else { [] }
  }
}

test "a restored server vouches for no more than its backup under a new name" {
  var offices = Offices()
  offices.live(from: -40, to: -20, [head, branch, ["h1", "b1"]])
  backups = copy offices.disks
  offices.live(from: -19, to: 0, [head, branch, ["h1", "b1"]])
  offices.live(from: 1, to: 5, [head, branch])
  for server in branch {
    offices.disks[server] = backups.get(server) else panic("it had a disk by then")
    offices.check_in(server)
  }

  offices.rename("b1", to: "b8")
  offices.check_in("b8")
  offices.live(from: 6, to: 10, [head, ["b8", "b2"]])
  offices.expect_last_moment_of(["b2", "b8"])
}

test "a restored server that's registered again has its backup's time, and no less" {
  var offices = Offices()
  offices.live(from: -40, to: -10, [head])
  backup = offices.disk_of("h3")
  offices.live(from: -9, to: 0, [head])
  offices.remove("h3")
  offices.disks["h3"] = backup
  offices.live(from: 1, to: 20, [["h1", "h2"], ["h3"]])
  offices.expect_last_moment_of(["h3"])
}

// The names that the machines on each side have now, and those that nobody has.
data Split {
  offices: Offices,
  sides: List<List<Text>>,
  unused: List<Text> = List.filled_by(3, it => "new-{it}"),
  name_count: Int = 0,
}

fn Split.take_name(edit self, side: Size, edit rng: random.Rng) -> Text {
  @name_count += 1
  @unused.push("name-{@name_count}")
  name = @unused.swap_remove(rng.below(@unused.size))
  @offices.register(name, office: ["hq", "br"][side])
  name
}

// Some machines are all removed, and then each is given any free name, even one of the others'.
fn Split.rename_some(edit self, edit rng: random.Rng) {
  var moving = List<(Size, Size, Disk)>()
  for side, names in copy @sides {
    for place, name in names {
      if rng.below(2) == 0 { continue }
      moving.push((side, place, @offices.disk_of(name)))
      @offices.remove(name)
      @unused.push(name)
    }
  }

  rng.shuffle(edit moving)
  for (side, place, disk) in moving {
    name = @take_name(side, edit rng)
    @sides[side][place] = name
    @offices.disks[name] = disk
    @offices.check_in(name)
  }
}

// A new, empty machine takes its copy from its own side, and one that it replaces is removed.
fn Split.replace_one(edit self, edit rng: random.Rng) {
  side = rng.below(2)
  (source, name) = (copy @sides[side][0], @take_name(side, edit rng))
  @offices.disks[name] = Disk {}
  @offices.check_in(name)
  if @offices.told(name).status is :isolated { @offices.rebuild(name, from: source) }
  @offices.now += 1m
  @offices.exchange([source, name])
  old_name = replace(edit @sides[side][rng.below(@sides[side].size)], name)
  @offices.remove(old_name)
  @unused.push(old_name)
}

// Each side exchanges along a random tree. The last exchanges may go unreported until a rename.
fn Split.exchange(edit self, edit rng: random.Rng, is_reported: Bool) {
  for names in copy @sides {
    for i in 1..names.size {
      @offices.now += 1s * rng.below(2)
      @offices.meet(names[i], names[rng.below(i)], @offices.now)
    }

    if is_reported { @offices.all_check_in(names) }
  }
}

// This goes by the machines, and knows nothing of how a rename is found.
fn live_through_renames(seed: u32) {
  var rng = random.new(seed)
  smaller: List<Text> = List.filled_by(1 + rng.below(3), it => "b{it}")
  larger: List<Text> = List.filled_by(smaller.size + 1 + rng.below(2), it => "h{it}")
  var story = Split { offices: split(larger, smaller), sides: [larger, smaller] }
  var today = 1
  while today < 30 {
    story.offices.now = day(today)
    story.exchange(edit rng, is_reported: true)
    story.offices.now += 5m
    match rng.below(4) {
      0 => story.replace_one(edit rng)
      1 => {}
      else => {
        if rng.below(2) == 0 { story.exchange(edit rng, is_reported: false) }
        story.offices.now += 1m
        story.rename_some(edit rng)
      }
    }

    expect story.offices.isolated().is_empty()
    today += 1 + rng.below(7)
  }

  story.offices.now = day(30) - 1m
  story.exchange(edit rng, is_reported: true)
  story.offices.now = day(30)
  story.offices.expect_last_moment_of(story.sides[1])
}

test "whatever is renamed or replaced, just the smaller side is isolated, and on time" (seed: u32) {
  live_through_renames(seed)
}

test "just the smaller side is isolated when servers whose last successes are alike swap names" {
  live_through_renames(each(19, 1000, 1000000000, 1775824558, 2116238982))
}

test "a server from an office that was cut off too long isn't a source under a new name"
    with scenarios {
  with_server(() => {
    var sites = triangle()
    sites.add("r2", "rome")
    sites.all_exchange(["o1", "p1", "p2", "r1", "r2"])
    for _ in 0..4 {
      wait(24h * 8)
      sites.all_exchange(["o1", "p1", "p2"])
      sites.all_exchange(["r1", "r2"])
    }

    expect admin().delete("/servers/r2").status() == 204
    last = Exchange { partner: "r1", succeeded_at: Clock.now() - 24h * 8 }
    expect report(add_server("r3", "rome"), [last]) == ["p1 by paris-rome (receive)"]
  })
}

test "renamed servers share their old names' absence, even if they check in at the same time"
    with scenarios {
  with_server(() => {
    var sites = triangle()
    sites.add("r2", "rome")
    sites.all_exchange(["o1", "p1", "p2", "r1", "r2"])
    for side in [["o1", "p1", "p2"][..], ["r1", "r2"][..]] { sites.stay_in_touch(side, 24h * 10) }

    renamed = ["r8", "r9"]
    for i, server in ["r1", "r2"] {
      expect admin().delete("/servers/{server}").status() == 204
      sites.add(renamed[i], "rome")
      sites.machine(renamed[i]).exchanges = sites.machine(server).exchanges
    }

    _ = simulate(only: [], () => tasks.map_index(2, i => sites.partners_of(renamed[i])))
    kill()
    start([])
    sites.all_exchange(renamed)
    sites.stay_in_touch(["o1", "p1", "p2"], 24h * 10 - 1m)
    expect renamed.all(server => sites.status_of(server) == "healthy")
    wait(2m)
    expect renamed.all(server => sites.status_of(server) == "isolated")
  })
}
