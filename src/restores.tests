// Copies that are restored or new while their office is cut off, and exchange with each other.
import ./two_offices { day, paris, rome, Disk, Offices }
import ./reports

const link: List<Text> = ["p1", "r1"]

// The offices, and each of their servers' disks at the end of each day from day 0.
data Story { offices: Offices, backups: List<Map<Text, Disk>> = [] }

// Each group exchanges daily, up to that day.
fn Story.live(edit self, until: Int, groups: [List<Text>]) {
  for number in @backups.size..=until {
    @offices.live(from: number, to: number, groups)
    @backups.push(@offices.disks)
  }
}

fn together_until(number: Int, in_rome: List<Text> = rome) -> Story {
  var story = Story { offices: Offices() }
  story.live(until: number, [paris, link, in_rome])
  story
}

fn cut_off_on(number: Int, in_rome: List<Text> = rome) -> Story {
  var story = together_until(number, in_rome)
  story.offices.set_link(is_up: false)
  story
}

// At the start of the next day, the server reports only what was on its disk on that day.
fn Story.restore(edit self, server: Str, to: Int) {
  @offices.now = day(@backups.size)
  @offices.disks[server] = @backups[to].get(server) else panic("it had a disk by then")
  @offices.check_in(server)
}

// Paris and these servers exchange daily, each among themselves, and they last just until that day.
fn Story.expect_isolated_after(edit self, number: Int, servers: List<Text>) {
  @live(until: number, [paris, servers])
  @offices.expect_last_moment_of(servers)
}

test "an office whose copies were all restored is absent from the newest backup" {
  var story = cut_off_on(28)
  newest = each(0, 5)
  story.restore("r1", to: 0)
  story.restore("r2", to: newest)
  story.expect_isolated_after(30 + newest, rome)
}

test "a copy that wasn't restored keeps its office current up to the split" {
  var story = cut_off_on(28)
  story.restore(each("r1", "r2"), to: 0)
  story.expect_isolated_after(58, rome)
}

test "restored copies that exchange with the larger side again aren't isolated" {
  var story = together_until(28)
  for server in each(rome, paris + rome) { story.restore(server, to: 0) }
  story.live(until: 70, each([rome, link, paris], [paris, link, rome]))
  expect story.offices.isolated().is_empty()
}

test "the larger side isn't isolated for its restores" {
  var story = cut_off_on(28)
  for server in paris { story.restore(server, to: 0) }
  story.expect_isolated_after(58, rome)
}

test "a bad restore of the server that joined the others isolates only that one" {
  var story = together_until(35)
  story.restore("p1", to: 0)
  expect story.offices.isolated() == ["p1"]
  story.offices.all_check_in(paris + rome)
  expect story.offices.isolated_at(day(65)) == ["p1"]
}

const three: List<Text> = ["r1", "r2", "r3"]

test "a copy that wasn't restored doesn't vouch for those that it hasn't met since" {
  var story = cut_off_on(28, three)
  story.live(until: 29, [paris + ["p4"], three])
  for server in rome { story.restore(server, to: 1) }
  story.live(until: 31, [paris + ["p4"], rome])
  story.offices.expect_last_moment_of(rome)
  expect story.offices.deadline_of("r3") == day(58)
}

test "a copy that was off doesn't take on the exchanges that its partner has lost" {
  var story = together_until(3)
  story.live(until: 28, [paris, link])
  story.restore("r1", to: 0)
  story.expect_isolated_after(33, rome)
}

test "restores that come one after the other count too, if they're all since the split" {
  var story = cut_off_on(28)
  story.restore("r1", to: 10)
  story.live(until: 32, [paris, rome])
  story.restore("r2", to: 5)
  story.expect_isolated_after(40, rome)
}

test "a backup that was made after a restore is no newer than what was restored" {
  var story = cut_off_on(28)
  for server in rome { story.restore(server, to: 5) }
  story.live(until: 32, [paris, rome])
  for server in rome { story.restore(server, to: 31) }
  story.expect_isolated_after(35, rome)
}

test "a better backup makes up for an earlier restore" {
  var story = cut_off_on(28)
  for server in rome { story.restore(server, to: 5) }
  story.live(until: 32, [paris, rome])
  story.restore("r1", to: 20)
  story.expect_isolated_after(50, rome)
}

test "a new server shares the absence of the restored copy that it began with" {
  var story = cut_off_on(20, ["r1"])
  if each(true, false) { story.offices.check_in("r2") }
  story.live(until: 28, [paris, ["r1"]])
  story.restore("r1", to: 0)
  story.offices.check_in("r2")
  story.expect_isolated_after(30, rome)
}

test "a new server keeps what it took from its partner before that was restored" {
  var story = cut_off_on(20, ["r1"])
  story.offices.now += 1h
  story.offices.check_in("r2")
  story.live(until: 27, [paris, ["r1"]])
  story.offices.meet("r1", "r2", day(27))
  story.offices.all_check_in(each(rome, ["r1"]))
  story.live(until: 28, [paris])
  story.restore("r1", to: 0)
  story.offices.check_in("r2")
  story.expect_isolated_after(50, rome)
}

type Fate = switched_off | removed | rebuilt_in_rome | rebuilt_in_paris

test "a new server shares its office's absence, whatever becomes of its partner" {
  var story = cut_off_on(0, ["r1"])
  story.live(until: 20, [paris, ["r1"]])
  story.offices.check_in("r2")
  story.offices.exchange(rome)
  story.live(until: 21, [paris, rome])
  story.live(until: 22, [paris])
  story.offices.disks["r1"] = Disk { met: Map.of_pairs([("p1", day(-15))]) }
  story.offices.check_in("r1")
  expect story.offices.isolated() == ["r1"]

  var left: List<Text> = ["r2"]
  match each(Fate.all) {
    :switched_off => {}
    :removed => story.offices.as_admin((state, _) => reports.release_others(edit state, "r1", []))
    :rebuilt_in_paris => story.offices.rebuild("r1", from: "p1")
    :rebuilt_in_rome => {
      story.offices.rebuild("r1", from: "r2")
      left = rome
    }
  }

  story.expect_isolated_after(30, left)
}
