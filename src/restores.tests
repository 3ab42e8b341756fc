// Copies that are restored or new while their office is cut off, and exchange with each other.
import random
import tasks
import server/scenarios { kill, start, wait }
import ./reports { Exchange }
import ./test_helpers/scenes { report, with_server }
import ./test_helpers/sites { triangle }
import ./test_helpers/two_offices { day, head, Disk, Offices }

const branch: List<Text> = ["r1", "r2"]
const link: List<Text> = ["h1", "r1"]

// The offices, and each of their servers' disks at the end of each day from day 0.
data Story { offices: Offices, backups: List<Map<Text, Disk>> = [] }

// Each group exchanges daily, up to that day.
fn Story.live(edit self, until: Int, groups: [List<Text>]) {
  for number in @backups.size..=until {
    @offices.live(from: number, to: number, groups)
    @backups.push(@offices.disks)
  }
}

fn together_until(number: Int, in_branch: List<Text> = branch) -> Story {
  var story = Story { offices: Offices() }
  story.live(until: number, [head, link, in_branch])
  story
}

fn cut_off_on(number: Int, in_branch: List<Text> = branch) -> Story {
  var story = together_until(number, in_branch)
  story.offices.set_link(is_up: false)
  story
}

// At the start of the next day, the server reports only what was on its disk on that day.
fn Story.restore(edit self, server: Str, to: Int) {
  @offices.now = day(@backups.size)
  @offices.disks[server] = @backups[to].get(server) else panic("it had a disk by then")
  @offices.check_in(server)
}

// The head office and these servers exchange daily, each among themselves. These servers are
// sources just until that day.
fn Story.expect_isolated_after(edit self, number: Int, servers: List<Text>) {
  @live(until: number, [head, servers])
  @offices.expect_last_moment_of(servers)
}

test "an office whose copies were all restored is absent from the newest backup" {
  var story = cut_off_on(28)
  newest = each(0, 5)
  story.restore("r1", to: 0)
  story.restore("r2", to: newest)
  story.expect_isolated_after(30 + newest, branch)
}

test "a copy that wasn't restored keeps its office current up to the split" {
  var story = cut_off_on(28)
  story.restore(each("r1", "r2"), to: 0)
  story.expect_isolated_after(58, branch)
}

test "restored copies that exchange with the larger side again aren't isolated" {
  var story = together_until(28)
  for server in each(branch, head + branch) { story.restore(server, to: 0) }
  story.live(until: 70, each([branch, link, head], [head, link, branch]))
  expect story.offices.isolated().is_empty()
}

test "the larger side isn't isolated for its restores" {
  var story = cut_off_on(28)
  for server in head { story.restore(server, to: 0) }
  story.expect_isolated_after(58, branch)
}

test "a bad restore of the server that joined the others isolates only that one" {
  var story = together_until(35)
  story.restore("h1", to: 0)
  expect story.offices.isolated() == ["h1"]
  story.offices.all_check_in(head + branch)
  expect story.offices.isolated_at(day(65)) == ["h1"]
}

const three: List<Text> = ["r1", "r2", "r3"]

test "a copy that wasn't restored doesn't vouch for those that it hasn't met since" {
  var story = cut_off_on(28, three)
  story.live(until: 29, [head + ["h4"], three])
  for server in branch { story.restore(server, to: 1) }
  story.live(until: 31, [head + ["h4"], branch])
  story.offices.expect_last_moment_of(branch)
  expect story.offices.deadline_of("r3") == day(58)
}

test "a copy that was off doesn't take on the exchanges that its partner has lost" {
  var story = together_until(3)
  story.live(until: 28, [head, link])
  story.restore("r1", to: 0)
  story.expect_isolated_after(33, branch)
}

test "an office whose copies were restored in turn since a split is absent from the newest backup" {
  var story = cut_off_on(28)
  story.restore("r1", to: 10)
  story.live(until: 32, [head, branch])
  story.restore("r2", to: 5)
  story.expect_isolated_after(40, branch)
}

test "a backup that was made after a restore is no newer than what was restored" {
  var story = cut_off_on(28)
  for server in branch { story.restore(server, to: 5) }
  story.live(until: 32, [head, branch])
  for server in branch { story.restore(server, to: 31) }
  story.expect_isolated_after(35, branch)
}

test "a better backup makes up for an earlier restore" {
  var story = cut_off_on(28)
  for server in branch { story.restore(server, to: 5) }
  story.live(until: 32, [head, branch])
  story.restore("r1", to: 20)
  story.expect_isolated_after(50, branch)
}

test "a new server shares the absence of the restored copy that it began with" {
  var story = cut_off_on(20, ["r1"])
  if each(true, false) { story.offices.check_in("r2") }
  story.live(until: 28, [head, ["r1"]])
  story.restore("r1", to: 0)
  story.offices.check_in("r2")
  story.expect_isolated_after(30, branch)
}

test "a new server keeps what it took from its partner before that was restored" {
  var story = cut_off_on(20, ["r1"])
  story.offices.now += 1h
  story.offices.check_in("r2")
  story.live(until: 27, [head, ["r1"]])
  story.offices.meet("r1", "r2", day(27))
  story.offices.all_check_in(each(branch, ["r1"], ["r2"]))
  story.live(until: 28, [head])
  story.restore("r1", to: 0)
  story.offices.check_in("r2")
  story.expect_isolated_after(50, branch)
}

test "new servers that have only met each other vouch for nobody" {
  var story = cut_off_on(20, ["r1"])
  story.live(until: 21, [head + ["h4"], ["r2"], ["r3"]])
  story.live(until: 28, [head + ["h4"], ["r2", "r3"]])
  story.restore("r1", to: 0)
  story.live(until: 30, [head + ["h4"], three])
  story.offices.expect_last_moment_of(three)
}

test "a new server shares the absence of a partner that dies before it reports their exchange" {
  var story = cut_off_on(0, ["r1"])
  story.live(until: 19, [head + ["h4"], ["r1"]])
  story.live(until: 20, [head + ["h4"], ["r1"], ["r2"]])
  story.offices.meet("r1", "r2", day(20))
  left = each<List<Text>>(["r2"], ["r2", "r3"])
  story.live(until: 30, [head + ["h4"], left])
  expect story.offices.deadline_of("r1") == day(30)
  expect left.all(server => story.offices.deadline_of(server) == day(30))
}

test "a new server doesn't share the absence of an isolated server that it only sends to" {
  var story = cut_off_on(0, ["r1"])
  story.live(until: 31, [head, ["r1"]])
  story.live(until: 33, [head, ["r2"]])
  story.offices.exchange(branch)
  expect story.offices.isolated() == ["r1"]
}

type Fate = switched_off | removed | rebuilt_in_branch | rebuilt_in_head

test "a new server shares its office's absence, whatever becomes of its partner" {
  var story = cut_off_on(0, ["r1"])
  story.live(until: 20, [head, ["r1"]])
  story.offices.check_in("r2")
  story.offices.exchange(branch)
  story.live(until: 21, [head, branch])
  story.live(until: 22, [head])
  story.offices.disks["r1"] = Disk { met: Map.of_pairs([("h1", day(-15))]) }
  story.offices.check_in("r1")
  expect story.offices.isolated() == ["r1"]

  var left: List<Text> = ["r2"]
  match each(Fate.all) {
    :switched_off => {}
    :removed => story.offices.remove("r1")
    :rebuilt_in_head => story.offices.rebuild("r1", from: "h1")
    :rebuilt_in_branch => {
      story.offices.rebuild("r1", from: "r2")
      left = branch
    }
  }

  story.expect_isolated_after(30, left)
}

// The day up to which a copy has the head office's changes, or none if it's empty. `really` is what
// happened. `at_best` is all that reports can show, since a backup's date doesn't say what's in it.
data Holding { really: Int? = none, at_best: Int? = none }

fn newest_of(holdings: [Holding]) -> Holding {
  Holding {
    really: holdings.filter_map(it => it.really).max(),
    at_best: holdings.filter_map(it => it.at_best).max(),
  }
}

data Backup { server: Text, disk: Disk, holding: Holding }

// The branch is cut off on day `split`. `holdings` has each of its servers.
data Outage {
  offices: Offices,
  split: Int,
  originals: List<Text>,
  holdings: Map<Text, Holding> = Map(),
  backups: List<Backup> = [],
  restored: Set<Text> = Set(),
  rebuilt: Set<Text> = Set(),
  all_came_back_on: Int? = none,  // Nobody had checked in for more than half the memory.
}

const larger_head: List<Text> = ["h1", "h2", "h3", "h4", "h5"]

fn Outage.new(edit rng: random.Rng) -> Outage {
  originals = copy three[..1 + rng.below(3)]
  var outage = Outage { offices: Offices(), split: 10 + rng.below(19), originals: copy originals }
  for number in 0..=outage.split {
    if 0 < number < outage.split and rng.below(4) > 0 { continue }
    if number - outage.today() > 15 { outage.all_came_back_on = number }
    outage.offices.live(from: number, to: number, [larger_head, link, originals])
    outage.share(originals, Holding { really: number, at_best: number })
  }

  outage
}

fn Outage.today(self) -> Int { (@offices.now - day(0)).seconds() / (24 * 3_600) }

fn Outage.was_all_restored(self) -> Bool { @originals.all(server => @restored.has(server)) }

// The head office's servers don't count while they're just back from a long silence, but a new one
// in the branch does.
fn Outage.is_branch_larger(self) -> Bool {
  @all_came_back_on is some(number) and @today() <= number + 30 and @holdings.size > @originals.size
}

fn Outage.share(edit self, servers: [Text], holding: Holding) {
  for server in servers {
    // A new server shares the absence of a side that was all restored before it took its copy.
    is_new = @holdings.get(server) is some(was) and was.really is none
    if is_new and @was_all_restored() { @restored.add(server) }
    @holdings[server] = holding
    @backups.push(Backup { server, disk: @offices.disk_of(server), holding })
  }
}

fn Outage.holding_of(self, server: Str) -> Holding {
  @holdings.get(server) else panic("it's in the branch")
}

fn Outage.sources(self) -> List<Text> {
  isolated = @offices.isolated()
  @holdings.keys().filter(server => not isolated.has(server))
}

fn Outage.restore(edit self, backup: Backup) {
  Backup { server, disk, holding } = backup
  made_at = disk.met.values().max() else panic("backups are made after exchanges")
  @offices.disks[server] = disk
  @holdings[server] = holding
  if made_at > day(@split) and holding.at_best is not none {
    // After a rebuild, nothing may be left to show what the old copy lacked. That's one of
    // README.md's limits.
    at_best = if @rebuilt.has(server) { @today() } else { @split }
    @holdings[server] = newest_of([holding, Holding { at_best }])
  }

  @restored.add(server)
  @offices.check_in(server)
}

fn Outage.upset(edit self, edit rng: random.Rng) {
  sources = @sources()
  source = rng.choice(sources) else return
  match rng.below(6) {
    0..=3 => {
      backups = @backups.filter(it => it.server == source and not it.disk.met.is_empty())
      @restore(rng.choice(backups) else return)
    }
    4 => if @holdings.size < 4 {
      name = "r{@holdings.size + 1}"
      @holdings[name] = Holding {}
      @offices.check_in(name)
    }
    else => {
      server = rng.choice(@offices.isolated()) else return
      if @offices.deadline_of(source) == @offices.now { return }  // Its list has run out.
      @offices.rebuild(server, from: source)
      @rebuilt.add(server)
      @holdings[server] = Holding {}

      // A new server is taken to be current, so a rebuild from it is too, even if it's empty.
      holding = @holding_of(source)
      @share([server, source], Holding { ..holding, at_best: holding.at_best else @today() })
    }
  }
}

fn Outage.exchange(edit self, servers: [Text]) {
  if servers.size < 2 { return }
  @offices.exchange(servers)
  @share(servers, newest_of(servers.map(server => @holding_of(server))))
}

// A source's deadline isn't early, unless it and all the old copies were restored. Nor is it late,
// unless the branch has had outages of its own, which may add up, or is the larger side.
fn Outage.check(self, has_own_outages: Bool) {
  expect @offices.isolated().all(server => @holdings.has(server))
  for server in @sources() {
    deadline = @offices.deadline_of(server) else panic("it's a source")
    Holding { really, at_best } = @holding_of(server)
    if at_best is some(number) and not has_own_outages and not @is_branch_larger() {
      expect deadline <= day(number + 30)
    }

    if really is some(number) and not (@was_all_restored() and @restored.has(server)) {
      expect deadline >= day(number + 30)
    }
  }
}

fn live_through_outage(seed: u32, has_own_outages: Bool) {
  var rng = random.new(seed), outage = Outage(edit rng)
  var today = outage.split + 1
  while today <= outage.split + 30 {
    outage.offices.live(from: today, to: today, [larger_head])
    outage.offices.all_check_in(outage.holdings.keys())
    for _ in 0..rng.below(4) {
      outage.upset(edit rng)
      outage.check(has_own_outages)
    }

    outage.offices.now += 1m
    var servers = outage.sources()
    rng.shuffle(edit servers)
    if has_own_outages { servers.truncate(rng.below(4)) }
    outage.exchange(servers)
    outage.check(has_own_outages)
    today += 1 + rng.below(5)
  }
}

test "exchanges in a cut-off office make a copy just as current as the best that took part" (
  seed: u32,
) {
  live_through_outage(seed, has_own_outages: false)
}

test "a new server that's restored twice doesn't hide the split once its partner is rebuilt" {
  live_through_outage(133656, has_own_outages: false)
}

test "a new server can outweigh a side whose servers are all just back from a long silence" {
  live_through_outage(5, has_own_outages: false)
}

test "a restore that's taken back makes no partner more current" {
  live_through_outage(288, has_own_outages: false)
}

test "empty copies don't vouch for a restored one because they met it before" {
  live_through_outage(4097, has_own_outages: false)
}

test "whoever exchanges in a cut-off office, no copy loses anything by another's restore" (
  seed: u32,
) {
  live_through_outage(seed, has_own_outages: true)
}

test "while all stay joined, no restore shortens another's time, or its own once it exchanges" (
  seed: u32,
) {
  var rng = random.new(seed), story = together_until(0), servers = head + branch
  for today in 1..45 {
    restored = servers.filter(_ => rng.below(6) == 0)
    for server in restored { story.restore(server, to: max(0, today - 1 - rng.below(29))) }
    for server in servers.filter(it => not restored.has(it)) {
      expect story.offices.deadline_of(server) is some(at) and at >= day(today + 29)
    }

    rng.shuffle(edit servers)
    pairs: List<List<Text>> = List.filled_by(4, i => [servers[i + 1], servers[rng.below(i + 1)]])
    story.live(until: today, pairs)
    expect servers.all(server => story.offices.deadline_of(server) == day(today + 30))
  }
}

test "a restored server is isolated once its backup is too old, if it hasn't exchanged by then"
    with scenarios {
  with_server(() => {
    var sites = triangle()
    sites.all_exchange(["o1", "p1", "r1"])
    backup = Exchange { partner: "p1", succeeded_at: Clock.now() - 24h * 29 }
    expect report(sites.client("r1"), [backup]) == ["p1 by paris-rome"]

    sites.stay_in_touch(["o1", "p1"], 24h * 2)
    expect report(sites.client("r1"), [backup]) == ["p1 by paris-rome (receive)"]
  })
}

test "restored servers don't vouch for each other, even if the service is restarted in between"
    with scenarios {
  with_server(() => {
    var sites = triangle()
    sites.add("r2", "rome")
    sites.all_exchange(["o1", "p1", "p2", "r1", "r2"])
    backup = Exchange { partner: "p1", succeeded_at: Clock.now() }
    sites.stay_in_touch(["o1", "p1", "p2", "r1", "r2"], 24h * 28)

    sites.stay_in_touch(["o1", "p1", "p2"], 24h)
    _ = tasks.map_index(2, i => report(sites.client(["r1", "r2"][i]), [backup]))
    for _ in 0..2 {
      kill()
      start([])
      sites.all_exchange(["r1", "r2"])
    }

    sites.stay_in_touch(["o1", "p1", "p2"], 24h - 1m)
    expect sites.status_of("r1") == "healthy" and sites.status_of("r2") == "healthy"
    wait(2m)
    expect sites.partners_of("r1") == ["p1 by paris-rome (receive)"]
      and sites.partners_of("r2") == sites.partners_of("r1")
  })
}
