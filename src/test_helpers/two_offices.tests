// A head office and a branch share a folder with a memory of 30 days, over one link. As in
// sites.tests, servers whose names begin with "h" are in hq, and the rest are in br. Tests say who
// exchanges and when, whatever the servers are told, and no HTTP is involved.
import server/saved_state
import ../access
import ../folders
import ../hours
import ../instructions { Assignment }
import ../names { Name }
import ../plan
import ../recording
import ../reports { Exchange, Exchanges, FolderReport, Rebuild }
import ../state { Days, Folder, Link, Office, Server, State }
import ../topology

pub const memory = 24h * 30
pub const head: List<Text> = ["h1", "h2", "h3"]

pub fn day(number: Int) -> Moment { Moment.epoch() + 24h * (1_000 + number) }

// What a server has on its disk, and so in a backup. `met` has its last success with each partner.
pub data Disk { met: Map<Text, Moment> = Map(), rebuilt: Rebuild? = none }

pub data Offices { state: State, disks: Map<Text, Disk> = Map(), now: Moment = day(0) }

pub fn Offices.new() -> Offices {
  var state = State {}
  for name in ["hq", "br"] { state.offices.put(name, Office { description: "" }) }
  link = Link { offices: ("hq", "br"), cost: 1, hours: hours.all_week, is_up: true }
  state.links.put("hq-br", link)
  state.folders.put("docs", Folder { deletions_remembered_days: 30 })
  Offices { state }
}

// Each office's first server exchanges daily with its others, and with the other office's first,
// from day -40. After day 0 the link is down.
pub fn split(first: List<Text>, second: List<Text>) -> Offices {
  var offices = Offices()
  offices.live(from: -40, to: 0, [first, second, [first[0], second[0]]])
  offices.set_link(is_up: false)
  offices
}

pub fn Offices.set_link(edit self, is_up: Bool) {
  expect @state.links.update("hq-br", link => { link.is_up = is_up })
}

pub fn Offices.as_admin(edit self, make_edit: fn(edit State, Moment)) {
  (before, now) = (copy @state, @now)
  make_edit(edit @state, now)
  @check_rules(before, saved_state.fake_tx("ann", now, role: access.admin_role))
}

fn Offices.check_rules(self, before: State, take tx: saved_state.Tx) {
  saved_state.run_rules(before, @state, edit tx)
  expect tx.broken_rule is none
}

pub fn Offices.set_memory(edit self, days: Days) {
  @as_admin((state, now) => _ = folders.save(edit state, "docs", days, now))
}

pub fn Offices.disk_of(self, server: Str) -> Disk { @disks.get(server) else Disk {} }

// The two succeed at that time, and have yet to report it.
pub fn Offices.meet(edit self, a: Str, b: Str, at: Moment) {
  @disks.get_or_insert(a, Disk {}).met[b] = at
  @disks.get_or_insert(b, Disk {}).met[a] = at
}

pub fn Offices.register(edit self, server: Str, office: Str) {
  @state.servers.put(server, Server { office })
}

// A server is registered just before its first check-in.
pub fn Offices.check_in(edit self, server: Str) {
  if not @state.servers.has(server) {
    @register(server, office: if server.starts_with("h") { "hq" } else { "br" })
  }

  (before, Disk { met, rebuilt }) = (copy @state, @disk_of(server))
  exchanges = met.map((partner, at) => Exchange { partner: Name(partner), succeeded_at: at })
  report = FolderReport { name: "docs", exchanges: Exchanges(exchanges), rebuilt }
  recording.record(edit @state, server, [report], @now)
  @check_rules(before, saved_state.fake_tx(access.id_of(server), @now))
}

pub fn Offices.remove(edit self, server: Str) {
  @as_admin((state, now) => {
    recording.release_others(edit state, server, kept: [], now)
    state.servers.remove(server)
  })
}

// It will report the same exchanges under its new name.
pub fn Offices.rename(edit self, server: Str, to: Str) {
  @remove(server)
  @disks[to] = @disks.swap_remove(server) else Disk {}
}

pub fn Offices.all_check_in(edit self, servers: [Text]) {
  for server in servers { @check_in(server) }
}

// The first of these servers exchanges with each of the others, and they all check in.
pub fn Offices.exchange(edit self, servers: [Text]) {
  for other in servers[1..] { @meet(servers[0], other, @now) }
  @all_check_in(servers)
}

// On each of these days, each group exchanges inside itself.
pub fn Offices.live(edit self, from: Int, to: Int, groups: [List<Text>]) {
  for number in from..=to {
    @now = day(number)
    for group in groups { @exchange(group) }
  }
}

// The server is rebuilt a minute from now, and both check in.
pub fn Offices.rebuild(edit self, server: Str, from: Str) {
  @now += 1m
  @meet(server, from, @now)
  @disks.get_or_insert(server, Disk {}).rebuilt = Rebuild { from: Name(from), at: @now }
  for name in [server, from] { @check_in(name) }
}

pub fn Offices.told(self, server: Str) -> Assignment {
  instructions.for_server(@state, server, ["docs"], @now).folders[0]
}

// The holders that a plan would call isolated at that time.
pub fn Offices.isolated_at(self, now: Moment) -> List<Text> {
  @plan_at(now).holders.filter(holder => holder.is_isolated).map(holder => holder.server)
}

pub fn Offices.isolated(self) -> List<Text> { @isolated_at(@now) }

fn Offices.plan_at(self, now: Moment) -> plan.Plan {
  folder = @state.folders.get("docs") else panic("the folder is never removed")
  topology.Topology.new(@state, now).plan_for(@state, "docs", folder, now).plan
}

// What an administrator is shown as `isolated_after`.
pub fn Offices.deadline_of(self, server: Str) -> Moment? {
  holders = @plan_at(@now).holders
  holders.first_where(holder => holder.server == server and not holder.is_isolated)?.deadline
}

// These servers are sources now and their lists run out, and a minute later just they are added to
// the isolated.
pub fn Offices.expect_last_moment_of(edit self, servers: [Text]) {
  before = @isolated()
  for server in servers {
    expect not before.has(server) and @told(server).valid_until == @now
  }

  @now += 1m
  expect @isolated() == (before + servers).sorted()
}
