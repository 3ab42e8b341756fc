// File servers that check in with the real service. Each keeps its exchanges and repeats them, as
// README.md asks. One that didn't would seem to have been restored.
import json
import server/scenarios { Reply, TestClient, wait }
import ../instructions { PartnerView }
import ../names { Name }
import ../reports { Exchange }
import ./scenes { add_folder, add_offices, add_server, partners, put_link }

pub data Machine {
  client: TestClient,
  office: Text,
  folders: List<Text> = ["docs"],
  exchanges: Map<Text, Exchange> = Map(),
  partners: List<PartnerView> = [],  // For its first folder, as of the last `all_check_in`.
}

// `failing` has each server and partner whose attempts fail in `live`.
pub data Sites { machines: Map<Text, Machine> = Map(), failing: List<(Text, Text)> = [] }

// Servers whose names begin with "h" are in hq, and the rest are in br. The link "hq-br" is always
// open. Nobody has checked in yet.
pub fn hq_and_branch(servers: [Str], target_minutes: Int? = none) -> Sites {
  add_offices(["hq", "br"])
  put_link("hq", "br", 10)
  add_folder("docs", target_minutes)
  var sites = Sites {}
  for name in servers {
    sites.add(name, office: if name.starts_with("h") { "hq" } else { "br" })
  }

  sites
}

// Oslo, Paris and Rome are in a triangle, whose dearest side is from Oslo to Rome. They have the
// servers o1, p1, p2 and r1. Nobody has checked in yet.
pub fn triangle() -> Sites {
  add_offices(["oslo", "paris", "rome"])
  put_link("oslo", "paris", 10)
  put_link("paris", "rome", 20)
  put_link("oslo", "rome", 100)
  add_folder("docs")
  var sites = Sites {}
  for (name, office) in [("o1", "oslo"), ("p1", "paris"), ("p2", "paris"), ("r1", "rome")] {
    sites.add(name, office)
  }

  sites
}

// Everyone exchanges, and then all but p1 go on doing so for this long.
pub fn triangle_without_p1_for(time: Duration) -> Sites {
  var sites = triangle()
  sites.all_exchange(["o1", "p1", "p2", "r1"])
  sites.stay_in_touch(["o1", "p2", "r1"], time)
  sites
}

// Registers a server that has no exchanges.
pub fn Sites.add(edit self, name: Str, office: Str) {
  @machines[name] = Machine { client: add_server(name, office), office }
}

pub fn Sites.machine(self, name: Str) -> edit Machine {
  @machines.get(name) else panic("there's no such server")
}

// For sending something other than its usual report.
pub fn Sites.client(self, name: Str) -> TestClient { @machine(name).client }

pub fn Sites.check_in(self, name: Str) -> Reply {
  Machine { client, folders, exchanges, .. } = @machine(name)
  scenes.check_in(client, folders.map(it => it[..]), exchanges.values())
}

// Checks in, and returns the partners for its first folder.
pub fn Sites.partners_of(self, name: Str) -> List<Text> { partners(@check_in(name)) }

// Checks in, and returns the status for its first folder.
pub fn Sites.status_of(self, name: Str) -> Text { @check_in(name).text_at("folders.0.status") }

pub fn Sites.check_in_each(self, names: [Str]) {
  for name in names { _ = @partners_of(name) }
}

pub fn Sites.all_check_in(edit self) {
  for name in @machines.keys() {
    listed = @check_in(name).json_at("folders.0.partners")
    @machine(name).partners = json.decode<List<PartnerView>>(listed)
  }
}

// All check in twice, so that the first are told of the last.
pub fn Sites.introduce(edit self) {
  for _ in 0..2 { @all_check_in() }
}

// All check in every 5 minutes, and nobody tries an exchange.
pub fn Sites.idle(edit self, minutes: Int) {
  for _ in 0..minutes / 5 {
    wait(5m)
    @all_check_in()
  }
}

// Each of these servers reports that it has just exchanged with all the others, and nothing else.
pub fn Sites.all_exchange(edit self, names: [Str]) {
  now = Clock.now()
  for name in names {
    @machine(name).exchanges = Map.of(
      names.filter(other => other != name),
      other => (copy other, Exchange { partner: Name(other), succeeded_at: now }),
    )
    _ = @check_in(name)
  }
}

// These servers exchange halfway through that time, and at its end.
pub fn Sites.stay_in_touch(edit self, names: [Str], time: Duration) {
  for _ in 0..2 {
    wait(time / 2)
    @all_exchange(names)
  }
}

// Two servers of `hq_and_branch` both report an attempt with each other, dated now.
pub fn Sites.attempt(edit self, a: Name, b: Name, has_worked: Bool) {
  links: List<Name> = if @machine(a).office == @machine(b).office { [] } else { ["hq-br"] }
  for (server, partner) in [(a, b), (b, a)] {
    edit exchange = @machine(server).exchanges.get_or_insert(partner, Exchange { partner, links })
    if has_worked { exchange.succeeded_at = Clock.now() } else { exchange.failed_at = Clock.now() }
    _ = @check_in(server)
  }
}

// The attempts are made at that time, and then reported. Returns whether one crossed a link.
fn Sites.live_a_quarter(edit self, at: Moment) -> Bool {
  var has_crossed = false
  for name, edit machine in @machines {
    for PartnerView { server, links, .. } in machine.partners {
      edit exchange = machine.exchanges.get_or_insert(server, Exchange { partner: Name(server) })
      exchange.links = links.map(link => Name(link))
      if @failing.has((name, server)) {
        exchange.failed_at = at
      } else {
        exchange.succeeded_at = at
        has_crossed = has_crossed or not links.is_empty()
      }
    }
  }

  @idle(minutes: 15)
  has_crossed
}

// All check in every 5 minutes, and try their partners 2 minutes into each quarter of an hour.
// Returns whether changes crossed a link.
pub fn Sites.live(edit self, minutes: Int) -> Bool {
  var has_crossed = false
  for _ in 0..minutes / 15 {
    if @live_a_quarter(Moment.from_seconds(Clock.now().seconds() / 900 * 900) + 2m) {
      has_crossed = true
    }
  }

  has_crossed
}
