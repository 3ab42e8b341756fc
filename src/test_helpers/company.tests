// A generated company, for the tests in which things break. Its servers follow README.md, and it
// knows which links and servers really work, whatever the service thinks of them.
import random
import server/saved_state
import ../access
import ../hours { Hours }
import ../instructions { Assignment, PartnerView }
import ../names { Name }
import ../recording
import ../reports { Exchange, Exchanges, FolderReport, Rebuild }
import ../state { Folder, Link, Office, Server, State }
import ./labels { merge }
import ./opening_hours { daily }

const office_count = 4
pub const quarters_per_day = 24 * 4
pub const first_monday = Moment.epoch() + 24h * 4

// It's open in the same hours every day.
pub data Wire {
  ends: (Size, Size),
  cost: state.Cost,
  hours: Hours,
  is_dead: Bool = false,
  was_on_failed_route: Bool = false,
}

// A broken machine checks in, but every exchange with it fails. One that's walled in can only
// exchange inside its office, or with those that it `is_open_to`.
pub data Machine {
  office: Size,
  is_broken: Bool = false,
  is_walled_in: Bool = false,
  is_open_to: Set<Int> = Set(),
  is_on: Bool = true,
  puts_off_rebuilding: Bool = false,
  rebuilt: Rebuild? = none,
  exchanges: Map<Text, Exchange> = Map(),
  met_at: Map<Int, Moment> = Map(),  // Its last exchange both ways with each server, or rebuild.
  changes: Set<Int> = Set(),         // The servers whose latest change this one has.
}

// Offices, links and servers are named by their numbers. Quarter 0 begins a Monday.
pub data Company { state: State, wires: List<Wire>, machines: List<Machine>, quarter: Size = 0 }

fn random_wire(edit rng: random.Rng) -> Wire {
  a = rng.below(office_count)
  b = (a + 1 + rng.below(office_count - 1)) % office_count
  from = rng.below(24)
  open = if rng.below(4) == 0 {
    hours.all_week
  } else {
    daily(from, (from + 1 + rng.below(23)) % 24)
  }

  Wire { ends: (a, b), cost: 1 + rng.below(50), hours: open }
}

pub fn Company.new(take wires: List<Wire>, homes: [Size]) -> Company {
  var state = State {}
  for office in 0..office_count { state.offices.put("{office}", Office { description: "" }) }
  for number, Wire { ends: (a, b), cost, hours, .. } in wires {
    state.links.put("{number}", Link { offices: ("{a}", "{b}"), cost, hours, is_up: true })
  }

  for number, office in homes { state.servers.put("{number}", Server { office: "{office}" }) }
  state.folders.put("docs", Folder { deletions_remembered_days: 365 })
  Company { state, wires, machines: homes.map(office => Machine { office }) }
}

// It's up to a day and a half, which is about as long as these companies' plans take.
pub fn random_target(edit rng: random.Rng) -> state.TargetMinutes { 30 + 15 * rng.below(144) }

// It has been running since some time in the week, with two servers and up to three more.
pub fn random_company(edit rng: random.Rng, target: state.TargetMinutes? = none) -> Company {
  wires = List.filled_by(4 + rng.below(4), _ => random_wire(edit rng))
  homes: List<Size> = List.filled_by(rng.below(4), _ => rng.below(office_count))
  var company = Company.new(wires, homes + [0, 1])
  company.set_target(target)
  company.quarter = rng.below(7 * quarters_per_day)
  expect company.spread_changes() == []
  company
}

pub fn Company.folder(self) -> Folder {
  @state.folders.get("docs") else panic("it's never removed")
}

pub fn Company.set_target(edit self, minutes: state.TargetMinutes?) {
  @state.folders.put("docs", Folder { ..@folder(), target_delay_minutes: minutes })
}

pub fn Company.set_preferred(edit self, number: Size, is_preferred: Bool) {
  expect @state.servers.update("{number}", it => { it.is_preferred_gateway = is_preferred })
}

// Each server is preferred, or not, by the toss of a coin.
pub fn Company.prefer_some(edit self, edit rng: random.Rng) {
  for number in 0..@machines.size { @set_preferred(number, rng.below(2) == 0) }
}

pub fn number_of(name: Str) -> Int { name.to_int() else panic("not a number") }

// Makes a change as the store would, which has to keep its rules.
pub fn Company.change(edit self, take tx: saved_state.Tx, make_edit: fn(edit State)) {
  before = copy @state
  make_edit(edit @state)
  saved_state.run_rules(before, @state, edit tx)
  expect tx.broken_rule is none
}

pub fn Company.send_report(edit self, number: Size, now: Moment) {
  exchanges = Exchanges(@machines[number].exchanges.values())
  report = FolderReport { name: "docs", exchanges, rebuilt: @machines[number].rebuilt }
  tx = saved_state.fake_tx(access.id_of("{number}"), now)
  @change(tx, state => recording.record(edit state, "{number}", [report], now))
}

pub fn Company.assignment_of(self, number: Size, now: Moment) -> Assignment {
  instructions.for_server(@state, "{number}", ["docs"], now).folders[0]
}

pub fn Company.partners_of(self, number: Size, now: Moment) -> List<PartnerView> {
  @assignment_of(number, now).partners
}

pub fn Company.is_open(self, partner: PartnerView, now: Moment) -> Bool {
  partner.links.all(link => @wires[number_of(link)].hours.has(hours.hour_of(now)))
}

// An attempt to exchange ends. Returns whether it succeeded.
pub fn Company.end_attempt(edit self, number: Size, partner: PartnerView, now: Moment) -> Bool {
  other = copy @machines[number_of(partner.server)]
  edit machine = @machines[number]
  edit exchange =
    machine.exchanges.get_or_insert(partner.server, Exchange { partner: Name(partner.server) })
  exchange.links = partner.links.map(link => Name(link))
  has_dead_link = partner.links.any(link => @wires[number_of(link)].is_dead)
  meets_a_wall = not partner.links.is_empty()
    and (machine.is_walled_in or other.is_walled_in)
    and not machine.is_open_to.has(number_of(partner.server))
  if machine.is_broken or other.is_broken or not other.is_on or has_dead_link or meets_a_wall {
    exchange.failed_at = now
    for link in partner.links { @wires[number_of(link)].was_on_failed_route = true }
    return false
  }

  exchange.succeeded_at = now
  match partner.direction {
    :send => return true
    :receive => machine.rebuilt = Rebuild { from: Name(partner.server), at: now }
    :both => {}
  }

  machine.met_at[number_of(partner.server)] = now
  machine.changes.add_all(other.changes)
  true
}

// The server tries each partner whose route is open.
fn Company.try_partners(edit self, number: Size, partners: [PartnerView], now: Moment) {
  for partner in partners {
    if partner.direction is :receive and @machines[number].puts_off_rebuilding { continue }
    if @is_open(partner, now) { _ = @end_attempt(number, partner, now) }
  }
}

pub fn Company.now(self) -> Moment { first_monday + 15m * @quarter }

pub fn Company.running(self) -> List<Size> {
  numbers: List<Size> = List.filled_by(@machines.size, number => number)
  numbers.filter(number => @machines[number].is_on)
}

// Returns what each running server is told, once they've all checked in.
pub fn Company.all_check_in(edit self) -> List<(Size, Assignment)> {
  for number in @running() { @send_report(number, @now()) }
  @running().map(number => (number, @assignment_of(number, @now())))
}

pub fn Company.all_exchange(edit self, told: [(Size, Assignment)]) {
  for (number, given) in told { @try_partners(number, given.partners, @now() + 5m) }
  @quarter += 1
}

pub fn Company.live_a_quarter(edit self) { @all_exchange(@all_check_in()) }

// The pairs of servers that a change could still pass between.
pub fn Company.joinable(self) -> List<(Int, Int)> {
  servers = List.filled_by(@machines.size, number => Int(number))
  working = servers.filter(number => @machines[number].is_on and not @machines[number].is_broken)
  pairs = working.flat_map(a => working.map(b => (a, b)))
  var labels = copy servers
  for hour in 0..24 {
    var offices = List.filled_by(office_count, office => Int(office))
    for Wire { ends: (a, b), hours, is_dead, .. } in @wires {
      if hours.has(hour) and not is_dead { merge(edit offices, a, b) }
    }

    for (a, b) in pairs {
      if offices[@machines[a].office] == offices[@machines[b].office] { merge(edit labels, a, b) }
    }
  }

  pairs.filter(((a, b)) => labels[a] == labels[b])
}

// Gives two servers the same label if a chain of exchanges has joined them since that time.
pub fn Company.sides_since(self, since: Moment) -> List<Int> {
  var labels = List.filled_by(@machines.size, number => Int(number))
  for a, machine in @machines {
    for b, at in machine.met_at {
      if at >= since { merge(edit labels, a, b) }
    }
  }

  labels
}

pub fn Company.make_changes(edit self) {
  for number, edit machine in @machines { machine.changes = Set.of([Int(number)]) }
}

// Each server makes a change. Returns the joinable pairs between which it's late. It may take a day
// for each hop between offices, and `spare_days` more.
pub fn Company.spread_changes(edit self, spare_days: Int = 0) -> List<(Int, Int)> {
  @make_changes()
  var missing = @joinable()
  hops = Set.of(@machines.map(it => it.office)).size - 1
  for _ in 0..(hops + spare_days) * quarters_per_day + 4 {
    if missing.is_empty() { break }
    @live_a_quarter()
    missing.retain(((from, to)) => not @machines[to].changes.has(from))
  }

  missing
}

// Lives for a day, and returns the joinable pairs that its exchanges didn't join.
pub fn Company.missed_in_a_day(edit self) -> List<(Int, Int)> {
  since = @now()
  for _ in 0..quarters_per_day { @live_a_quarter() }
  sides = @sides_since(since)
  @joinable().filter(((a, b)) => sides[a] != sides[b])
}

// Reports can't tell a dead link from the others on its route, or from a broken server. These are
// the pairs that are joinable without any such suspect, and so are outside rule 1's exception.
pub fn Company.joinable_above_suspicion(self) -> List<(Int, Int)> {
  var wary = copy self
  for edit wire in wary.wires { wire.is_dead = wire.is_dead or wire.was_on_failed_route }
  for edit machine in wary.machines {
    if machine.exchanges.count((_, it) => it.failed_at is not none) >= 2 {
      machine.is_broken = true
    }
  }

  wary.joinable()
}
