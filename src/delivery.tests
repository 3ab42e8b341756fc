// Something breaks in a generated company, and nobody mends it. The servers follow README.md, a
// quarter of an hour at a time, and changes have to go on arriving wherever they still can. That's
// judged by the links and servers that really work, and not by what the service thinks of them.
import random
import ./hours { Hours, Weekday, Window }
import ./instructions { PartnerView }
import ./names { Name }
import ./reports { Exchange, Exchanges, FolderReport }
import ./state { Folder, Link, Office, Server, State }

const office_count = 4
const quarters_per_day = 24 * 4
const first_monday = Moment.epoch() + 24h * 4

// It's open in the same hours every day.
data Wire {
  ends: (Size, Size),
  cost: state.Cost,
  hours: Hours,
  is_dead: Bool = false,
  was_on_failed_route: Bool = false,
}

// A broken machine checks in, but every exchange with it fails.
data Machine {
  office: Size,
  is_broken: Bool = false,
  exchanges: Map<Text, Exchange> = Map(),
  changes: Set<Int> = Set(),  // The servers whose latest change this one has.
}

// Offices, links and servers are named by their numbers. Quarter 0 begins a Monday.
type Company { state: State, wires: List<Wire>, machines: List<Machine>, quarter: Size = 0 }

fn daily(from: hours.OpeningHour, to: hours.ClosingHour) -> Hours {
  hours.from_windows([Window { days: copy Weekday.all[..], from, to }])
}

fn random_wire(edit rng: random.Rng) -> Wire {
  a = rng.below(office_count)
  b = (a + 1 + rng.below(office_count - 1)) % office_count
  from = rng.below(24)
  open = if rng.below(4) == 0 {
    hours.all_week
  } else {
    daily(from, (from + 1 + rng.below(23)) % 24)
  }

  Wire { ends: (a, b), cost: 1 + rng.below(50), hours: open }
}

fn Company.new(take wires: List<Wire>, homes: [Size]) -> Company {
  var state = State {}
  for office in 0..office_count { state.offices.put("{office}", Office { description: "" }) }
  for number, Wire { ends: (a, b), cost, hours, .. } in wires {
    state.links.put("{number}", Link { offices: ("{a}", "{b}"), cost, hours, is_up: true })
  }

  for number, office in homes { state.servers.put("{number}", Server { office: "{office}" }) }
  state.folders.put("docs", Folder { deletions_remembered_days: 365 })
  Company { state, wires, machines: homes.map(office => Machine { office }) }
}

// It has been running since some time in the week, with two servers and up to three more.
fn random_company(edit rng: random.Rng) -> Company {
  wires = List.filled_by(4 + rng.below(4), _ => random_wire(edit rng))
  homes: List<Size> = List.filled_by(rng.below(4), _ => rng.below(office_count))
  var company = Company.new(wires, homes + [0, 1])
  company.quarter = rng.below(7 * quarters_per_day)
  expect company.spread_changes() == []
  company
}

fn number_of(name: Str) -> Int { name.to_int() else panic("not a number") }

fn Company.send_report(edit self, number: Size, now: Moment) {
  exchanges = Exchanges(@machines[number].exchanges.values())
  reports.record(edit @state, "{number}", [FolderReport { name: "docs", exchanges }], now)
}

fn Company.partners_of(self, number: Size, now: Moment) -> List<PartnerView> {
  instructions.for_server(@state, "{number}", ["docs"], now).folders[0].partners
}

// The server tries each partner whose route is open.
fn Company.try_partners(edit self, number: Size, partners: [PartnerView], now: Moment) {
  for partner in partners {
    route = partner.links.map(link => @wires[number_of(link)])
    if not route.all(wire => wire.hours.has(hours.hour_of(now))) { continue }
    other = copy @machines[number_of(partner.server)]
    edit machine = @machines[number]
    edit exchange =
      machine.exchanges.get_or_insert(partner.server, Exchange { partner: Name(partner.server) })
    exchange.links = partner.links.map(link => Name(link))
    if machine.is_broken or other.is_broken or route.any(wire => wire.is_dead) {
      exchange.failed_at = now
      for link in partner.links { @wires[number_of(link)].was_on_failed_route = true }
    } else {
      exchange.succeeded_at = now
      machine.changes.add_all(other.changes)
    }
  }
}

// Every server checks in, and then tries its partners.
fn Company.live_a_quarter(edit self) {
  now = first_monday + 15m * @quarter
  for number in 0..@machines.size { @send_report(number, now) }
  for number in 0..@machines.size { @try_partners(number, @partners_of(number, now), now + 5m) }
  @quarter += 1
}

fn merge(edit labels: List<Int>, a: Int, b: Int) {
  (kept, dropped) = (labels[a], labels[b])
  labels = labels.map(label => if label == dropped { kept } else { label })
}

// The pairs of servers that a change could still pass between.
fn Company.joinable(self) -> List<(Int, Int)> {
  servers = List.filled_by(@machines.size, number => Int(number))
  working = servers.filter(number => not @machines[number].is_broken)
  pairs = working.flat_map(a => working.map(b => (a, b)))
  var labels = copy servers
  for hour in 0..24 {
    var offices = List.filled_by(office_count, office => Int(office))
    for Wire { ends: (a, b), hours, is_dead, .. } in @wires {
      if hours.has(hour) and not is_dead { merge(edit offices, a, b) }
    }

    for (a, b) in pairs {
      if offices[@machines[a].office] == offices[@machines[b].office] { merge(edit labels, a, b) }
    }
  }

  pairs.filter(((a, b)) => labels[a] == labels[b])
}

// Each server makes a change. Returns the joinable pairs between which it hasn't passed in a week.
// A hop may take a day, and so may finding each failing route.
fn Company.spread_changes(edit self) -> List<(Int, Int)> {
  for number, edit machine in @machines { machine.changes = Set.of([Int(number)]) }
  var missing = @joinable()
  for _ in 0..7 * quarters_per_day {
    if missing.is_empty() { break }
    @live_a_quarter()
    missing.retain(((from, to)) => not @machines[to].changes.has(from))
  }

  missing
}

// Tries changes just after the fault, and also once the service has made up its mind about it.
fn Company.lost_changes(edit self) -> List<(Int, Int)> {
  at_first = @spread_changes()
  for _ in 0..quarters_per_day { @live_a_quarter() }
  at_first + @spread_changes()
}

fn company_with_dead_link(seed: u32) -> Company {
  var rng = random.new(seed), company = random_company(edit rng)
  used = company.machines.flat_map(it => it.exchanges.values()).flat_map(it => it.links)
  if rng.choice(used) is some(link) { company.wires[number_of(link)].is_dead = true }
  company
}

test "when a link dies, changes go on arriving by any route that works" {
  var company = company_with_dead_link(u32(each(0..200)))
  expect company.lost_changes() == []
}

test "two offices that are stuck behind a dead link go on exchanging" {
  var company = company_with_dead_link(489173443)
  expect company.lost_changes() == []
}

// Reports can't tell a dead link from the others on its route, or from a broken server, so about
// one company in 3,000 does lose changes. That's the exception to rule 7 in NOTES.md.
fn expect_losses_only_through_suspects(seed: u32) {
  var company = company_with_dead_link(seed)
  lost = company.lost_changes()
  for edit wire in company.wires { wire.is_dead = wire.is_dead or wire.was_on_failed_route }
  for edit machine in company.machines {
    machine.is_broken = machine.exchanges.count((_, it) => it.failed_at is not none) >= 2
  }

  expect company.joinable().filter(pair => lost.has(pair)) == []
}

test "a dead link never stops changes between links and servers that are above suspicion" (
  seed: u32,
) {
  expect_losses_only_through_suspects(seed)
}

test "nor does it when a sound link is blamed with it, or a sound server is stuck" {
  expect_losses_only_through_suspects(each(14680, 5635))
}

test "when a server breaks, changes go on arriving wherever they can without it" (seed: u32) {
  var rng = random.new(seed), company = random_company(edit rng)
  partners = company.machines.flat_map(it => it.exchanges.keys())
  company.machines[number_of(rng.choice(partners) else return)].is_broken = true
  expect company.lost_changes() == []
}

// The minutes at which a server checks in, of every 5, and tries its partners, of every 15.
data Rhythm { checks_in: Int, tries: Int }

// Offices 0 and 1 are joined only by a cheap link, and by a backup that's always open.
fn company_with_backup(open: Hours, homes: [Size]) -> Company {
  cheap = Wire { ends: (0, 1), cost: 10, hours: open }
  Company.new([cheap, Wire { ends: (0, 1), cost: 50, hours: hours.all_week }], homes)
}

// Lives a minute at a time, from an hour before the cheap link dies. Returns the longest time in
// which nothing crossed, once that link had been blamed, or none if it never was.
fn Company.longest_silence(
  edit self,
  rhythms: [Rhythm],
  dies_at: Moment,
  until: Moment,
) -> Duration? {
  var lists = List.filled(@machines.size, List<PartnerView>())
  var now = dies_at - 1h, silent_since: Moment? = none, longest: Duration? = none
  while now <= until {
    @wires[0].is_dead = now >= dies_at
    minute = now.seconds() / 60
    for number, rhythm in rhythms {
      if minute % 5 == rhythm.checks_in {
        @send_report(number, now)
        lists[number] = @partners_of(number, now)
      }

      if minute % 15 == rhythm.tries { @try_partners(number, lists[number], now) }
    }

    if silent_since is some(since) {
      longest = max(longest else 0s, now - since)
      has_crossed = @machines.any(machine => {
        machine.exchanges.any((_, it) => not it.links.is_empty() and it.succeeded_at == now)
      })

      if has_crossed { silent_since = now }
    } else if @state.links.get("0")?.outcomes.blamed_failure() is not none {
      silent_since = now
    }

    now += 1m
  }

  longest
}

test "a weekday link that has died leaves no hour without a success, for two weeks" {
  weekdays = Window { days: [:mon, :tue, :wed, :thu, :fri], from: 8, to: 17 }
  var company = company_with_backup(hours.from_windows([weekdays]), [0, 1])
  rhythm = Rhythm { checks_in: 0, tries: each(0, 5, 10) }
  (tuesday, wednesday) = (first_monday + 33h, first_monday + 57h)
  silence = company.longest_silence([rhythm, rhythm], dies_at: tuesday, until: wednesday + 24h * 14)
  expect silence is some(longest) and longest <= 1h
}

fn random_window(edit rng: random.Rng) -> Window {
  from = rng.below(24)
  days = Weekday.all.filter(_ => rng.below(3) > 0)
  Window { days, from, to: (from + 1 + rng.below(23)) % 24 }
}

test "once a dead link is blamed, changes cross by its backup every hour, whatever its hours" (
  seed: u32,
) {
  var rng = random.new(seed)
  open = hours.from_windows(List.filled_by(1 + rng.below(3), _ => random_window(edit rng)))
  homes: List<Size> = List.filled_by(rng.below(3), _ => rng.below(2))
  var company = company_with_backup(open, homes + [0, 1])
  rhythms = company.machines.map(_ => Rhythm { checks_in: rng.below(5), tries: rng.below(15) })
  dies_at = first_monday + 1m * rng.below(hours.per_week * 60)
  silence = company.longest_silence(rhythms, dies_at, until: dies_at + 24h * 8)
  if not open.is_empty() { expect silence is some(longest) and longest <= 1h }
}
