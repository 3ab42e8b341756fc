// Something breaks in a generated company, and nobody mends it. The servers follow README.md, a
// quarter of an hour at a time, and changes have to go on arriving wherever they still can. That's
// judged by the links and servers that really work, and not by what the service thinks of them.
import random
import ./company { first_monday, number_of, quarters_per_day, random_company, Company, Wire }
import ./hours { Hours, Weekday, Window }
import ./instructions { PartnerView }

// Tries changes just after the fault, and also once the service has made up its mind about it.
fn Company.lost_changes(edit self) -> List<(Int, Int)> {
  at_first = @spread_changes()
  for _ in 0..quarters_per_day { @live_a_quarter() }
  at_first + @spread_changes()
}

fn company_with_dead_link(seed: u32) -> Company {
  var rng = random.new(seed), company = random_company(edit rng)
  used = company.machines.flat_map(it => it.exchanges.values()).flat_map(it => it.links)
  if rng.choice(used) is some(link) { company.wires[number_of(link)].is_dead = true }
  company
}

test "when a link dies, changes go on arriving by any route that works" {
  var company = company_with_dead_link(u32(each(0..200)))
  expect company.lost_changes() == []
}

test "two offices that are stuck behind a dead link go on exchanging" {
  var company = company_with_dead_link(489173443)
  expect company.lost_changes() == []
}

// Reports can't tell a dead link from the others on its route, or from a broken server, so about
// one company in 3,000 does lose changes. That's the exception to rule 7 in NOTES.md.
fn expect_losses_only_through_suspects(seed: u32) {
  var company = company_with_dead_link(seed)
  lost = company.lost_changes()
  for edit wire in company.wires { wire.is_dead = wire.is_dead or wire.was_on_failed_route }
  for edit machine in company.machines {
    machine.is_broken = machine.exchanges.count((_, it) => it.failed_at is not none) >= 2
  }

  expect company.joinable().filter(pair => lost.has(pair)) == []
}

test "a dead link never stops changes between links and servers that are above suspicion" (
  seed: u32,
) {
  expect_losses_only_through_suspects(seed)
}

test "nor does it when a sound link is blamed with it, or a sound server is stuck" {
  expect_losses_only_through_suspects(each(14680, 5635))
}

test "when a server breaks, changes go on arriving wherever they can without it" (seed: u32) {
  var rng = random.new(seed), company = random_company(edit rng)
  partners = company.machines.flat_map(it => it.exchanges.keys())
  company.machines[number_of(rng.choice(partners) else return)].is_broken = true
  expect company.lost_changes() == []
}

// The minutes at which a server checks in, of every 5, and tries its partners, of every 15.
data Rhythm { checks_in: Int, tries: Int }

// Offices 0 and 1 are joined only by a cheap link, and by a backup that's always open.
fn company_with_backup(open: Hours, homes: [Size]) -> Company {
  cheap = Wire { ends: (0, 1), cost: 10, hours: open }
  Company.new([cheap, Wire { ends: (0, 1), cost: 50, hours: hours.all_week }], homes)
}

// Lives a minute at a time, from an hour before the cheap link dies. Returns the longest time in
// which nothing crossed, once that link had been blamed, or none if it never was.
fn Company.longest_silence(
  edit self,
  rhythms: [Rhythm],
  dies_at: Moment,
  until: Moment,
) -> Duration? {
  var lists = List.filled(@machines.size, List<PartnerView>())
  var now = dies_at - 1h, silent_since: Moment? = none, longest: Duration? = none
  while now <= until {
    @wires[0].is_dead = now >= dies_at
    minute = now.seconds() / 60
    for number, rhythm in rhythms {
      if minute % 5 == rhythm.checks_in {
        @send_report(number, now)
        lists[number] = @partners_of(number, now)
      }

      if minute % 15 == rhythm.tries { @try_partners(number, lists[number], now) }
    }

    if silent_since is some(since) {
      longest = max(longest else 0s, now - since)
      has_crossed = @machines.any(machine => {
        machine.exchanges.any((_, it) => not it.links.is_empty() and it.succeeded_at == now)
      })

      if has_crossed { silent_since = now }
    } else if @state.links.get("0")?.outcomes.blamed_failure() is not none {
      silent_since = now
    }

    now += 1m
  }

  longest
}

test "a weekday link that has died leaves no hour without a success, for two weeks" {
  weekdays = Window { days: [:mon, :tue, :wed, :thu, :fri], from: 8, to: 17 }
  var company = company_with_backup(hours.from_windows([weekdays]), [0, 1])
  rhythm = Rhythm { checks_in: 0, tries: each(0, 5, 10) }
  (tuesday, wednesday) = (first_monday + 33h, first_monday + 57h)
  silence = company.longest_silence([rhythm, rhythm], dies_at: tuesday, until: wednesday + 24h * 14)
  expect silence is some(longest) and longest <= 1h
}

fn random_window(edit rng: random.Rng) -> Window {
  from = rng.below(24)
  days = Weekday.all.filter(_ => rng.below(3) > 0)
  Window { days, from, to: (from + 1 + rng.below(23)) % 24 }
}

test "once a dead link is blamed, changes cross by its backup every hour, whatever its hours" (
  seed: u32,
) {
  var rng = random.new(seed)
  open = hours.from_windows(List.filled_by(1 + rng.below(3), _ => random_window(edit rng)))
  homes: List<Size> = List.filled_by(rng.below(3), _ => rng.below(2))
  var company = company_with_backup(open, homes + [0, 1])
  rhythms = company.machines.map(_ => Rhythm { checks_in: rng.below(5), tries: rng.below(15) })
  dies_at = first_monday + 1m * rng.below(hours.per_week * 60)
  silence = company.longest_silence(rhythms, dies_at, until: dies_at + 24h * 8)
  if not open.is_empty() { expect silence is some(longest) and longest <= 1h }
}
