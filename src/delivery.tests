// Something breaks in a generated company, and nobody mends it. The servers follow README.md, a
// quarter of an hour at a time, and changes have to go on arriving wherever they still can. That's
// judged by the links and servers that really work, and not by what the service thinks of them.
import random
import ./hours { Window }
import ./state { Folder, Server }
import ./test_helpers/company {
  number_of, quarters_per_day, random_company, random_target, Company, Machine, Wire,
}
import ./test_helpers/opening_hours { daily }

// A change that's made as the fault begins has a day to spare, in which to find it. From the second
// day after that, each day's exchanges have to join all that can be joined.
fn Company.lost_changes(edit self) -> List<(Int, Int)> {
  settled_by = @quarter + 2 * quarters_per_day
  at_first = @spread_changes(spare_days: 1)
  while @quarter < settled_by { @live_a_quarter() }
  at_first + @missed_in_a_day() + @spread_changes()
}

fn company_with_dead_link(seed: u32, target: state.TargetMinutes? = none) -> Company {
  var rng = random.new(seed), company = random_company(edit rng, target)
  used = company.machines.flat_map(it => it.exchanges.values()).flat_map(it => it.links)
  if rng.choice(used) is some(link) { company.wires[number_of(link)].is_dead = true }
  company
}

test "when a link dies, changes go on arriving by any route that works" {
  var company = company_with_dead_link(u32(each(0..200)))
  expect company.lost_changes() == []
}

test "two offices that are stuck behind a dead link go on exchanging" {
  var company = company_with_dead_link(489173443)
  expect company.lost_changes() == []
}

// Reports can't tell a dead link from the others on its route, or from a broken server, so about
// one company in 3,000 does lose changes. That's the exception to rule 1 in NOTES.md.
fn expect_losses_only_through_suspects(seed: u32) {
  var company = company_with_dead_link(seed)
  lost = company.lost_changes()
  expect company.joinable_above_suspicion().filter(pair => lost.has(pair)) == []
}

test "a dead link never stops changes between links and servers that are above suspicion" (
  seed: u32,
) {
  expect_losses_only_through_suspects(seed)
}

test "when a sound link is blamed or a sound server is stuck, only suspects lose changes" {
  expect_losses_only_through_suspects(each(14680, 5635))
}

fn target_for(seed: u32) -> state.TargetMinutes {
  var rng = random.new(~seed)
  random_target(edit rng)
}

test "when a link dies, changes go on arriving whatever the target" {
  seed = u32(each(0..60))
  var company = company_with_dead_link(seed, target_for(seed))
  expect company.lost_changes() == []
}

test "no target, even a new one, lets a dead link stop changes that are above suspicion" (
  seed: u32,
  had_target: Bool,
) {
  var company = company_with_dead_link(seed, if had_target { target_for(seed / 2) } else { none })
  for _ in 0..seed % (2 * quarters_per_day) { company.live_a_quarter() }
  company.set_target(target_for(seed))
  lost = company.lost_changes()
  expect company.joinable_above_suspicion().filter(pair => lost.has(pair)) == []
}

test "with a memory of 5 days, a cheap Sunday link gets nobody isolated" {
  sundays = hours.from_windows([Window { days: [:sun], from: 0, to: 24 }])
  wires = [
    Wire { ends: (0, 1), cost: 9, hours: sundays },
    Wire { ends: (0, 1), cost: 20, hours: daily(20, 6) },
    Wire { ends: (0, 1), cost: 50, hours: hours.all_week },
  ]

  var company = Company.new(wires, [0, 1])
  target_delay_minutes = each<state.TargetMinutes?>(none, 10_000)
  company.state.folders.put("docs", Folder { deletions_remembered_days: 5, target_delay_minutes })
  for _ in 0..14 * quarters_per_day {
    told = company.all_check_in()
    expect told.all(((_, given)) => given.status is :healthy)
    company.all_exchange(told)
  }
}

test "when a server breaks, changes go on arriving wherever they can without it" (seed: u32) {
  var rng = random.new(seed), company = random_company(edit rng)
  partners = company.machines.flat_map(it => it.exchanges.keys())
  company.machines[number_of(rng.choice(partners) else return)].is_broken = true
  expect company.lost_changes() == []
}

test "no preference lets a dead link stop changes that are above suspicion" (seed: u32) {
  var company = company_with_dead_link(seed), rng = random.new(~seed)
  company.prefer_some(edit rng)
  lost = company.lost_changes()
  expect company.joinable_above_suspicion().filter(pair => lost.has(pair)) == []
}

test "when a preferred server breaks, changes go on arriving wherever they can without it" (
  seed: u32,
) {
  var rng = random.new(seed), company = random_company(edit rng)
  company.prefer_some(edit rng)
  broken = rng.below(company.machines.size)
  company.set_preferred(broken, true)
  expect company.spread_changes() == []
  company.machines[broken].is_broken = true
  expect company.lost_changes() == []
}

// A new server is preferred, in an office that has a holder already.
fn expect_no_loss_behind_a_wall(seed: u32) {
  var rng = random.new(seed), company = random_company(edit rng)
  (number, office) = (company.machines.size, company.machines[rng.below(2)].office)
  company.machines.push(Machine { office, is_walled_in: true })
  company.state.servers.put("{number}", Server { office: "{office}", is_preferred_gateway: true })
  expect company.lost_changes() == []
}

test "a preferred server that can't reach other offices doesn't cut its own off" (seed: u32) {
  expect_no_loss_behind_a_wall(seed)
}

test "a preferred server that can't get out doesn't take up routes that are open for an hour" {
  expect_no_loss_behind_a_wall(each(5726, 1083, 1875))
}
