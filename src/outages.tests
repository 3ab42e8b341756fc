// Links die and servers break for longer than deletions are remembered, so routing around failures
// and isolation meet. Each quarter of an hour, what the servers are told is checked against the
// exchanges that really happened.
import random
import server/saved_state
import ./access
import ./instructions { Assignment }
import ./isolation
import ./state { Folder }
import ./test_helpers/company { number_of, quarters_per_day, random_company, Company }

const memory_days = 4
const memory = 24h * memory_days

// `watched_from` is a time by which every server had begun.
data Story {
  company: Company,
  watched_from: Moment,
  seen_at: List<Moment>,
  must_rebuild_after: List<Moment?>,  // It came back from too long a silence at this time.
  isolated: List<Bool>,
  // As `sides_since`, without the exchanges that are still to be reported.
  reported_sides: List<Int>,
  isolations: Int = 0,
  restarts: Int = 0,
}

fn Story.new(edit rng: random.Rng) -> Story {
  var company = random_company(edit rng)
  company.state.folders.put("docs", Folder { deletions_remembered_days: memory_days })
  company.live_a_quarter()
  (count, now) = (company.machines.size, company.now())
  Story {
    company,
    watched_from: now,
    seen_at: List.filled(count, now),
    must_rebuild_after: List.filled_by<Moment?>(count, _ => none),
    isolated: List.filled(count, false),
    reported_sides: List.filled(count, 0),
  }
}

fn Story.is_isolated(self, number: Int) -> Bool {
  @company.state.replicas.get(("docs", "{number}"))?.is_isolated() == true
}

// A server is only isolated if nothing has joined it for too long to any that goes on.
fn Story.check_new_isolations(edit self) {
  sides = copy @reported_sides
  isolated = List.filled_by(sides.size, number => @is_isolated(number))
  for number, side in sides {
    if @isolated[number] or not isolated[number] { continue }
    @isolations += 1
    expect @company.now() - @seen_at[number] > memory or sides.any(other => other != side)
    for other in @company.running() { expect isolated[other] or sides[other] != side }
  }

  @isolated = isolated
}

// No server that was silent too long is a source, and nor are two that were apart too long.
fn Story.check_sources(edit self, told: [(Size, Assignment)]) {
  now = @company.now()
  for number in @company.running() {
    if now - @seen_at[number] > memory { @must_rebuild_after[number] = now }
    @seen_at[number] = now
  }

  var sources = List<Int>()
  for (number, given) in told {
    if given.status is :healthy { sources.push(number) }
    for partner in given.partners {
      if partner.direction is not :receive { sources.push(number) }
      if partner.direction is not :send { sources.push(number_of(partner.server)) }
    }
  }

  sides = @company.sides_since(now - memory)
  for source in sources {
    if @must_rebuild_after[source] is some(back_at) {
      expect @company.machines[source].rebuilt?.at is some(at) and at > back_at
    }

    if now - memory > @watched_from { expect sides[source] == sides[sources[0]] }
  }
}

fn Story.live(edit self, quarters: Int) {
  for _ in 0..quarters {
    told = @company.all_check_in()
    @check_new_isolations()
    @check_sources(told)
    @reported_sides = @company.sides_since(@company.now() + 15m - memory)
    @company.all_exchange(told)
  }
}

// An administrator restarts the folder if it has no source.
fn Story.restart_if_needed(edit self) {
  @live(1)
  if @isolated.has(false) { return }
  @restarts += 1
  now = @company.now()
  tx = saved_state.fake_tx("ann", now, role: access.admin_role)
  @company.change(tx, state => isolation.restart(edit state, "docs", "0", now))
  @must_rebuild_after[0] = none
}

// These pairs are both sources and exchange every day, or else are both isolated.
fn Story.expect_together(edit self, pairs: fn(Company) -> List<(Int, Int)>) {
  since = @company.now()
  @live(quarters_per_day)
  sides = @company.sides_since(since)
  for (a, b) in pairs(@company) {
    expect @isolated[a] == @isolated[b]
    expect @isolated[a] or sides[a] == sides[b]
  }
}

// Returns how many servers were isolated.
fn live_with_one_fault(seed: u32) -> Int {
  var rng = random.new(seed), story = Story(edit rng)
  edit company = story.company
  used = company.machines.flat_map(it => it.exchanges.values()).flat_map(it => it.links)
  if rng.below(2) == 0 and rng.choice(used) is some(link) {
    company.wires[number_of(link)].is_dead = true
  } else {
    company.machines[rng.below(company.machines.size)].is_broken = true
  }

  // Nobody rebuilds, so that a needless isolation can't be made good unnoticed.
  for edit machine in company.machines { machine.puts_off_rebuilding = true }
  story.live((memory_days + 1) * quarters_per_day)
  story.expect_together(it => it.joinable_above_suspicion())
  story.isolations
}

test "a fault that can be routed around isolates no server from those that it can still reach" (
  seed: u32,
) {
  _ = live_with_one_fault(seed)
}

fn Story.upset(edit self, edit rng: random.Rng) {
  // A server reports its last exchanges before it's switched off.
  @check_sources(@company.all_check_in())
  edit wire = @company.wires[rng.below(@company.wires.size)]
  edit machine = @company.machines[rng.below(@company.machines.size)]
  match rng.below(8) {
    0..=3 => wire.is_dead = not wire.is_dead
    4 => machine.is_broken = not machine.is_broken
    5 | 6 => machine.is_on = not machine.is_on
    else => machine.puts_off_rebuilding = not machine.puts_off_rebuilding
  }
}

fn live_through_outages(seed: u32) -> Story {
  var rng = random.new(seed), story = Story(edit rng)
  for _ in 0..4 {
    for _ in 0..2 { story.upset(edit rng) }
    story.live(1 + rng.below(memory_days * quarters_per_day))
  }

  for edit wire in story.company.wires { wire.is_dead = false }
  for edit machine in story.company.machines {
    (machine.is_on, machine.is_broken, machine.puts_off_rebuilding) = (true, false, false)
  }

  story.restart_if_needed()
  story.live(3 * quarters_per_day)
  story.expect_together(it => it.joinable())
  expect story.isolated.has(false)
  story
}

test "through overlapping outages nothing stale is a source, and all recover once they're mended" (
  seed: u32,
) {
  _ = live_through_outages(seed)
}

test "an exchange that's only reported after the deadline doesn't prevent an isolation" {
  _ = live_through_outages(2803131653)
}

test "a server that's switched on only long enough to check in isn't silent" {
  _ = live_through_outages(240)
}

test "the generated outages do isolate servers, and need a restart" {
  story = live_through_outages(7)
  expect story.isolations > 0 and story.restarts == 1 and live_with_one_fault(2) > 0
}
