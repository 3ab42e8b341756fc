// Two offices have a sound link, but only some of their servers can exchange over it.
import random
import server/scenarios
import ./hours { Hours }
import ./instructions { PartnerView }
import ./test_helpers/company { first_monday, number_of, Company, Wire }
import ./test_helpers/opening_hours { daily }
import ./test_helpers/scenes { gateways, get_plan, with_server }
import ./test_helpers/sites { hq_and_branch }

test "the one pair that works is found within 6 hours, and keeps the job" with scenarios {
  set_time_limit(120s)
  with_server(() => {
    working = each<(Text, Text)>(("h2", "b1"), ("h1", "b2"), ("h2", "b2"))
    var sites = hq_and_branch(["h1", "h2", "b1", "b2"], target_minutes: 60)
    sites.introduce()
    _ = sites.live(minutes: 120)
    for here in ["h1", "h2"] {
      for there in ["b1", "b2"] {
        if working.0 != here or working.1 != there {
          sites.failing += [(here, there), (there, here)]
        }
      }
    }

    _ = sites.live(minutes: 6 * 60)
    for _ in 0..24 {
      expect gateways() == [working.1, working.0] and get_plan().json_at("summary.cut_off") == "[]"
      expect sites.live(minutes: 60)
    }
  })
}

// The minutes at which a server checks in, of every 5, and tries its partners, of every 15.
data Routine { checks_in: Int, tries: Int, partners: List<PartnerView> = [] }

// Each office has up to three servers. With `are_strict`, they refuse one that isn't on their list.
data Walls {
  company: Company,
  routines: List<Routine>,
  are_strict: Bool = false,
  now: Moment = first_monday,
}

fn Walls.new(edit rng: random.Rng, open: Hours) -> Walls {
  var homes: List<Size> = [0, 1]
  for office in 0..2 { homes.grow_by(rng.below(3), office) }
  rng.shuffle(edit homes)
  is_in_step = rng.below(3) == 0
  routines = homes.map(_ => if is_in_step {
    Routine { checks_in: 0, tries: 2 }
  } else {
    Routine { checks_in: rng.below(5), tries: rng.below(15) }
  })

  Walls { company: Company.new([Wire { ends: (0, 1), cost: 1, hours: open }], homes), routines }
}

fn Walls.wall_in_all(edit self) {
  for edit machine in @company.machines { machine.is_walled_in = true }
}

fn Walls.open_to_one_pair(edit self, edit rng: random.Rng) {
  [a, b] = [0, 1].map(office => {
    numbers = @company.running().filter(it => @company.machines[it].office == office)
    numbers[rng.below(numbers.size)]
  }) else panic("there are two offices")

  @company.machines[a].is_open_to.add(b)
  @company.machines[b].is_open_to.add(a)
}

// Returns whether the attempt crossed the link.
fn Walls.attempt(edit self, number: Size, partner: PartnerView) -> Bool {
  other = number_of(partner.server)
  is_refused = @are_strict and not @routines[other].partners.any(it => it.server == "{number}")
  @company.machines[other].is_on = not is_refused
  has_worked = @company.end_attempt(number, partner, @now)
  @company.machines[other].is_on = true
  has_worked and not partner.links.is_empty()
}

// Returns whether changes crossed the link.
fn Walls.live(edit self, hours: Int) -> Bool {
  var has_crossed = false
  for minute in 0..hours * 60 {
    for number in 0..@routines.size {
      if minute % 5 == @routines[number].checks_in {
        @company.send_report(number, @now)
        @routines[number].partners = @company.partners_of(number, @now)
      }

      if minute % 15 != @routines[number].tries { continue }
      for partner in copy @routines[number].partners {
        if @company.is_open(partner, @now) and @attempt(number, partner) { has_crossed = true }
      }
    }

    @now += 1m
  }

  has_crossed
}

// All may fail for some hours before the one pair is mended.
fn find_the_pair(seed: u32, within_hours: Int, has_preferences: Bool, are_strict: Bool) {
  var rng = random.new(seed), walls = Walls(edit rng, hours.all_week)
  walls.are_strict = are_strict
  if has_preferences { walls.company.prefer_some(edit rng) }
  _ = walls.live(hours: rng.below(3))
  walls.wall_in_all()
  if rng.below(2) == 0 { expect not walls.live(hours: rng.below(8)) }
  walls.open_to_one_pair(edit rng)
  _ = walls.live(hours: within_hours - 1)
  for _ in 0..8 { expect walls.live(hours: 1) }
}

test "whichever pair works, changes cross every hour within 6 hours" (seed: u32, are_strict: Bool) {
  find_the_pair(seed, within_hours: 6, has_preferences: false, are_strict)
}

test "and within 8, whichever servers are preferred" (seed: u32) {
  find_the_pair(seed, within_hours: 8, has_preferences: true, are_strict: false)
}

test "turns wait while the link is closed, and the pair has the job whenever it opens" (seed: u32) {
  var rng = random.new(seed), walls = Walls(edit rng, daily(0, 3))
  walls.wall_in_all()
  walls.open_to_one_pair(edit rng)
  _ = walls.live(hours: 3 * 24)
  expect walls.live(hours: 1)
}

test "while they take turns, a preference doesn't change the other office's gateway" (seed: u32) {
  var rng = random.new(seed), walls = Walls(edit rng, hours.all_week)
  walls.wall_in_all()
  _ = walls.live(hours: 2 + rng.below(4))
  edit company = walls.company
  preferred = rng.below(company.machines.size)
  others = company.running()
    .filter(it => company.machines[it].office != company.machines[preferred].office)
  expect company.state.replicas.update(("docs", "{preferred}"), it => it.failing_outside = none)
  before = others.map(it => company.assignment_of(it, walls.now).is_gateway)
  company.set_preferred(preferred, true)
  expect company.assignment_of(preferred, walls.now).is_gateway
  expect others.map(it => company.assignment_of(it, walls.now).is_gateway) == before
}
