// Two offices have a sound link, but only some of their servers can exchange over it.
import random
import server/scenarios
import ./hours { Hours }
import ./test_helpers/company { Company, Wire }
import ./test_helpers/opening_hours { daily }
import ./test_helpers/scenes { gateways, get_plan, with_server }
import ./test_helpers/sites { hq_and_branch }
import ./test_helpers/timetable { Rhythm, Timetable }

test "the one pair that works is found within 6 hours, and keeps the job" with scenarios {
  set_time_limit(120s)
  with_server(() => {
    working = each<(Text, Text)>(("h2", "b1"), ("h1", "b2"), ("h2", "b2"))
    var sites = hq_and_branch(["h1", "h2", "b1", "b2"], target_minutes: 60)
    sites.introduce()
    _ = sites.live(minutes: 120)
    for here in ["h1", "h2"] {
      for there in ["b1", "b2"] {
        if working.0 != here or working.1 != there {
          sites.failing += [(here, there), (there, here)]
        }
      }
    }

    _ = sites.live(minutes: 6 * 60)
    for _ in 0..24 {
      expect gateways() == [working.1, working.0] and get_plan().json_at("summary.cut_off") == "[]"
      expect sites.live(minutes: 60)
    }
  })
}

// Each office has up to three servers.
fn random_pair_of_offices(edit rng: random.Rng, open: Hours) -> Timetable {
  var homes: List<Size> = [0, 1]
  for office in 0..2 { homes.grow_by(rng.below(3), office) }
  rng.shuffle(edit homes)
  is_in_step = rng.below(3) == 0
  rhythms = homes.map(_ => if is_in_step {
    Rhythm { checks_in: 0, tries: 2 }
  } else {
    Rhythm { checks_in: rng.below(5), tries: rng.below(15) }
  })

  Timetable(Company.new([Wire { ends: (0, 1), cost: 1, hours: open }], homes), rhythms)
}

fn Timetable.wall_in_all(edit self) {
  for edit machine in @company.machines { machine.is_walled_in = true }
}

fn Timetable.open_to_one_pair(edit self, edit rng: random.Rng) {
  [a, b] = [0, 1].map(office => {
    numbers = @company.running().filter(it => @company.machines[it].office == office)
    numbers[rng.below(numbers.size)]
  }) else panic("there are two offices")

  @company.machines[a].is_open_to.add(b)
  @company.machines[b].is_open_to.add(a)
}

// Returns whether changes crossed the link.
fn Timetable.live(edit self, hours: Int) -> Bool {
  var has_crossed = false
  for _ in 0..hours * 60 {
    if @live_a_minute() { has_crossed = true }
  }

  has_crossed
}

// All may fail for some hours before the one pair is mended.
fn find_the_pair(seed: u32, within_hours: Int, has_preferences: Bool, are_strict: Bool) {
  var rng = random.new(seed), offices = random_pair_of_offices(edit rng, hours.all_week)
  offices.are_strict = are_strict
  if has_preferences { offices.company.prefer_some(edit rng) }
  _ = offices.live(hours: rng.below(3))
  offices.wall_in_all()
  if rng.below(2) == 0 { expect not offices.live(hours: rng.below(8)) }
  offices.open_to_one_pair(edit rng)
  _ = offices.live(hours: within_hours - 1)
  for _ in 0..8 { expect offices.live(hours: 1) }
}

test "whichever pair works, changes cross every hour within 6 hours" (seed: u32, are_strict: Bool) {
  find_the_pair(seed, within_hours: 6, has_preferences: false, are_strict)
}

test "a pair keeps its turn when one end is refused because the other has yet to check in" {
  find_the_pair(each(61, 1039), within_hours: 6, has_preferences: false, are_strict: true)
}

test "whichever pair works and whoever is preferred, changes cross hourly within 8 hours" (
  seed: u32,
) {
  find_the_pair(seed, within_hours: 8, has_preferences: true, are_strict: false)
}

test "turns wait while the link is closed, and the pair has the job whenever it opens" (seed: u32) {
  var rng = random.new(seed), offices = random_pair_of_offices(edit rng, daily(0, 3))
  offices.wall_in_all()
  offices.open_to_one_pair(edit rng)
  _ = offices.live(hours: 3 * 24)
  expect offices.live(hours: 1)
}

test "while two offices take turns, a preference in one doesn't change the other's gateway" (
  seed: u32,
) {
  var rng = random.new(seed), offices = random_pair_of_offices(edit rng, hours.all_week)
  offices.wall_in_all()
  _ = offices.live(hours: 2 + rng.below(4))
  edit company = offices.company
  preferred = rng.below(company.machines.size)
  others = company.running()
    .filter(it => company.machines[it].office != company.machines[preferred].office)
  expect company.state.replicas.update(
    ("docs", "{preferred}"),
    it => it.attempts.failing_outside = none,
  )
  before = others.map(it => company.assignment_of(it, offices.now).is_gateway)
  company.set_preferred(preferred, true)
  expect company.assignment_of(preferred, offices.now).is_gateway
  expect others.map(it => company.assignment_of(it, offices.now).is_gateway) == before
}
