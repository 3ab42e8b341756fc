// A branch's server is cut off and restored from backups of any age, while the memory for deletions
// is changed. Whether it's a source is compared with whether its copy really lacks a deletion that
// the others have forgotten.
import random
import server/saved_state
import server/scenarios { day }
import ./access
import ./folders
import ./hours
import ./isolation
import ./reports { Exchange }
import ./state { Days }
import ./test_helpers/company { first_monday, quarters_per_day, Company, Machine, Wire }
import ./test_helpers/scenes { admin, report, with_server }
import ./test_helpers/sites { triangle }

const branch = 2

data History {
  company: Company,
  memory_days: Int = 0,
  forgotten_before: Moment = Moment.epoch(),
  backups: List<Machine> = [],
  must_rebuild: Bool = false,
  is_just_rebuilt: Bool = false,
  isolations: Int = 0,
}

fn History.new() -> History {
  wire = Wire { ends: (0, 1), cost: 1, hours: hours.all_week }
  var history = History { company: Company.new([wire], [0, 0, 1]) }
  history.set_memory(6)
  history.exchange()
  history
}

fn History.set_memory(edit self, days: Days) {
  now = @company.now()
  tx = saved_state.fake_tx("ann", now, role: access.admin_role)
  @company.change(tx, state => _ = folders.save(edit state, "docs", days, now))
  @memory_days = days
}

// The branch's copy has every deletion up to this time. It began as it first listed the folder.
fn History.copied_at(self) -> Moment {
  @company.machines[branch].met_at.values().max() else first_monday
}

// The backup from before the first exchange isn't noticed just after a rebuild, as README.md says.
fn History.restore(edit self, edit rng: random.Rng) {
  @company.machines[branch] = if rng.below(4) == 0 and not @is_just_rebuilt {
    Machine { office: 1 }
  } else {
    @backups[rng.below(@backups.size)]
  }
}

// Everyone checks in. The branch is a source just while it has never lacked a forgotten deletion.
fn History.check(edit self) {
  (now, memory) = (@company.now(), 24h * @memory_days)
  @forgotten_before = max(@forgotten_before, now - memory)
  if @copied_at() < @forgotten_before and not @must_rebuild {
    @must_rebuild = true
    @isolations += 1
  }

  for (number, given) in @company.all_check_in() {
    expect (given.status is :isolated) == (number == branch and @must_rebuild)
  }

  folder = @company.state.folders.get("docs") else panic("the company has this folder")
  deadlines = isolation.deadlines_of(@company.state, "docs", folder, now)
  expect @must_rebuild or deadlines.all()[branch].deadline == @copied_at() + memory
}

// The branch exchanges or is rebuilt, unless its link is dead. That's reported at once, since an
// exchange doesn't put a deadline off until then.
fn History.exchange(edit self) {
  ended_at = @company.now() + 5m
  @company.live_a_quarter()
  for number in @company.running() { @company.send_report(number, ended_at) }
  if not @company.wires[0].is_dead {
    @is_just_rebuilt = @must_rebuild
    @must_rebuild = false
    @backups.push(@company.machines[branch])
  }

  @check()
}

fn live_with_backups(seed: u32) -> History {
  var rng = random.new(seed), history = History()
  for _ in 0..40 {
    match rng.below(7) {
      0 => history.company.wires[0].is_dead = not history.company.wires[0].is_dead
      1 => history.restore(edit rng)
      2 => history.set_memory(3 + rng.below(12))
      else => history.company.quarter += rng.below(2 * quarters_per_day)
    }

    history.check()
    history.exchange()
  }

  history
}

test "a copy is a source just until it lacks a forgotten deletion, however it's restored" (
  seed: u32,
) {
  _ = live_with_backups(seed)
}

expect live_with_backups(1).isolations > 0

test "a longer memory doesn't excuse an old copy that only turns up afterward" with scenarios {
  with_server(() => {
    var sites = triangle()
    sites.all_exchange(each<List<Str>>(["o1", "p1"], ["o1", "p1", "r1"]))
    expect admin().put("/folders/docs", `{"deletions_remembered_days":90}`).status() == 200
    old_copy = Exchange { partner: "p1", succeeded_at: Clock.now() - day * 60 }
    expect report(sites.client("r1"), [old_copy]) == ["p1 by paris-rome (receive)"]
  })
}
