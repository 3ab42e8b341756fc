// A small company lives through months of outages. Its servers do as they're told, and the three
// rules in SPEC.md are checked against what really happened, not against the stored rows.
import random
import ./hours { Hours }
import ./names { Name }
import ./recording
import ./reports { Exchange, Exchanges, FolderReport, Rebuild }
import ./state { Folder, Link, Office, Server }
import ./test_helpers/labels { merge }

const office_count = 4
const server_count = 6
const memory = 24h * 10

data Machine {
  office: Size,
  is_on: Bool = true,
  holds_folder: Bool = true,
  last_listed: Moment? = none,
  must_rebuild: Bool = false,
  exchanges: Map<Text, Moment> = Map(),
  rebuilt: Rebuild? = none,
}

type World { state: State, machines: List<Machine>, now: Moment }

// Links are only open in the week's first three hours.
fn put_random_link(edit state: State, edit rng: random.Rng) {
  a = rng.below(office_count)
  b = (a + 1 + rng.below(office_count - 1)) % office_count
  open = Hours { days: [u32(rng.below(8)), 0, 0, 0, 0, 0, 0] }
  link = Link {
    offices: ("{a}", "{b}"),
    cost: 1 + rng.below(9),
    hours: open,
    is_up: rng.below(4) > 0,
  }

  state.links.put("{rng.below(6)}", link)
}

fn World.new(edit rng: random.Rng) -> World {
  var state = State {}
  machines = List.filled_by(server_count, _ => Machine { office: rng.below(office_count) })
  for office in 0..office_count { state.offices.put("{office}", Office { description: "" }) }
  for number, machine in machines {
    state.servers.put("{number}", Server { office: "{machine.office}" })
  }

  for _ in 0..6 { put_random_link(edit state, edit rng) }
  state.folders.put("docs", Folder { deletions_remembered_days: 10 })
  World { state, machines, now: Moment.epoch() + 24h * 1_000 }
}

fn World.check_in(edit self, number: Size) {
  edit machine = @machines[number]
  if not machine.holds_folder { return recording.record(edit @state, "{number}", [], @now) }

  if machine.last_listed is some(at) and @now - at > memory { machine.must_rebuild = true }
  machine.last_listed = @now
  exchanges =
    machine.exchanges.map((partner, at) => Exchange { partner: Name(partner), succeeded_at: at })
  report = FolderReport { name: "docs", exchanges: Exchanges(exchanges), rebuilt: machine.rebuilt }
  recording.record(edit @state, "{number}", [report], @now)
}

// What each server is told. It's none for one that's off, or doesn't hold the folder.
fn World.assignments(self) -> List<Assignment?> {
  List.filled_by(server_count, number => {
    if not @machines[number].is_on { return none }
    given = try for_server(@state, "{number}", ["docs"], @now).folders.first()
    some(copy given)
  })
}

fn number_of(partner: PartnerView) -> Int { partner.server.to_int() else panic("not a number") }

// Gives two healthy servers the same label if the links let them be connected.
fn World.joinable(self, healthy: [Int]) -> List<Int> {
  var labels = List.filled_by(server_count, number => Int(number))
  for hour in 0..3 {
    var offices = List.filled_by(office_count, office => Int(office))
    for Link { offices: (a, b), hours: open, is_up, .. } in @state.links.all().values() {
      if is_up and open.has(hour) { merge(edit offices, a[0] - '0', b[0] - '0') }
    }

    for a in healthy {
      for b in healthy {
        if offices[@machines[a].office] == offices[@machines[b].office] { merge(edit labels, a, b) }
      }
    }
  }

  labels
}

fn World.check_rules(self, assignments: [Assignment?]) {
  var joined = List.filled_by(server_count, number => Int(number)), healthy = List<Int>()
  for number, assignment in assignments {
    machine = @machines[number]
    expect (assignment is not none) == (machine.is_on and machine.holds_folder)
    given = assignment else continue
    if given.status is :healthy { healthy.push(number) }
    for partner in given.partners {
      theirs = assignments[number_of(partner)] else panic("a partner is off, or lacks the folder")
      expect theirs.partners.count(other => other.server == "{number}") == 1
      if partner.direction is not :send { expect not @machines[number_of(partner)].must_rebuild }
      if partner.direction is not :receive { expect not machine.must_rebuild }
      if partner.direction is :both { merge(edit joined, number, number_of(partner)) }
    }
  }

  joinable = @joinable(healthy)
  for a in healthy {
    for b in healthy {
      expect (joined[a] == joined[b]) == (joinable[a] == joinable[b])
    }
  }
}

fn World.obey(edit self, assignments: [Assignment?], edit rng: random.Rng) {
  @now += 1m
  for number, assignment in assignments {
    edit machine = @machines[number]
    for partner in (assignment else continue).partners {
      if partner.direction is :receive {
        if rng.below(2) == 0 { continue }  // It hasn't got round to rebuilding.
        machine.rebuilt = Rebuild { from: Name(partner.server), at: @now }
      }

      machine.exchanges[partner.server] = @now
    }
  }

  for number, assignment in assignments {
    if assignment is none { continue }
    if @machines[number].rebuilt?.at == @now { @machines[number].must_rebuild = false }
    @check_in(number)
  }
}

fn live_through_outages(seed: u32) {
  var rng = random.new(seed), world = World.new(edit rng)
  for _ in 0..30 {
    world.now += 24h * (1 + rng.below(4))
    edit machine = world.machines[rng.below(server_count)]
    match rng.below(4) {
      0 => machine.is_on = not machine.is_on
      1 => machine.holds_folder = not machine.holds_folder
      2 => put_random_link(edit world.state, edit rng)
      else => (machine.is_on, machine.holds_folder) = (true, true)
    }

    for number in 0..server_count {
      if world.machines[number].is_on { world.check_in(number) }
    }

    assignments = world.assignments()
    world.check_rules(assignments)
    world.obey(assignments, edit rng)

    // A rebuild has worked, and no server that has just exchanged both ways is isolated for it.
    for number, after in world.assignments() {
      was_fed =
        assignments[number]?.status == :healthy or world.machines[number].rebuilt?.at == world.now
      if was_fed { expect after?.status == :healthy }
    }
  }
}

test "through months of outages, servers that do as they're told keep the three rules" (seed: u32) {
  live_through_outages(seed)
}

test "a rebuild from a newcomer doesn't isolate the only old holder" {
  live_through_outages(3388945120)
}
