// Servers report generated histories, and a ledger says which links each success may count for.
import random
import ./hours
import ./names { Name }
import ./recording
import ./reports { Exchange, Exchanges, FolderReport }
import ./state { Folder, Link, Office, Server, State }

const servers: List<Name> = ["h1", "r1", "r2"]
const routes: List<List<Name>> = [[], ["a"], ["b"], ["c"], ["a", "b"], ["a", "c"]]
const start = Moment.epoch() + 24h * 1_000

// "typo" isn't registered, and neither is the partner "gone".
const folders: List<Name> = ["docs", "maps", "typo"]
const partners: List<Name> = ["r1", "r2", "gone"]

fn company() -> State {
  var state = State {}
  for office in ["hq", "rome"] { state.offices.put(office, Office { description: "" }) }
  for name in servers { state.servers.put(name, Server { office: "hq" }) }
  for name in ["docs", "maps"] {
    state.folders.put(name, Folder { deletions_remembered_days: 1 })
  }

  for name in ["a", "b", "c"] {
    state.links.put(name, Link {
      offices: ("hq", "rome"),
      cost: 1,
      hours: hours.all_week,
      is_up: true,
    })
  }

  state
}

data Pairing { server: Name, folder: Name, partner: Name }

type History {
  state: State,
  now: Moment = start,
  latest: Map<Pairing, Exchange> = Map(),
  sent: List<(Pairing, Exchange)> = [],

  // The route with which each success was first reported.
  ledger: Map<(Pairing, Moment), List<Name>> = Map(),
}

fn pick<T: Copy>(edit rng: random.Rng, choices: [T]) -> T { choices[rng.below(choices.size)] }

fn History.attempt(edit self, edit rng: random.Rng) {
  partner = pick(edit rng, partners)
  pairing = Pairing {
    server: pick(edit rng, servers[..2]),
    folder: pick(edit rng, folders),
    partner,
  }

  edit exchange = @latest.get_or_insert(pairing, Exchange { partner })
  match rng.below(8) {
    0..=2 => exchange.succeeded_at = @now
    3..=5 => exchange.failed_at = @now
    6 => {}  // It has copied the route from its latest list, and not tried it.
    else => {
      // It has gone back to what it once reported, as after a restore.
      if @sent.first_where(((it, _)) => it == pairing) is some((_, first)) { exchange = copy first }
      exchange.failed_at = @now
    }
  }

  exchange.links = pick(edit rng, routes)
}

// It sometimes leaves out a registered folder or partner.
fn History.check_in(edit self, server: Name, edit rng: random.Rng) {
  var listed = List<FolderReport>()
  for folder in folders {
    if @state.folders.has(folder) and rng.below(5) == 0 { continue }
    var exchanges = List<Exchange>()
    for partner in partners {
      pairing = Pairing { server, folder, partner }
      exchange = @latest.get(pairing) else continue
      if @state.servers.has(partner) and rng.below(5) == 0 { continue }
      exchanges.push(exchange)
      @sent.push((pairing, exchange))
      if exchange.succeeded_at is some(at) {
        _ = @ledger.get_or_insert((pairing, at), exchange.links)
      }
    }

    listed.push(FolderReport { name: folder, exchanges: Exchanges(exchanges) })
  }

  recording.record(edit @state, server, listed, @now)
}

// The long waits isolate holders, and outlast the folders' memory.
test "a link is credited with each success that was first reported over it, and no other" (
  seed: u32,
) {
  var rng = random.new(seed), history = History { state: company() }
  for _ in 0..100 {
    history.now += if rng.below(30) == 0 { 25h } else { 5m * rng.below(3) }
    history.attempt(edit rng)
    history.check_in(pick(edit rng, servers), edit rng)
    for (name, link) in history.state.links.all().to_list() {
      crossed =
        history.ledger.filter_map((key, route) => if route.has(Name(name)) { key.1 } else { none })
      expect link.outcomes.succeeded_at == crossed.max()
    }
  }
}

fn report_one(edit state: State, exchange: Exchange, now: Moment, folder: Name = "docs") {
  recording.record(
    edit state,
    "h1",
    [FolderReport { name: folder, exchanges: Exchanges([exchange]) }],
    now,
  )
}

fn credited(state: State, link: Str) -> Moment? { state.links.get(link)?.outcomes.succeeded_at }

const worked = Exchange { partner: "r1", links: ["a"], succeeded_at: start }

test "a success that was saved before successes had a table is a repeat too, even if it's isolated" {
  var state = company()
  if each(false, true) {
    recording.record(edit state, "h1", [FolderReport { name: "docs" }], start - 25h)
  }

  report_one(edit state, worked, start)
  state.successes.clear()
  retry = Exchange { ..worked, links: ["b"], failed_at: start + 15m }
  for _ in 0..2 { report_one(edit state, retry, start + 20m) }
  expect credited(state, "b") is none

  report_one(edit state, Exchange { ..retry, succeeded_at: start + 1ms }, start + 20m)
  expect credited(state, "b") == start + 1ms
}

test "an older success counts if it was the last attempt, as after a clock is set back" {
  var state = company()
  report_one(edit state, worked, start)
  report_one(edit state, Exchange { ..worked, links: ["b"], succeeded_at: start - 1h }, start - 1h)
  expect credited(state, "b") == start - 1h
}

test "made-up folders and partners don't pile up" {
  var state = company()
  for name in ["x", "y"] {
    report_one(edit state, Exchange { ..worked, partner: Name(name) }, start, folder: Name(name))
  }

  report_one(edit state, Exchange { ..worked, partner: "z" }, start, folder: "y")
  expect state.successes.all().keys() == [("y", "h1")]
  expect state.successes.get(("y", "h1"))?.keys() == ["z"]
}
