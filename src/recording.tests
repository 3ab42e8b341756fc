import ./names { Name }
import ./reports { Exchanges }
import ./state { Office, Server }

const today = Moment.epoch() + 24h * 1_000

fn days_ago(days: Int) -> Moment { today - 24h * days }

fn company() -> State {
  var state = State {}
  state.offices.put("paris", Office { description: "" })
  for name in ["p1", "p2"] { state.servers.put(name, Server { office: "paris" }) }
  state.folders.put("docs", Folder { deletions_remembered_days: 30 })
  state
}

// p1 checks in, and reports one exchange. Returns what's then known of its replica.
fn report(edit state: State, partner: Name, succeeded_at: Moment, now: Moment) -> Replica {
  exchanges = Exchanges([Exchange { partner, succeeded_at }])
  record(edit state, "p1", [FolderReport { name: "docs", exchanges }], now)
  state.replicas.get(("docs", "p1")) else panic("the replica wasn't saved")
}

test "a newcomer is isolated if its last exchange is too old" {
  var state = company()
  age = each(24h * 30, 24h * 30 + 1ms)
  expect report(edit state, "p2", today - age, today).is_isolated() == (age > 24h * 30)
}

test "a server that was restored from an old backup is isolated" {
  var state = company()
  expect not report(edit state, "p2", days_ago(1), days_ago(1)).is_isolated()
  expect report(edit state, "p2", days_ago(40), today).is_isolated()
}

test "the only holder may go on reporting the same old exchange" {
  var state = company()
  for day in [60, 40, 20, 0] {
    expect not report(edit state, "p2", days_ago(60), days_ago(day)).is_isolated()
  }
}

test "an exchange in the future is refused" {
  var state = company()
  expect report(edit state, "p2", today + 6m, today) fails error.Error { status: 400, .. }
  expect state.replicas.size() == 0
}

test "a later report doesn't lose a known partner's time, but forgets a made-up partner" {
  var state = company()
  record(edit state, "p2", [FolderReport { name: "docs" }], today)
  _ = report(edit state, "p2", days_ago(1), today)
  _ = report(edit state, "nobody", days_ago(1), today)
  expect report(edit state, "p2", days_ago(2), today).exchanges
      .entry_list()
      .map(it => (it.key, it.value))
    == [("p2", days_ago(1))]
}

test "an old success is only kept until both copies have been known for the whole memory" {
  var state = company()
  former = Exchange { partner: "p2", succeeded_at: days_ago(40) }
  for day in [0, 15, 30, 31] {
    now = today + 24h * day
    for server in ["p1", "p2"] {
      exchanges = Exchanges([former, Exchange { partner: "p3", succeeded_at: now }])
      record(edit state, server, [FolderReport { name: "docs", exchanges }], now)
    }

    met = Exchanges(["p1", "p2"].map(it => Exchange { partner: Name(it), succeeded_at: now }))
    record(edit state, "p3", [FolderReport { name: "docs", exchanges: met }], now)
    replica = state.replicas.get(("docs", "p1")) else panic("the replica wasn't saved")
    expect not replica.is_isolated() and replica.older_exchanges.has("p2") == (day <= 30)
  }
}

// Each failure is a partner, and how long before today it was.
fn is_stuck_after(success: Duration?, failed: [(Name, Duration)]) -> Bool {
  var state = company()
  worked = Exchange { partner: "p2", succeeded_at: success.map(ago => today - ago) }
  exchanges = failed.map(((partner, ago)) => Exchange { partner, failed_at: today - ago })
  report = FolderReport { name: "docs", exchanges: Exchanges(exchanges + [worked]) }
  record(edit state, "p1", [report], today)
  state.replicas.get(("docs", "p1"))?.attempts.is_stuck == true
}

test "a holder is stuck after failures with two partners, over 30 minutes after any success" {
  expect is_stuck_after(30m + 1ms, [("a", 0s), ("b", 0s)])
  expect not is_stuck_after(30m + 1ms, [("a", 0s), ("b", 1ms)])
  expect not is_stuck_after(0s, [("a", 1h), ("b", 1h)])
  expect is_stuck_after(none, [("a", 24h * 900), ("b", 0s)])
  expect not is_stuck_after(none, [("a", 1h), ("a", 0s)])
  expect not is_stuck_after(none, [])
}

test "a partner that's listed twice is failing by its last success and its last failure" {
  var state = company()
  age = each(30m, 30m + 1ms)
  failed = Exchange { partner: "p2", succeeded_at: days_ago(1), failed_at: today }
  exchanges = Exchanges([failed, Exchange { partner: "p2", succeeded_at: today - age }])
  record(edit state, "p1", [FolderReport { name: "docs", exchanges }], today)
  expect state.replicas.get(("docs", "p1"))?.attempts.failing_with.has("p2") == (age > 30m)
}
