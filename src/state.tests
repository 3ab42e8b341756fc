// The routes never break these rules, so these tests do, in case one is weakened or removed.

const isolated_at = Moment.epoch() + 1h

// Whether the rules allow this edit to a State in which p1's replica of "docs" is isolated.
fn is_allowed(make_edit: fn(edit State)) -> Bool {
  var before = State {}
  before.offices.put("paris", Office { description: "" })
  before.servers.put("p1", Server { office: "paris" })
  before.folders.put("docs", Folder { deletions_remembered_days: 30 })
  before.replicas.put(("docs", "p1"), replica_since(Moment.epoch()))
  _ = before.replicas.update(("docs", "p1"), replica => replica.isolate(isolated_at))

  var after = copy before, tx = saved_state.fake_tx("", isolated_at + 2h)
  make_edit(edit after)
  saved_state.run_rules(before, after, edit tx)
  tx.broken_rule is none
}

fn replica_since(started_at: Moment) -> Replica {
  Replica { is_held: true, seen_at: started_at, started_at }
}

test "an isolation lasts until a rebuild" {
  expect is_allowed(state => state.replicas.put(("docs", "p1"), replica_since(isolated_at + 1h)))
  expect not is_allowed(state => state.replicas.put(("docs", "p1"), replica_since(Moment.epoch())))
  expect not is_allowed(state => state.replicas.remove(("docs", "p1")))
}

test "only a registered server holds a folder" {
  expect not is_allowed(state => state.servers.remove("p1"))
  expect not is_allowed(state => state.replicas.put(("docs", "p2"), replica_since(isolated_at)))
  expect not is_allowed(state => state.replicas.put(("maps", "p1"), replica_since(isolated_at)))
}

test "a link's failed route is stored" {
  link = Link { offices: ("paris", "paris"), cost: 1, hours: hours.all_week, is_up: true }
  expect is_allowed(state => state.links.put("a", link))
  expect not is_allowed(state => state.links.put("a", Link { ..link, failed_route: 1 }))
}
