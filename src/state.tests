// The routes never break these rules, so these tests do, in case one is weakened or removed.
import ./replica { Presence, Start }

const isolated_at = Moment.epoch() + 24h * 1_000
const now = isolated_at + 2h
const long_ago = now - 24h * 30 - 1ms

type Caller = p1 | p2 | admin

fn replica_since(started_at: Moment) -> Replica {
  Replica { presence: Presence { is_held: true, seen_at: now }, start: Start { at: started_at } }
}

// Of the holders of "docs", p1 is isolated and p2 is a source.
fn company() -> State {
  var state = State {}
  state.offices.put("paris", Office { description: "" })
  state.folders.put("docs", Folder { deletions_remembered_days: 30 })
  for name in ["p1", "p2"] {
    state.servers.put(name, Server { office: "paris" })
    state.replicas.put(("docs", name), replica_since(Moment.epoch()))
  }

  state.edit_replica("p1", it => it.isolate(isolated_at))
  state
}

fn State.edit_replica(edit self, server: Str, make_edit: fn(edit Replica)) {
  expect @replicas.update(("docs", server), it => make_edit(edit it))
}

fn State.allows(self, caller: Caller, make_edit: fn(edit State)) -> Bool {
  var after = copy self
  var tx = match caller {
    :admin => saved_state.fake_tx("ann", now, role: access.admin_role)
    :p1 | :p2 => saved_state.fake_tx(access.id_of(caller.name), now)
  }

  make_edit(edit after)
  saved_state.run_rules(self, after, edit tx)
  tx.broken_rule is none
}

fn is_allowed(make_edit: fn(edit State)) -> Bool { company().allows(:admin, make_edit) }

fn State.allows_rebuild(self, caller: Caller, at: Moment, from: Str) -> Bool {
  @allows(caller, state => state.edit_replica("p1", it => it.rebuild(at, from)))
}

fn State.allows_restart(self, caller: Caller, at: Moment) -> Bool {
  @allows(caller, state => state.edit_replica("p1", it => it.restart(at)))
}

test "an isolation can't be ended by moving the replica's start, or by forgetting it" {
  started_at = each(Moment.epoch(), isolated_at, isolated_at + 1h, now)
  expect not company().allows_restart(each(Caller.all), started_at)
  expect not is_allowed(state => state.replicas.remove(("docs", each("p1", "p2"))))
}

test "an isolation can't be dated back, which would let an older rebuild count" {
  expect not is_allowed(state => state.edit_replica("p1", it => it.isolate(isolated_at - 1ms)))
  expect not is_allowed(state => state.edit_replica("p2", it => it.isolate(now - 1ms)))
}

test "a rebuild is the server's own, and comes after the isolation and from a source" {
  var state = company()
  expect state.allows_rebuild(:p1, each(isolated_at + 1ms, now + 5m), from: "p2")
  expect not state.allows_rebuild(:p1, isolated_at, from: "p2")
  expect not state.allows_rebuild(:p1, now + 5m + 1ms, from: "p2")
  for caller in [Caller.p2, :admin] { expect not state.allows_rebuild(caller, now, from: "p2") }
  for from in ["p1", "nobody"] { expect not state.allows_rebuild(:p1, now, from) }

  state.edit_replica("p2", it => it.restart(now))
  expect not state.allows_rebuild(:p1, now - 1ms, from: "p2")
  state.edit_replica("p2", it => it.isolate(now))
  expect not state.allows_rebuild(:p1, now, from: "p2")
}

test "a rebuild doesn't count once it's older than deletions are remembered" {
  var state = company()
  state.edit_replica("p1", it => it.isolate(Moment.epoch()))
  expect state.allows_rebuild(:p1, long_ago + 1ms, from: "p2")
  expect not state.allows_rebuild(:p1, long_ago, from: "p2")
}

fn restart_from_p1(edit state: State) {
  state.edit_replica("p1", it => it.restart(now))
  state.edit_replica("p2", it => it.isolate(now))
}

test "a restart is an administrator's, of a folder with no source, and leaves only one" {
  var state = company()
  expect not state.allows(:admin, restart_from_p1)

  state.edit_replica("p2", it => if each(true, false) {
    it.presence.seen_at = long_ago
  } else {
    it.presence.is_held = false
  })

  expect state.allows(:admin, restart_from_p1)
  expect not state.allows(:p1, restart_from_p1)
  expect not state.allows_restart(:admin, now)
}

test "a source can't be marked as restarted, which would excuse an old copy" {
  expect not company().allows(each(Caller.all), state => {
    state.edit_replica("p2", it => it.start.awaits_report = true)
  })
}

fn remembered_for_90_days(forgotten_before: Moment?) -> Folder {
  Folder { deletions_remembered_days: 90, forgotten_before }
}

test "a longer memory can't bring back a forgotten deletion" {
  from = each<Moment?>(none, long_ago, long_ago + 1ms)
  expect is_allowed(state => state.folders.put("docs", remembered_for_90_days(from)))
    == (from == long_ago + 1ms)
}

test "a silence isn't excused by a check-in, a later start or a longer memory" {
  var state = company()
  state.edit_replica("p2", it => it.presence.seen_at = long_ago)
  for is_isolated in [false, true] {
    for excuse in 0..3 {
      expect is_isolated == state.allows(:p2, after => {
        if is_isolated { after.edit_replica("p2", it => it.isolate(now)) }
        match excuse {
          0 => after.edit_replica("p2", it => it.presence.seen_at = now)
          1 => after.edit_replica("p2", it => it.start.at = now)
          else =>
            after.folders.put("docs", remembered_for_90_days(forgotten_before: now - 24h * 30))
        }
      })
    }
  }
}

test "only a registered server holds a folder" {
  expect not is_allowed(state => state.servers.remove("p1"))
  expect not is_allowed(state => state.replicas.put(("docs", "p3"), replica_since(isolated_at)))
  expect not is_allowed(state => state.replicas.put(("maps", "p1"), replica_since(isolated_at)))
}

test "a link's failed route is stored" {
  link = Link { offices: ("paris", "paris"), cost: 1, hours: hours.all_week, is_up: true }
  expect is_allowed(state => state.links.put("a", link))
  expect not is_allowed(state => state.links.put("a", Link { ..link, failed_route: 1 }))
}
