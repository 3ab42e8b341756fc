// Rows that were saved while a Replica was one flat record.

fn hour(number: Int) -> Moment { Moment.epoch() + 1h * number }

fn bare_row() -> ReplicaV1 {
  ReplicaV1 { is_held: true, seen_at: hour(1), started_at: hour(2) }
}

test "an upgraded row has each of its old values in the right place" {
  old_row = ReplicaV1 {
    ..bare_row(),
    isolated_at: hour(3),
    exchanges: Map.of_pairs([("a", hour(4))]),
    last_reported: hour(5),
    reached_outside_at: hour(6),
    failing_partners: 7,
    is_stuck: true,
    restored_to: hour(8),
    older_exchanges: Map.of_pairs([("b", hour(9))]),
    restore: Restore { backup: hour(10), lost_until: hour(11), seen_at: hour(12) },
    gap: Gap { from: hour(13), until: hour(14) },
    most_held: hour(15),
    failing_outside: Streak { from: hour(16), until: hour(17) },
    first_listed_at: hour(18),
    silences: [Silence { length: 13h, ended_at: hour(19) }],
    released_at: hour(20),
    handovers: [hour(21)],
    former_names: Map.of_pairs([("c", hour(22))]),
    failing_with: Map.of_pairs([("d", Streak { from: hour(23), until: hour(24) })]),
  }

  Replica { presence, start, isolated_at, exchanges, older_exchanges, contents, naming, attempts } =
    Replica.upgrade(old_row)
  expect presence.is_held and presence.seen_at == hour(1) and presence.released_at == hour(20)
  expect presence.first_listed_at == hour(18) and presence.silences == old_row.silences
  expect start == Start { at: hour(2) } and isolated_at == hour(3)
  expect exchanges == old_row.exchanges and older_exchanges == old_row.older_exchanges
  expect contents.dated_at == hour(5) and contents.restored_to == hour(8)
  expect contents.restore == old_row.restore
  expect contents.gap == old_row.gap and contents.most_held == hour(15)
  expect naming.former_names == old_row.former_names and naming.handovers == [hour(21)]
  expect attempts.is_stuck and attempts.failing_partners == 7
  expect attempts.failing_with == old_row.failing_with and attempts.reached_outside_at == hour(6)
  expect attempts.failing_outside == old_row.failing_outside
}

test "an upgraded row began as it did before" {
  rebuilt = Replica.upgrade(ReplicaV1 { ..bare_row(), rebuilt_from: "a" })
  expect rebuilt.start == Start { at: hour(2), origin: :rebuild("a") }

  (was_restarted, is_just_restarted) = (each(true, false), each(true, false))
  start = Replica.upgrade(ReplicaV1 { ..bare_row(), was_restarted, is_just_restarted }).start
  expect start.origin == if was_restarted { Origin.restart } else { Origin.arrival }
  expect start.awaits_report == is_just_restarted
}
