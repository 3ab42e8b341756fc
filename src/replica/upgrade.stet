// Reads the rows that were saved while a Replica was one flat record.
part of replica

data ReplicaV1 {
  is_held: Bool,
  seen_at: Moment,
  started_at: Moment,
  isolated_at: Moment? = none,
  rebuilt_from: Text? = none,
  exchanges: Map<Text, Moment> = Map(),
  last_reported: Moment? = none,
  reached_outside_at: Moment? = none,
  failing_partners: Int = 0,
  is_stuck: Bool = false,
  is_just_restarted: Bool = false,
  restored_to: Moment? = none,
  was_restarted: Bool = false,
  older_exchanges: Map<Text, Moment> = Map(),
  restore: Restore? = none,
  gap: Gap? = none,
  most_held: Moment? = none,
  failing_outside: Streak? = none,
  first_listed_at: Moment? = none,
  silences: List<Silence> = [],
  released_at: Moment? = none,
  handovers: List<Moment> = [],
  former_names: Map<Text, Moment> = Map(),
  failing_with: Map<Text, Streak> = Map(),
}

pub ReplicaV1 is store.Row

pub Replica is store.Row {
  version = 2
  fn upgrade(take old: ReplicaV1) -> Replica {
    // No row was both rebuilt and restarted, since each cleared the other's field.
    origin: Origin = match old.rebuilt_from {
      some(source) => :rebuild(source)
      none => if old.was_restarted { :restart } else { :arrival }
    }

    Replica {
      presence: Presence {
        is_held: old.is_held,
        seen_at: old.seen_at,
        released_at: old.released_at,
        first_listed_at: old.first_listed_at,
        silences: old.silences,
      },
      start: Start { at: old.started_at, origin, awaits_report: old.is_just_restarted },
      isolated_at: old.isolated_at,
      exchanges: old.exchanges,
      older_exchanges: old.older_exchanges,
      contents: Contents {
        dated_at: old.last_reported,
        restored_to: old.restored_to,
        restore: old.restore,
        gap: old.gap,
        most_held: old.most_held,
      },
      naming: Naming { former_names: old.former_names, handovers: old.handovers },
      attempts: Attempts {
        is_stuck: old.is_stuck,
        failing_with: old.failing_with,
        failing_partners: old.failing_partners,
        reached_outside_at: old.reached_outside_at,
        failing_outside: old.failing_outside,
      },
    }
  }
}
