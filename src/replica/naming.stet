// The names that a copy has had, and the copies that have had its name. src/renames.stet finds
// them.
part of replica

pub data Naming {
  former_names: Map<Text, Moment> = Map(),  // With its last meeting under each.
  handovers: List<Moment> = [],  // When its name was first listed for another copy, in order.
}

pub fn Replica.refers_to(self, name: Str) -> Bool {
  @exchanges.has(name) or @naming.former_names.has(name) or @start.is_rebuild_from(name)
}

// The copy that it knew by that name has been moved to another row.
pub fn Replica.redirect(edit self, name: Str, to: Str) {
  if @exchanges.swap_remove(name) is some(at) { @exchanges[to] = at }
  if @naming.former_names.swap_remove(name) is some(at) { @naming.former_names[to] = at }
  if @start.is_rebuild_from(name) { @start.origin = :rebuild(to) }
}

// Its name now stands for another copy, which has met nobody yet and has nothing to vouch with.
pub fn Replica.hand_over(edit self, now: Moment) {
  self = Replica {
    presence: Presence {
      is_held: @presence.is_held,
      seen_at: now,
      first_listed_at: @first_listing(),
    },
    start: Start { at: @start.at },
    isolated_at: @isolated_at,
    contents: Contents { dated_at: @contents.dated_at, gap: Gap { from: none, until: now } },
    naming: Naming { handovers: @naming.handovers + [now] },
  }
}
