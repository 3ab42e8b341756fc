// What it means for each gateway to be the best one.
part of gateways

// If the holder is healthy, its office's gateway outranks it, or is as good and comes no later.
spec fn has_best_gateway(holders: [Holder], gateways: [Size?], position: Int) -> Bool {
  holder = holders.get(position) else return true
  if not holder.is_healthy() { return true }
  best = (gateways.get(holder.office) else none) else return false
  gateway = holders.get(best) else return false
  outranks(gateway, holder) or (best <= position and not outranks(holder, gateway))
}

spec fn is_better(a: Rank, b: Rank) -> Bool {
  match a {
    :on_turn => b is not :on_turn
    :reaching => b is :not_reaching(_)
    :not_reaching(failing) => b is :not_reaching(more) and failing < more
  }
}

// The order without preferences: those that aren't stuck, then by rank, and then by position.
spec fn is_usually_no_later(a: Holder, a_position: Int, b: Holder, b_position: Int) -> Bool {
  (b.is_stuck and not a.is_stuck)
    or (a.is_stuck == b.is_stuck
      and (is_better(a.rank, b.rank) or (a.rank == b.rank and a_position <= b_position)))
}

// Preferences elsewhere never change an office's gateway.
pub proof fn preferences_are_local(office_count: Size, a: [Holder], b: [Holder], office: Size) {
  require office < office_count, a.size == b.size
  require every i, holder in a {
    b[i] == Holder { ..holder, is_preferred: b[i].is_preferred }
      and (holder.office != office or b[i].is_preferred == holder.is_preferred)
  }

  claim if choose_gateways(office_count, a) returns first
      and choose_gateways(office_count, b) returns second {
    first[office] == second[office]
  }
}
