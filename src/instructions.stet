// What a server is told when it checks in.
import json { Json }
import ./hours { Window }
import ./isolation { holds }
import ./plan { is_listed, Direction, Holder, Partner, Plan, Status }
import ./replica
import ./state { State }
import ./topology { Topology }

pub data Instructions is Json {
  check_in_every_seconds: Int,
  folders: List<Assignment>,
  unknown_folders: List<Text>,
}

// The server has to stop using these partners at `valid_until`, unless it's told them again.
pub data Assignment is Json {
  name: Text,
  status: Status,
  is_gateway: Bool,
  valid_until: Moment,
  partners: List<PartnerView>,
}

pub data PartnerView is Json {
  server: Text,
  office: Text,
  direction: Direction,
  links: List<Text>,
  cost: Int,
  hours: List<Window>,
}

// `folders` are those that the server listed.
pub fn for_server(state: State, server: Str, folders: [Text], now: Moment) -> Instructions {
  // For each folder that it holds, it's told its part of the plan.
  claim if Topology.new(state, now) returns topology {
    every folder in folders {
      if state.folders.row(folder) is some(settings)
          and holds(state, folder, server)
          and topology.plan_for(state, folder, settings, now) returns chosen {
        any given in result.folders {
          given.name == folder and is_part_of(chosen.plan, server, given)
        }
      }
    }
  }

  topology = Topology.new(state, now)
  Instructions {
    check_in_every_seconds: replica.check_in_every.seconds(),
    folders: folders.filter_map(folder => assignment(state, topology, folder, server, now)),
    unknown_folders: folders.filter(folder => not state.folders.has(folder)),
  }
}

// The list has the server's status, and everyone with whom the plan has it exchange both ways.
spec fn is_part_of(plan: Plan, server: Str, given: Assignment) -> Bool {
  (any holder in plan.holders { holder.server == server and holder.status() == given.status })
    and every (a, b) in plan.partnerships() {
      (a != server or has_partner(given.partners, b))
        and (b != server or has_partner(given.partners, a))
    }
}

spec fn has_partner(partners: [PartnerView], server: Str) -> Bool {
  any partner in partners { partner.server == server and partner.direction is :both }
}

// It isn't isolated, and has been present since the oldest deletion that's remembered.
spec fn may_be_source(state: State, folder: Str, server: Str, at: Moment) -> Bool {
  state.folders.row(folder) is some(settings)
    and state.replicas.row((folder, server)) is some(replica)
    and replica.isolated_at is none
    and at <= replica.present_at() + 24h * settings.deletions_remembered_days
}

// Returns none if the server doesn't hold the folder.
fn assignment(
  state: State,
  topology: Topology,
  folder: Str,
  server: Str,
  now: Moment,
) -> Assignment? {
  claim if state.folders.row(folder) is some(settings)
      and holds(state, folder, server)
      and topology.plan_for(state, folder, settings, now) returns chosen {
    result is some(given) and is_part_of(chosen.plan, server, given)
  }

  // Partners always both hold the folder.
  claim if result is some(given) {
    given.name == folder
      and holds(state, folder, server)
      and every partner in given.partners { holds(state, folder, partner.server) }
  }

  // Whichever of the two sends changes may be a source for as long as the list is valid.
  claim if result is some(given) {
    now <= given.valid_until and every partner in given.partners {
      (partner.direction is :send
          or may_be_source(state, folder, partner.server, given.valid_until))
        and (partner.direction is :receive
          or may_be_source(state, folder, server, given.valid_until))
    }
  }

  // Two that have been apart for longer than deletions are remembered never exchange both ways.
  claim if result is some(given) and state.folders.row(folder) is some(settings) {
    every partner in given.partners {
      if isolation.are_apart(
        state,
        folder,
        server,
        partner.server,
        now - 24h * settings.deletions_remembered_days,
      ) {
        partner.direction is not :both
      }
    }
  }

  plan = topology.plan_for(state, folder, try state.folders.get(folder), now).plan
  position = try plan.holders.find_where(holder => holder.server == server)
  partners = plan.partners_of(position)
  views = partners.map(partner => view(topology, partner))
  proof lists_its_partnerships(plan, position, partners, views)
  Assignment {
    name: folder,
    status: plan.holders[position].status(),
    is_gateway: plan.is_gateway(position),
    valid_until: valid_until(plan.holders[position], partners, now),
    partners: views,
  }
}

// A list runs out before the server, or any source in it, could pass its deadline.
fn valid_until(server: Holder, partners: [Partner], now: Moment) -> Moment {
  proved require server.is_isolated or now <= server.deadline
  proved require every it in partners { it.holder.is_isolated or now <= it.holder.deadline }
  claim now <= result
  claim server.is_isolated or result <= server.deadline
  claim every partner in partners {
    partner.holder.is_isolated or result <= partner.holder.deadline
  }

  var until = now + replica.offline_after
  if not server.is_isolated { until = min(until, server.deadline) }
  for Partner { holder, .. } in partners {
    if not holder.is_isolated { until = min(until, holder.deadline) }
  }

  until
}

fn view(topology: Topology, partner: Partner) -> PartnerView {
  claim result.server == partner.holder.server and result.direction == partner.direction

  PartnerView {
    server: partner.holder.server,
    office: topology.offices[partner.holder.office],
    direction: partner.direction,
    links: topology.names_of(partner.links),
    cost: topology.cost_of(partner.links),
    hours: partner.hours.windows(),
  }
}

proof fn lists_its_partnerships(
  plan: Plan,
  position: Size,
  partners: [Partner],
  views: [PartnerView],
) {
  require position < plan.holders.size, plan.holders.all_distinct(holder => holder.server)
  require every connection in plan.connections {
    is_listed(plan.holders, connection, position, partners)
  }

  require views.size == partners.size
  require every i, it in partners {
    views[i].server == it.holder.server and views[i].direction == it.direction
  }

  spec server = plan.holders[position].server
  claim every (a, b) in plan.partnerships() {
    (a != server or has_partner(views, b)) and (b != server or has_partner(views, a))
  }
}
