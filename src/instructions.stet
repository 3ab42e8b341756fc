// What a server is told when it checks in.
import json { Json }
import ./hours { Window }
import ./plan { Direction, Partner, Status }
import ./replica
import ./state { State }
import ./topology { Topology }

pub data Instructions is Json {
  check_in_every_seconds: Int,
  folders: List<Assignment>,
  unknown_folders: List<Text>,
}

// The server has to stop using these partners at `valid_until`, unless it's told them again.
pub data Assignment is Json {
  name: Text,
  status: Status,
  is_gateway: Bool,
  valid_until: Moment,
  partners: List<PartnerView>,
}

pub data PartnerView is Json {
  server: Text,
  office: Text,
  direction: Direction,
  links: List<Text>,
  cost: Int,
  hours: List<Window>,
}

// `folders` are those that the server listed.
pub fn for_server(state: State, server: Str, folders: [Text], now: Moment) -> Instructions {
  topology = Topology.new(state, now)
  Instructions {
    check_in_every_seconds: replica.check_in_every.seconds(),
    folders: folders.filter_map(folder => assignment(state, topology, folder, server, now)),
    unknown_folders: folders.filter(folder => not state.folders.has(folder)),
  }
}

// Returns none if the server doesn't hold the folder.
fn assignment(
  state: State,
  topology: Topology,
  folder: Str,
  server: Str,
  now: Moment,
) -> Assignment? {
  plan = topology.plan_for(state, folder, try state.folders.get(folder), now)
  position = try plan.holders.find_where(holder => holder.server == server)
  partners = plan.partners_of(position)

  // The list runs out before any source in it could pass its deadline.
  var valid_until = now + replica.offline_after
  for holder in partners.map(partner => partner.holder) + [plan.holders[position]] {
    if not holder.is_isolated { valid_until = min(valid_until, holder.deadline) }
  }

  Assignment {
    name: folder,
    status: plan.holders[position].status(),
    is_gateway: plan.is_gateway(position),
    valid_until,
    partners: partners.map(partner => view(topology, partner)),
  }
}

fn view(topology: Topology, partner: Partner) -> PartnerView {
  PartnerView {
    server: partner.holder.server,
    office: topology.offices[partner.holder.office],
    direction: partner.direction,
    links: topology.names_of(partner.links),
    cost: topology.cost_of(partner.links),
    hours: partner.hours.windows(),
  }
}
