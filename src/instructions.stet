// What a server is told when it checks in.
import json { Json }
import ./hours { Window }
import ./plan { Partner }
import ./replica
import ./state { State }
import ./topology { Topology }

pub data Instructions is Json {
  check_in_every_seconds: Int,
  folders: List<Assignment>,
  unknown_folders: List<Text>,
}

// The server has to stop using these partners at `valid_until`, unless it's told them again.
pub data Assignment is Json {
  name: Text,
  is_gateway: Bool,
  valid_until: Moment,
  partners: List<PartnerView>,
}

pub data PartnerView is Json {
  server: Text,
  office: Text,
  links: List<Text>,
  cost: Int,
  hours: List<Window>,
}

// `folders` are those that the server listed.
pub fn for_server(state: State, server: Str, folders: [Text], now: Moment) -> Instructions {
  topology = Topology.new(state)
  Instructions {
    check_in_every_seconds: replica.check_in_every.seconds(),
    folders: folders.filter_map(folder => assignment(state, topology, folder, server, now)),
    unknown_folders: folders.filter(folder => not state.folders.has(folder)),
  }
}

// Returns none if the server doesn't hold the folder.
fn assignment(
  state: State,
  topology: Topology,
  folder: Str,
  server: Str,
  now: Moment,
) -> Assignment? {
  plan = topology.plan_for(state, folder, now)
  position = try plan.holders.find_where(holder => holder.server == server)
  Assignment {
    name: folder,
    is_gateway: plan.is_gateway(position),
    valid_until: now + replica.offline_after,
    partners: plan.partners_of(position).map(partner => view(topology, partner)),
  }
}

fn view(topology: Topology, partner: Partner) -> PartnerView {
  PartnerView {
    server: partner.holder.server,
    office: topology.offices[partner.holder.office],
    links: topology.names_of(partner.links),
    cost: topology.cost_of(partner.links),
    hours: partner.hours.windows(),
  }
}
