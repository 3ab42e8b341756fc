// What administrators see: each folder's plan, how slow it can be, and which offices are cut off.
import error
import json { Json }
import server/http { Request }
import server/verbs { Verbs }
import ./access { Admin }
import ./choice { Choice, Routing }
import ./cut_off { Join, Member, Reason }
import ./hours { Window }
import ./names { Name }
import ./plan { Plan, Status }
import ./replies { WantedPage }
import ./state { database, Folder, State, TargetMinutes }
import ./topology { Topology }

pub fn add_routes(edit router: http.Router<Text>) {
  router.with(http.Options { time_limit: 120s }, group => {
    group.read("GET /status", show_status)
    group.read("GET /folders/:name/plan", show_plan)
  })
}

data CutOffView is Json { office: Text, reason: Reason }

data FailingExchange is Json { server: Text, partner: Text }

// `worst_delay_minutes` is null if a change may never reach some healthy holder, or none is.
data Summary {
  name: Text,
  worst_delay_minutes: Int?,
  cut_off: List<CutOffView>,
  failing_exchanges: List<FailingExchange>,
  healthy: Int,
  offline: Int,
  isolated: Int,
  target_minutes: Int,
  routing: Routing,
  cost: Int,
  cheapest_cost: Int,
  meets_target: Bool,
}

Summary is Json { writes_null = true }

// This `cut_off` goes by the links alone, whichever folders the offices hold.
data StatusView { cut_off: List<CutOffView>, folders: List<Summary>, next: Text? }
StatusView is Json { writes_null = true }

// A Bool would also take words such as "1" and "on".
type TrueOrFalse = Text where it == "true" or it == "false", "has to be true or false"

data StatusFilter { late: TrueOrFalse = "false" }
StatusFilter is http.Query { null_is_none = false }

fn show_status(_: Admin, request: Request, wanted: WantedPage, filter: StatusFilter) -> StatusView {
  now = Clock.now()
  database.read(request, state => {
    topology = Topology.new(state, now)
    page = state.folders.all().page(wanted.from, wanted.limit, (name, folder) => {
      summary = summarize(state, topology, name, topology.plan_for(state, name, folder, now))
      if filter.late == "true" and summary.meets_target { none } else { some(summary) }
    })

    StatusView { cut_off: cut_off_by_links(topology), folders: page.items, next: page.next }
  })
}

fn cut_off_by_links(topology: Topology) -> List<CutOffView> {
  offices: List<Size> = List.filled_by(topology.offices.size, office => office)
  joins = topology.network.span(topology.weights(tolerated_wait: forever), offices, []).routes
    .map(route => {
      Join { a: route.from, b: route.to, is_failing: topology.has_failing(route.links) }
    })

  cut_off_views(topology, offices.map(office => Member { office, weight: 1 }), joins)
}

fn cut_off_views(topology: Topology, members: [Member], joins: [Join]) -> List<CutOffView> {
  found = cut_off.find(members, joins)
  found.map(it => CutOffView { office: topology.offices[it.office], reason: it.reason })
}

fn is_failing_with(state: State, folder: Str, server: Str, partner: Str) -> Bool {
  state.replicas.get((folder, server)) is some(replica)
    and replica.attempts.failing_with.has(partner)
}

fn failing_exchanges(state: State, folder: Str, plan: Plan) -> List<FailingExchange> {
  claim if result.is_empty() {
    every (a, b) in plan.partnerships() {
      not is_failing_with(state, folder, a, b) and not is_failing_with(state, folder, b, a)
    }
  }

  var failing = List<FailingExchange>()
  for connection in plan.connections {
    (from, to) = (plan.holders[connection.from], plan.holders[connection.to])
    if to.is_isolated { continue }
    if is_failing_with(state, folder, from.server, to.server) {
      failing.push(FailingExchange { server: from.server, partner: to.server })
    }

    if is_failing_with(state, folder, to.server, from.server) {
      failing.push(FailingExchange { server: to.server, partner: from.server })
    }
  }

  failing.sorted_by(it => (it.server[..], it.partner[..]))
}

fn summarize(state: State, topology: Topology, name: Str, chosen: Choice) -> Summary {
  // A folder is only shown as meeting its target if nobody is cut off or waits longer.
  claim if result.meets_target {
    result.cut_off.is_empty()
      and chosen.delay <= chosen.target
      and result.worst_delay_minutes is some(minutes)
      and minutes <= result.target_minutes
  }

  // Nor while either of two partners is on record as failing with the other.
  claim if result.meets_target {
    every (a, b) in chosen.plan.partnerships() {
      not is_failing_with(state, name, a, b) and not is_failing_with(state, name, b, a)
    }
  }

  // A delay is only shown if some holder could pass a change on, or nobody holds the folder.
  claim if result.worst_delay_minutes is not none {
    chosen.plan.holders.is_empty() or chosen.plan.holders.any(holder => holder.is_healthy())
  }

  plan = chosen.plan
  var healthy_by_office = Map<Size, Size>()
  for holder in plan.holders {
    healthy_by_office.get_or_insert(holder.office, 0) += if holder.is_healthy() { 1 } else { 0 }
  }

  members = healthy_by_office.map((office, weight) => {
    Member { office, weight, is_stuck: plan.is_stuck_office(office) }
  })

  two_way = plan.connections.filter(connection => plan.holders[connection.to].is_healthy())
  joins = two_way.map(connection => Join {
    a: plan.holders[connection.from].office,
    b: plan.holders[connection.to].office,
    is_failing: topology.has_failing(connection.links),
  })

  cut_off = cut_off_views(topology, members.sorted_by(member => member.office), joins)

  has_no_source = not plan.holders.is_empty() and not plan.holders.any(it => it.is_healthy())
  is_whole = not has_no_source and cut_off.all(office => office.reason is :no_healthy_holder)
  failing = failing_exchanges(state, name, plan)
  meets_target =
    is_whole and cut_off.is_empty() and failing.is_empty() and chosen.delay <= chosen.target
  Summary {
    name,
    worst_delay_minutes: if is_whole { chosen.delay.seconds() / 60 } else { none },
    cut_off,
    failing_exchanges: failing,
    healthy: plan.holders.count(holder => holder.status() is :healthy),
    offline: plan.holders.count(holder => holder.status() is :offline),
    isolated: plan.holders.count(holder => holder.status() is :isolated),
    target_minutes: chosen.target.seconds() / 60,
    routing: chosen.routing,
    cost: topology.cost_of_tree(plan),
    cheapest_cost: chosen.cheapest_cost,
    meets_target,
  }
}

// `isolated_after` is left out once the holder is isolated.
data HolderView is Json {
  server: Text,
  office: Text,
  status: Status,
  is_gateway: Bool,
  is_stuck: Bool,
  isolated_after: Moment?,
}

data ConnectionView is Json {
  from: Text,
  to: Text,
  is_one_way: Bool,
  links: List<Text>,
  cost: Int,
  hours: List<Window>,
}

data PlanView is Json {
  summary: Summary,
  holders: List<HolderView>,
  connections: List<ConnectionView>,
}

// A target to try in place of the one that's saved.
data Preview { target_delay_minutes: TargetMinutes? }
Preview is http.Query { null_is_none = false }

fn show_plan(_: Admin, request: Request, name: Name, preview: Preview) -> PlanView {
  now = Clock.now()
  database.read(request, state => {
    saved = error.found(state.folders.get(name))
    target_delay_minutes = preview.target_delay_minutes else saved.target_delay_minutes
    folder = Folder { ..saved, target_delay_minutes }
    topology = Topology.new(state, now)
    plan_view(state, topology, name, topology.plan_for(state, name, folder, now))
  })
}

fn plan_view(state: State, topology: Topology, name: Str, chosen: Choice) -> PlanView {
  plan = chosen.plan
  holders = List.filled_by(plan.holders.size, position => {
    holder = plan.holders[position]
    HolderView {
      server: holder.server,
      office: topology.offices[holder.office],
      status: holder.status(),
      is_gateway: plan.is_gateway(position),
      is_stuck: holder.is_stuck,
      isolated_after: if holder.is_isolated { none } else { holder.deadline },
    }
  })

  connections = plan.connections.map(connection => ConnectionView {
    from: plan.holders[connection.from].server,
    to: plan.holders[connection.to].server,
    is_one_way: plan.holders[connection.to].is_isolated,
    links: topology.names_of(connection.links),
    cost: topology.cost_of(connection.links),
    hours: connection.hours.windows(),
  })

  PlanView { summary: summarize(state, topology, name, chosen), holders, connections }
}
