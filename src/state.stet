// The stored data, and the rules that every change to it has to keep.
import error
import server/saved_state { Tx }
import server/store
import ./access
import ./failures { Outcomes }
import ./hours { Hours }
import ./isolation
import ./replica { clock_tolerance, Replica }

pub const max_offices = 1_000

pub data Office { description: Text }

pub const max_cost = 1_000_000
pub type Cost = Int where 1 <= it <= max_cost

// A link carries traffic both ways between two offices.
pub data Link {
  offices: (Text, Text),
  cost: Cost,
  hours: Hours,
  is_up: Bool,
  outcomes: Outcomes = Outcomes {},
  failed_route: Int? = none,  // The route of the failure in `outcomes`, if it's blamed for it.
  cleared_failure: Moment? = none,  // The last failure that was forgotten by saving it again.
}

pub data LinkIndexes { office: store.Index<Text>, failed_route: store.Index<Int> }

LinkIndexes is store.Indexes<Text, Link> {
  fn add_keys(edit self, _name: Text, link: Link) {
    @office.add(link.offices.0)
    @office.add(link.offices.1)
    if link.failed_route is some(number) { @failed_route.add(number) }
  }
}

// A file server. It can't check in until it has been given a key.
pub data Server {
  office: Text,
  key_hash: Text? = none,
  checked_in_at: Moment? = none,
  is_preferred_gateway: Bool = false,
}

pub data ServerIndexes { office: store.Index<Text>, key_hash: store.Index<Text> }

ServerIndexes is store.Indexes<Text, Server> {
  fn add_keys(edit self, _name: Text, server: Server) {
    @office.add(server.office)
    if server.key_hash is some(hash) { @key_hash.add_unique(hash) }
  }
}

pub type Days = Int where 1 <= it <= 3_650
pub type TargetMinutes = Int where 30 <= it <= 525_600

// Deletions from before `forgotten_before` were already gone when its memory was last lengthened.
pub data Folder {
  deletions_remembered_days: Days,
  forgotten_before: Moment? = none,
  target_delay_minutes: TargetMinutes? = none,
}

pub fn Folder.memory(self) -> Duration { 24h * @deletions_remembered_days }

// How soon its changes should arrive.
pub fn Folder.target(self) -> Duration {
  claim result <= 12h * @deletions_remembered_days
  claim if @target_delay_minutes is some(minutes) { result <= 1m * minutes }

  longest = @memory() / 2
  if @target_delay_minutes is some(minutes) { min(1m * minutes, longest) } else { longest }
}

// A copy from before this time may have files whose deletions have been forgotten.
pub fn Folder.remembers_from(self, now: Moment) -> Moment {
  since = now - @memory()
  max(@forgotten_before else since, since)
}

// `holder` finds the replicas that a server holds now.
pub data ReplicaIndexes { holder: store.Index<Text> }

ReplicaIndexes is store.Indexes<(Text, Text), Replica> {
  fn add_keys(edit self, key: (Text, Text), replica: Replica) {
    if replica.presence.is_held { @holder.add(key.1) }
  }
}

// `route` is a fingerprint of the links that it was first reported with, if they're known.
pub data Success { at: Moment, route: u64? }

// The newest success that one server has reported with each partner, for one folder.
pub type Successes = Map<Text, Success>

pub data SuccessIndexes { server: store.Index<Text> }

SuccessIndexes is store.Indexes<(Text, Text), Successes> {
  fn add_keys(edit self, key: (Text, Text), _successes: Successes) { @server.add(key.1) }
}

// The key of a replica and of its successes is the folder and the server, and a failed route's is a
// number. Every other key is the name of the thing.
pub type State {
  pub offices: store.Table<Text, Office> = store.Table(),
  pub links: store.Table<Text, Link, store.InMemory, LinkIndexes> = store.Table(),
  pub servers: store.Table<Text, Server, store.InMemory, ServerIndexes> = store.Table(),
  pub folders: store.Table<Text, Folder> = store.Table(),
  pub replicas: store.Table<(Text, Text), Replica, store.InMemory, ReplicaIndexes> = store.Table(),
  pub failed_routes: store.Table<Int, List<Text>> = store.Table(),  // Each lists its links.
  pub successes: store.Table<(Text, Text), Successes, store.InMemory, SuccessIndexes> =
    store.Table(),
}

pub State is store.Tables

pub const database = saved_state.Database<State>.new()

pub State is saved_state.Stored {
  // A key that was replaced or removed after its request began can't save anything.
  fn check_caller(self, user: saved_state.AppUser, _now: Moment) {
    hash = user.key_hash else return
    if @servers.find(it => it.key_hash, hash) is none { fail error.new(401, code: "key_revoked") }
  }

  fn rules(before: State, after: State, edit tx: Tx) {
    // A new table won't compile until it's listed here.
    State { offices, links, servers, folders, replicas, failed_routes, successes: _ } = after

    tx.guard_rule(
      "few enough offices",
      offices.size() <= max_offices,
      message: "The limit is 1,000 offices.",
    )
    tx.guard_rule("few enough links", links.size() <= 5_000, message: "The limit is 5,000 links.")
    tx.guard_rule(
      "few enough servers",
      servers.size() <= 2_000,
      message: "The limit is 2,000 servers.",
    )

    tx.guard_rule(
      "few enough folders",
      folders.size() <= 1_000,
      message: "The limit is 1,000 folders.",
    )

    isolation_lasts = replicas.all_changes(before.replicas, (key, old_row, new_row) => {
      was = old_row else return true
      replica = new_row else return not folders.has(key.0)
      if replica.isolated_at is some(at) { return at >= min(was.isolated_at else tx.now, tx.now) }

      not starts_again(before, key.0, was, replica, tx.now)
        or is_rebuild(before, after, key, was, replica, tx)
        or is_restart(before, after, key, replica, tx)
    })

    tx.guard_rule("an isolation lasts until a rebuild or a restart", isolation_lasts)

    silence_counts = folders.all_changes(before.folders, (name, was, _) => {
      memory = was?.memory() else return true
      replicas.all()
        .under(name)
        .values()
        .all(it => it.is_isolated() or tx.now <= it.present_at() + memory)
    })

    tx.guard_rule("a longer memory doesn't excuse a silence", silence_counts)

    stays_forgotten = folders.all_changes(before.folders, (_, old_row, new_row) => {
      was = old_row else return true
      folder = new_row else return true
      folder.remembers_from(tx.now) >= was.remembers_from(tx.now)
    })

    tx.guard_rule("a forgotten deletion stays forgotten", stays_forgotten)

    holders_exist = replicas.all_changes(before.replicas, ((folder, server), _, replica) => {
      replica?.presence.is_held != true or (folders.has(folder) and servers.has(server))
    })

    holders_stay = servers.all_changes(before.servers, (name, _, server) => {
      server is not none or replicas.count_by(it => it.holder, name) == 0
    })

    tx.guard_rule("only a registered server holds a folder", holders_exist and holders_stay)

    ends_exist = links.all_new_values(
      before.links,
      link => link.offices,
      ((a, b)) => { offices.has(a) and offices.has(b) },
    )

    tx.guard_rule("a link's offices exist", ends_exist, message: "There's no such office.")

    routes_exist = links.all_new_values(
      before.links,
      link => link.failed_route,
      route => route is none or (route is some(number) and failed_routes.has(number)),
    )

    routes_stay = failed_routes.all_changes(before.failed_routes, (number, _, route) => {
      route is not none or links.count_by(it => it.failed_route, number) == 0
    })

    tx.guard_rule("a link's failed route is stored", routes_exist and routes_stay)

    home_exists = servers.all_new_values(before.servers, it => it.office, name => offices.has(name))
    tx.guard_rule("a server's office exists", home_exists, message: "There's no such office.")

    none_in_use = offices.all_changes(before.offices, (name, _, office) => {
      office is not none
        or links.count_by(it => it.office, name) + servers.count_by(it => it.office, name) == 0
    })

    tx.guard_rule(
      "an office in use stays",
      none_in_use,
      message: "The office still has links or servers.",
    )
  }
}

// Whether a replica that isn't isolated now has been let off an isolation or an absence.
fn starts_again(before: State, folder: Str, was: Replica, replica: Replica, now: Moment) -> Bool {
  was_silent =
    before.folders.get(folder) is some(settings) and now > was.present_at() + settings.memory()
  was.is_isolated()
    or replica.start.at != was.start.at
    or (replica.start.awaits_report and not was.start.awaits_report)
    or (was_silent and replica.present_at() != was.present_at())
}

// The server itself reports a recent copy, made after its isolation from another that's a source.
fn is_rebuild(
  before: State,
  after: State,
  key: (Text, Text),
  was: Replica,
  replica: Replica,
  tx: Tx,
) -> Bool {
  (folder, server) = key
  settings = after.folders.get(folder) else return false
  :rebuild(from) = replica.start.origin else return false
  at = replica.start.at
  tx.user_id == access.id_of(server)
    and from != server
    and was_source_at(before, folder, from, at)
    and was_source_at(after, folder, from, at)
    and min(was.isolated_at else tx.now, tx.now) < at
    and settings.remembers_from(tx.now) <= at <= tx.now + clock_tolerance
}

fn was_source_at(state: State, folder: Str, server: Str, at: Moment) -> Bool {
  source = state.replicas.get((folder, server)) else return false
  not source.is_isolated() and source.start.at <= at
}

// An administrator makes one holder the only source of a folder that had none.
fn is_restart(before: State, after: State, key: (Text, Text), replica: Replica, tx: Tx) -> Bool {
  (folder, server) = key
  settings = before.folders.get(folder) else return false
  if tx.role != access.admin_role or not replica.presence.is_held or replica.start.at != tx.now {
    return false
  }

  for it in isolation.deadlines_of(before, folder, settings, tx.now).all() {
    if it.replica.presence.is_held and not it.is_isolated_by(tx.now) { return false }
  }

  isolation.replicas_of(after, folder).all(((other, it)) => other == server or it.is_isolated())
}
