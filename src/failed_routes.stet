// The routes on which links last failed. Nobody can try such a route again while it's closed, so
// the link stays failing then.
//
// A route may have hundreds of links, so it's stored once, under a number that they refer to. Its
// hours aren't stored, since an administrator may change those of any link in it.
import ./failures
import ./hours { Hours }
import ./names { Name }
import ./state { Link, State }

// Stores a route, and returns its number. A link that has been removed is passed over.
pub fn add(edit state: State, links: [Name]) -> Int {
  var known = Set<Text>()
  for name in links {
    if state.links.has(name) { known.add(name) }
  }

  number = (state.failed_routes.all().reversed().first()?.key() else 0) + 1
  state.failed_routes.put(number, known.keys())
  number
}

pub fn remove_unused(edit state: State) {
  for number in state.failed_routes.all().keys() {
    if state.links.count_by(it => it.failed_route, number) == 0 {
      state.failed_routes.remove(number)
    }
  }
}

// Says which links of one State are failing. It works out each route's hours only once.
pub type Judge { state: read State, now: Moment, route_hours: Map<Int, Hours> }

pub fn Judge.new(state: State, now: Moment) -> Judge { Judge { state, now, route_hours: Map() } }

pub fn Judge.is_failing(edit self, link: Link) -> Bool {
  failed_at = link.outcomes.blamed_failure() else return false
  failures.is_recent(failed_at, @now) or not @retry_hours(link).has(hours.hour_of(@now))
}

// The hours in which a link isn't failing, once its last failure is no longer recent.
pub fn Judge.retry_hours(edit self, link: Link) -> Hours {
  failed_at = link.outcomes.blamed_failure() else return hours.all_week

  // Servers go on repeating a failure, which mustn't undo saving the link for more than its hour.
  if link.cleared_failure is some(cleared) and failed_at <= cleared { return hours.all_week }

  // A link that was blamed before routes were stored has none, and goes by its own hours.
  var open = link.hours
  if link.failed_route is some(number) {
    open = open.shared_with(@route_hours.get_or_insert_by(number, () => hours_of(@state, number)))
  }

  if open.is_empty() { hours.all_week } else { open }
}

// A link that's now down or removed is passed over, since the others won't be tried with it again.
fn hours_of(state: State, route: Int) -> Hours {
  var open = hours.all_week
  for name in state.failed_routes.get(route) else panic("State.rules keeps a route that's in use") {
    if state.links.get(name) is some(link) and link.is_up { open = open.shared_with(link.hours) }
  }

  open
}
