// The administrators' routes for links between offices.
import error
import json { Json }
import server/http { Request, Response }
import server/verbs { Verbs }
import ./access { Admin }
import ./failed_routes { Judge }
import ./hours { Window }
import ./names { Name }
import ./replies { Listing, WantedPage }
import ./state { database, Cost, Link }
import ./times

pub fn add_routes(edit router: http.Router<Text>) {
  router.read("GET /links", list)
  router.write("PUT /links/:name", put)
  router.write("DELETE /links/:name", remove)
}

type Ends = List<Name> where it.size == 2 and it[0] != it[1], "must be two different offices"

// A link without `hours` is always open.
data LinkSettings is Json { offices: Ends, cost: Cost, hours: List<Window>?, is_up: Bool = true }

data LinkView is Json {
  name: Text,
  offices: (Text, Text),
  cost: Int,
  hours: List<Window>,
  is_up: Bool,
  is_failing: Bool,
}

fn view(name: Str, link: Link, is_failing: Bool) -> LinkView {
  LinkView {
    name,
    offices: link.offices,
    cost: link.cost,
    hours: link.hours.windows(),
    is_up: link.is_up,
    is_failing,
  }
}

fn list(_: Admin, request: Request, wanted: WantedPage) -> Listing<LinkView> {
  now = Clock.now()
  database.read(request, state => {
    var judge = Judge.new(state, now)
    rows = state.links.all()
    replies.listing(
      rows.page(
        wanted.from,
        wanted.limit,
        (name, link) => some(view(name, link, judge.is_failing(link))),
      )
    )
  })
}

fn put(admin: Admin, request: Request, name: Text, settings: LinkSettings) -> Response {
  names.check(name)
  link = Link {
    offices: (settings.offices[0], settings.offices[1]),
    cost: settings.cost,
    hours: settings.hours.map(windows => hours.from_windows(windows)) else hours.all_week,
    is_up: settings.is_up,
  }

  database.write(request, admin, (state, _) => {
    was = state.links.get(name)
    cleared_failure = times.later(was?.cleared_failure, was?.outcomes.failed_at)
    state.links.put(name, Link { ..link, cleared_failure })
    replies.saved(view(name, link, is_failing: false), is_new: was is none)
  })
}

fn remove(admin: Admin, request: Request, name: Name) -> Response {
  database.write(request, admin, (state, _) => {
    if not state.links.has(name) { fail error.not_found() }
    state.links.remove(name)
    http.empty(204)
  })
}
