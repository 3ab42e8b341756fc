// The administrators' routes for file servers and their keys.
import codec
import error
import json { Json }
import server/auth
import server/http { Request, Response }
import server/verbs { Verbs }
import ./access { Admin }
import ./names { Name }
import ./recording
import ./replies { Listing, WantedPage }
import ./state { database, Server }

pub fn add_routes(edit router: http.Router<Text>) {
  router.read("GET /servers", list)
  router.write("PUT /servers/:name", put)
  router.write("POST /servers/:name/key", issue_key)
  router.write("DELETE /servers/:name", remove)
}

data ServerSettings is Json { office: Name, is_preferred_gateway: Bool? }

data ServerView {
  name: Text,
  office: Text,
  has_key: Bool,
  checked_in_at: Moment?,
  is_preferred_gateway: Bool,
}

ServerView is Json { writes_null = true }

fn view(name: Str, server: Server) -> ServerView {
  ServerView {
    name,
    office: server.office,
    has_key: server.key_hash is not none,
    checked_in_at: server.checked_in_at,
    is_preferred_gateway: server.is_preferred_gateway,
  }
}

fn list(_: Admin, request: Request, wanted: WantedPage) -> Listing<ServerView> {
  database.read(request, state => {
    rows = state.servers.all()
    replies.listing(
      rows.page(wanted.from, wanted.limit, (name, server) => some(view(name, server)))
    )
  })
}

// Registers a server, or replaces its settings, which may move it to another office.
fn put(admin: Admin, request: Request, name: Text, settings: ServerSettings) -> Response {
  names.check(name)
  database.write(request, admin, (state, _) => {
    is_new = not state.servers.has(name)
    var server = state.servers.get(name) else Server { office: settings.office }
    server.office = settings.office
    server.is_preferred_gateway = settings.is_preferred_gateway else false
    state.servers.put(name, server)
    replies.saved(view(name, server), is_new)
  })
}

// The new key is shown only once, and the old one stops working.
fn issue_key(admin: Admin, request: Request, name: Name) -> Response {
  database.write(request, admin, (state, _) => {
    key = auth.new_token()
    if not state.servers.update(name, server => { server.key_hash = codec.hex(key.hash) }) {
      fail error.not_found()
    }

    http.json(201, json.object().put("server", name).finish()).with_token("key", key)
  })
}

fn remove(admin: Admin, request: Request, name: Name) -> Response {
  database.write(request, admin, (state, tx) => {
    if not state.servers.has(name) { fail error.not_found() }
    recording.release_others(edit state, name, kept: [], tx.now)
    state.servers.remove(name)
    http.empty(204)
  })
}
