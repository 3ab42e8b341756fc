// The administrators' routes for shared folders.
import error
import json { Json }
import server/http { Request, Response }
import server/verbs { Verbs }
import ./access { Admin }
import ./isolation
import ./names { Name }
import ./replies { Listing, WantedPage }
import ./state { database, Days, Folder, State, TargetMinutes }

pub fn add_routes(edit router: http.Router<Text>) {
  router.read("GET /folders", list)
  router.write("PUT /folders/:name", put)
  router.write("DELETE /folders/:name", remove)
  router.write("POST /folders/:name/restart", restart)
}

// The memory has no default, since a guess that's too long would let deleted files come back.
data FolderSettings is Json {
  deletions_remembered_days: Days,
  target_delay_minutes: TargetMinutes?,
}

data FolderView is Json { name: Text, deletions_remembered_days: Int, target_delay_minutes: Int? }

fn view(name: Str, folder: Folder) -> FolderView {
  Folder { deletions_remembered_days, target_delay_minutes, .. } = folder
  FolderView { name, deletions_remembered_days, target_delay_minutes }
}

fn list(_: Admin, request: Request, wanted: WantedPage) -> Listing<FolderView> {
  database.read(request, state => {
    rows = state.folders.all()
    replies.listing(
      rows.page(wanted.from, wanted.limit, (name, folder) => some(view(name, folder)))
    )
  })
}

fn put(admin: Admin, request: Request, name: Text, settings: FolderSettings) -> Response {
  names.check(name)
  database.write(request, admin, (state, tx) => {
    is_new = not state.folders.has(name)
    FolderSettings { deletions_remembered_days: days, target_delay_minutes } = settings
    folder = save(edit state, name, days, tx.now, target_delay_minutes)
    replies.saved(view(name, folder), is_new)
  })
}

pub fn save(
  edit state: State,
  name: Str,
  days: Days,
  now: Moment,
  target_delay_minutes: TargetMinutes? = none,
) -> Folder {
  var folder = Folder { deletions_remembered_days: days, target_delay_minutes }

  // A longer memory doesn't bring back the deletions that have been forgotten already.
  if state.folders.get(name) is some(was) {
    isolation.isolate_overdue(edit state, name, was, now)
    is_longer = folder.memory() > was.memory()
    folder.forgotten_before = if is_longer { was.remembers_from(now) } else { was.forgotten_before }
  }

  state.folders.put(name, folder)
  folder
}

fn remove(admin: Admin, request: Request, name: Name) -> Response {
  database.write(request, admin, (state, _) => {
    if not state.folders.has(name) { fail error.not_found() }
    if state.replicas.all().under(name).values().any(replica => replica.presence.is_held) {
      fail error.conflict("A server still holds the folder.", code: "folder_held")
    }

    state.folders.remove(name)
    _ = state.replicas.remove_range(:under(name))
    _ = state.successes.remove_range(:under(name))
    http.empty(204)
  })
}

data Restart is Json { server: Name }

fn restart(admin: Admin, request: Request, name: Name, from: Restart) -> Response {
  database.write(request, admin, (state, tx) => {
    isolation.restart(edit state, name, from.server, tx.now)
    http.empty(204)
  })
}
