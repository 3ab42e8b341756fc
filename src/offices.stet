// The administrators' routes for offices.
import error
import json { Json }
import server/http { Request, Response }
import server/verbs { Verbs }
import ./access { Admin }
import ./names { Name }
import ./replies { Listing, WantedPage }
import ./state { database, Office }

pub fn add_routes(edit router: http.Router<Text>) {
  router.read("GET /offices", list)
  router.write("PUT /offices/:name", put)
  router.write("DELETE /offices/:name", remove)
}

type Description = Text where it.size <= 1_000
data OfficeSettings is Json { description: Description = "" }
data OfficeView is Json { name: Text, description: Text }

fn view(name: Str, office: Office) -> OfficeView {
  OfficeView { name, description: office.description }
}

fn list(_: Admin, request: Request, wanted: WantedPage) -> Listing<OfficeView> {
  database.read(request, state => {
    rows = state.offices.all()
    replies.listing(
      rows.page(wanted.from, wanted.limit, (name, office) => some(view(name, office)))
    )
  })
}

fn put(admin: Admin, request: Request, name: Text, settings: OfficeSettings) -> Response {
  names.check(name)
  database.write(request, admin, (state, _) => {
    is_new = not state.offices.has(name)
    office = Office { description: settings.description }
    state.offices.put(name, office)
    replies.saved(view(name, office), is_new)
  })
}

fn remove(admin: Admin, request: Request, name: Name) -> Response {
  database.write(request, admin, (state, _) => {
    if not state.offices.has(name) { fail error.not_found() }
    state.offices.remove(name)
    http.empty(204)
  })
}
