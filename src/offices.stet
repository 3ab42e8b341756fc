// The administrators' routes for offices.
import json { Json }
import server/http { Request, Response }
import server/verbs { Verbs }
import ./access { Admin }
import ./names { Name }
import ./state { database, Office }

pub fn add_routes(edit router: http.Router<Text>) { router.write("PUT /offices/:name", put) }

type Description = Text where it.size <= 1_000
data OfficeSettings is Json { description: Description = "" }
data OfficeView is Json { name: Text, description: Text }

fn view(name: Str, office: Office) -> OfficeView {
  OfficeView { name, description: office.description }
}

fn put(admin: Admin, request: Request, name: Name, settings: OfficeSettings) -> Response {
  database.write(request, admin, (state, _) => {
    status: u16 = if state.offices.has(name) { 200 } else { 201 }
    office = Office { description: settings.description }
    state.offices.put(name, office)
    http.json_of(status, view(name, office))
  })
}
