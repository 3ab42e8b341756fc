// The file servers' one route.
import json { Json }
import server/http { Request }
import server/verbs { Verbs }
import ./access { FileServer }
import ./replica
import ./reports { FolderReports }
import ./state { database }

pub fn add_routes(edit router: http.Router<Text>) { router.write("POST /check-in", answer) }

data CheckIn is Json { folders: FolderReports }

data Instructions is Json { check_in_every_seconds: Int, unknown_folders: List<Text> }

// Repeating a check-in does no harm, and a stored reply would be out of date, so this doesn't use
// `database.write` and its idempotency keys.
fn answer(server: FileServer, request: Request, body: CheckIn) -> Instructions {
  database.change(server.caller, (state, tx) => {
    reports.record(edit state, server.name, body.folders, tx.now)
  })

  database.read(request, state => {
    names = body.folders.map(report => "{report.name}")
    Instructions {
      check_in_every_seconds: replica.check_in_every.seconds(),
      unknown_folders: names.filter(name => not state.folders.has(name)),
    }
  })
}
