// The file servers' one route.
import json { Json }
import server/http { Request }
import server/verbs { Verbs }
import ./access { FileServer }
import ./instructions { Instructions }
import ./recording
import ./reports { FolderReports }
import ./state { database }

pub fn add_routes(edit router: http.Router<Text>) {
  // The largest report is from a hub that exchanges 100 folders with every other server.
  limits = http.Options { max_body: 48 << 20, memory: 512 << 20, cpu: 5s, time_limit: 120s }
  router.with(limits, group => group.write("POST /check-in", answer))
}

data CheckIn is Json { folders: FolderReports }

// Repeating a check-in does no harm, and a stored reply would be out of date, so this doesn't use
// `database.write` and its idempotency keys. Planning comes after the change, so that it holds up
// no other writer.
fn answer(server: FileServer, request: Request, body: CheckIn) -> Instructions {
  now = database.change(server.caller, (state, tx) => {
    recording.record(edit state, server.name, body.folders, tx.now)
    tx.now
  })

  folders = body.folders.map(report => "{report.name}")
  database.read(request, state => instructions.for_server(state, server.name, folders, now))
}
