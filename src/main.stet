// An HTTP service that tells file servers whom to synchronize with. NOTES.md lists the rules that
// must always hold.

import cores
import settings
import system
import server/config
import server/http
import server/saved_state
import ./access
import ./check_in
import ./folders
import ./links
import ./offices
import ./servers
import ./status
import ./state { database }

fn add_routes(edit router: http.Router<Text>) {
  offices.add_routes(edit router)
  links.add_routes(edit router)
  servers.add_routes(edit router)
  folders.add_routes(edit router)
  check_in.add_routes(edit router)
  status.add_routes(edit router)
  router.health("/healthz", () => true)
}

pub fn main() {
  system.private_file_modes()  // so that this machine's other users can't read what it saves
  host = settings.host("HOST") else "127.0.0.1"
  port = settings.port("PORT") else 8080
  admins = config.tokens_from_env("ADMIN_TOKENS")
  http_config = http.Config {
    max_body: 65_536,
    staff_role: access.admin_role,
    logged_params: ["name"],
  }

  // Check the settings first, since opening the data may upgrade it, and that can't be undone.
  http_config.validate(host)

  // A restore, or a name that's handed over, can change every holder's row of 100 folders.
  with saved_state.Store = database.open(saved_state.Options { max_change_bytes: 256 << 20 }) {
    cores.each(config.core_count(port), _ => {
      http.serve(
        host,
        port,
        http_config,
        request => access.sign_in(admins, request),
        http.coded_errors,
        add_routes,
        store: database.upkeep(),
      )
    })
  }
}
