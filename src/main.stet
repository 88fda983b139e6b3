// A service that plans herds' moves among paddocks. NOTES.md lists what must always hold.

import cores
import settings
import system
import server/config
import server/http
import server/saved_state
import ./access
import ./calendar
import ./grass_routes
import ./herd_routes
import ./paddock_routes
import ./revision_routes
import ./state { database }
import ./stay_routes
import ./strict_writes { StrictWrites }

fn add_routes(edit router: http.Router<Text>) {
  paddock_routes.add_routes(edit router)
  grass_routes.add_routes(edit router)
  herd_routes.add_routes(edit router)
  stay_routes.add_routes(edit router)
  revision_routes.add_routes(edit router)
  router.health("/healthz", () => true)
}

fn main() {
  system.private_file_modes()  // so that this machine's other users can't read what it saves
  host = settings.host("HOST") else "127.0.0.1"
  port = settings.port("PORT") else 8080
  tokens = access.Tokens.from_settings()
  time_zone = calendar.zone_from_settings()
  http_config = http.Config {
    max_body: 65_536,
    max_kept_response: 4 << 20,  // so that a revision of every stay can be answered again
    staff_role: access.manager_role,
    logged_params: ["id"],
  }

  // Check the settings first, since opening the data may upgrade it, and that can't be undone.
  http_config.validate(host)
  with settings.Given = settings.give(time_zone), saved_state.Store = database.open() {
    cores.each(config.core_count(port), _ => {
      http.serve(
        host,
        port,
        http_config,
        request => tokens.sign_in(request),
        http.coded_errors,
        add_routes,
        store: database.upkeep(),
        order: StrictWrites {
          max_body: http_config.max_body,
          options: [herd_routes.removal_options],
        },
      )
    })
  }
}
