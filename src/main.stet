// A service that tracks which credentials vouch for which printer drivers, and shows what would
// stop installing if one were revoked. NOTES.md lists the rules that must always hold, and
// README.md says what checks each of them.

import cores
import settings
import system
import server/config
import server/http
import server/saved_state
import ./access
import ./credentials
import ./files
import ./incidents
import ./models
import ./releases
import ./reports
import ./state { database }
import ./strict
import ./systems

fn add_routes(edit router: http.Router<Text>) {
  // Only an editor may use a route that writes, and only the health check is open to a stranger.
  claim before http.Router.adds(_, route, _) { route.entry is :staff or not route.writes }
  claim before http.Router.adds(_, route, _) {
    route.entry is :staff | :credential or route.text == "GET /healthz"
  }

  credentials.add_routes(edit router)
  systems.add_routes(edit router)
  files.add_routes(edit router)
  models.add_routes(edit router)
  releases.add_routes(edit router)
  incidents.add_routes(edit router)
  reports.add_routes(edit router)
  router.health("/healthz", () => true)
}

fn main() {
  system.private_file_modes()  // so that this machine's other users can't read what it saves
  host = settings.host("HOST") else "127.0.0.1"
  port = settings.port("PORT") else 8080
  tokens = access.tokens_from_env()
  http_config = http.Config {
    max_body: 262_144,
    staff_role: access.editor_role,
    logged_params: ["id"],  // The log shows who changed which record.
  }

  // Check the settings first, since opening the data may upgrade it, and that can't be undone.
  http_config.validate(host)

  // The largest step of a rescue that the quotas allow writes more than the usual 64 MiB.
  with saved_state.Store = database.open(saved_state.Options { max_change_bytes: 128 << 20 }) {
    cores.each(config.core_count(port), _ => {
      http.serve(
        host,
        port,
        http_config,
        request => access.sign_in(tokens, request),
        http.coded_errors,
        add_routes,
        store: database.upkeep(),
        order: strict.NothingIgnored {},
      )
    })
  }
}
