// An attachment store that finds abandoned files by comparing applications' inventories with its
// own links. NOTES.md lists what must always hold, and `State.rules` enforces it.

import cores
import error
import settings
import system
import server/attachments
import server/config
import server/http
import server/saved_state
import server/saved_state_disk
import ./access { Credentials }
import ./app_routes
import ./file_routes
import ./inventory_routes
import ./link_routes
import ./orphan_routes
import ./policy { Policy }
import ./privacy
import ./reserve
import ./retention
import ./review_routes
import ./state { database }
import ./sweep
import ./upgrades

const user_quota = attachments.Options {
  max_bytes_per_owner: 100 << 30,
  max_files_per_owner: 1_000_000,
}

fn add_routes(edit router: http.Router<Text>) {
  file_routes.add_routes(edit router)
  link_routes.add_routes(edit router)
  inventory_routes.add_routes(edit router)
  review_routes.add_routes(edit router)
  orphan_routes.add_routes(edit router)
  app_routes.add_routes(edit router)
  sweep.add_job(edit router)
  retention.add_jobs(edit router)
  router.health("/healthz", () => true)
}

// Makes the response for every failure, whichever route it came from.
fn errors(request: http.Request, failure: error.Error) -> http.Response {
  http.coded_errors(request, reserve.with_advice(request, failure))
}

fn main() {
  system.private_file_modes()  // so that this machine's other users can't read what it saves
  host = settings.host("HOST") else "127.0.0.1"
  port = settings.port("PORT") else 8080
  credentials = Credentials.from_settings()
  chosen_policy = Policy.from_settings()
  http_config = http.Config { max_body: 65_536 }

  // Check the settings first, since opening the data may upgrade it, and that can't be undone.
  http_config.validate(host)
  with settings.Given = settings.give(chosen_policy),
      saved_state.Store =
        saved_state_disk.open(database, saved_state.Options { files: user_quota }) {
    upgrades.run(chosen_policy.grace)
    cores.each(config.core_count(port), _ => {
      http.serve(
        host,
        port,
        http_config,
        request => credentials.sign_in(request),
        errors,
        add_routes,
        store: database.upkeep(),
      )
    })
  }
}
