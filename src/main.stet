// A service that matches self-checkout scans to changes on the bagging scale. NOTES.md lists the
// rules that must always hold, and README.md says what checks each of them.
import cores
import settings
import system
import server/config
import server/http
import server/saved_state
import server/saved_state_disk
import ./access
import ./drafts
import ./lanes
import ./products
import ./replay
import ./sessions
import ./state { database }
import ./stores

// The store ends a long read of its files when it compacts them. So a replay only judges sessions
// in `compute`, which can't read the disk or be called during a read.
claim before replay.compare(_, _, _, _) inside http.Request.compute { true }

fn add_routes(edit router: http.Router<Text>) {
  products.add_routes(edit router)
  stores.add_routes(edit router)
  lanes.add_routes(edit router)
  sessions.add_routes(edit router)
  drafts.add_routes(edit router)
  router.health("/healthz", () => true)
}

fn main() {
  system.private_file_modes()  // so that this machine's other users can't read what it saves
  host = settings.host("HOST") else "127.0.0.1"
  port = settings.port("PORT") else 8080
  staff = access.staff_tokens_from_env()
  http_config = http.Config {
    max_body: 512 << 10,
    logged_params: ["code", "store", "lane", "id", "name"],
  }

  // Check the settings first, since opening the data may upgrade it, and that can't be undone.
  http_config.validate(host)
  with saved_state.Store = saved_state_disk.open(database) {
    cores.each(config.core_count(port), _ => {
      http.serve(
        host,
        port,
        http_config,
        request => access.sign_in(staff, request),
        http.coded_errors,
        add_routes,
        store: database.upkeep(),
      )
    })
  }
}
