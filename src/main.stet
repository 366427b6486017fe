// A service that compares the packet reports of everyone in a video call, to find where its trouble
// is. NOTES.md lists the rules that must always hold, and README.md says what checks each of them.
import cores
import settings
import system
import server/config
import server/http
import server/saved_state
import server/saved_state_disk
import ./access { Identity }
import ./attaching
import ./backfill
import ./call_faults
import ./enrollment
import ./relay_faults
import ./reporting
import ./results
import ./state { database }
import ./timeline
import ./totals

fn add_routes(edit router: http.Router<Identity>) {
  enrollment.add_routes(edit router)
  reporting.add_routes(edit router)
  attaching.add_routes(edit router)
  timeline.add_routes(edit router)
  call_faults.add_routes(edit router)
  totals.add_routes(edit router)
  relay_faults.add_routes(edit router)
  results.add_jobs(edit router)
  router.health("/healthz", () => true)
}

fn main() {
  system.private_file_modes()  // so that this machine's other users can't read what it saves
  host = settings.host("HOST") else "127.0.0.1"
  port = settings.port("PORT") else 8080
  tokens = access.Tokens.from_settings()
  http_config = http.Config { max_body: 65_536, logged_params: ["call"] }

  // Check the settings first, since opening the data may upgrade it, and that can't be undone.
  http_config.validate(host)
  with saved_state.Store = saved_state_disk.open(database) {
    backfill.queue_old_minutes()
    cores.each(config.core_count(port), _ => {
      http.serve(
        host,
        port,
        http_config,
        request => access.sign_in(tokens, request),
        http.coded_errors,
        add_routes,
        store: database.upkeep(),
      )
    })
  }
}
