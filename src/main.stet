// A service that reserves extra green time for timetabled buses. NOTES.md lists the rules that must
// always hold, and README.md says what checks each of them.

import cores
import semaphore
import settings
import system
import server/auth
import server/config
import server/http
import server/jobs
import server/members
import server/saved_state
import ./api/accounts
import ./api/clock_check
import ./api/departures
import ./api/junctions
import ./api/queue
import ./api/reports
import ./api/routes
import ./api/signal_plans
import ./api/staff
import ./api/unsaved
import ./state { admin_role, database }
import ./history

fn add_routes(edit router: http.Router<Text>) {
  accounts.add_routes(edit router)
  staff.add_routes(edit router)
  clock_check.add_routes(edit router)
  junctions.add_routes(edit router)
  routes.add_routes(edit router)
  departures.add_routes(edit router)
  reports.add_routes(edit router)
  signal_plans.add_routes(edit router)
  router.background(
    () => jobs.every(database, "sweep", 10m, (state, _) => history.sweep(edit state))
  )
  router.background(unsaved.settle_doubts)
  router.health("/healthz", () => true)
}

fn sign_in(request: http.SignInRequest) -> auth.SignIn<Text> {
  members.identify_caller(request, database.members())
}

// HOSTS lists the names that the server answers to, and DATA is the folder for its data.
fn main() {
  system.private_file_modes()  // so that this machine's other users can't read what it saves
  host = settings.host("HOST") else "127.0.0.1"
  port = settings.port("PORT") else 8080

  http_config = http.Config { max_body: 65_536, staff_role: admin_role, logged_params: ["id"] }

  // Check the settings first, since opening the data may upgrade it, and that can't be undone.
  http_config.validate(host)
  with saved_state.Store = database.open(),
      unsaved.Changes = unsaved.Unsaved(),
      queue.Front = semaphore.Semaphore.new(1) {
    members.add_admin_from_env("ADMIN_NAME", "ADMIN_PASSWORD", database, admin_role)
    cores.each(config.core_count(port), _ => {
      http.serve(
        host,
        port,
        http_config,
        sign_in,
        http.coded_errors,
        add_routes,
        store: database.upkeep(),
      )
    })
  }
}
