// A service that checks radio tests against a laboratory's permitted airtime. NOTES.md lists the
// rules that must always hold, and README.md says what checks each of them.

import cores
import settings
import system
import server/auth
import server/config
import server/http
import server/members
import server/saved_state
import ./accounts
import ./band_routes
import ./site_routes
import ./state { database, officer_role }
import ./test_routes

// Rule 9 rests on this, and package.stet rules out the other ways to lose an officer.
claim never uses members.disable except [accounts.shut_out]

fn add_routes(edit router: http.Router<Text>) {
  accounts.add_routes(edit router)
  router.health("/healthz", () => true)

  // These have room to check and search the largest schedule that the quotas allow. It's the
  // quotas that keep a change short, so a search may compute for all of its time limit.
  router.with(http.Options { cpu: 60s, memory: 1 << 30, time_limit: 60s }, group => {
    band_routes.add_routes(edit group)
    site_routes.add_routes(edit group)
    test_routes.add_routes(edit group)
  })
}

fn sign_in(request: http.SignInRequest) -> auth.SignIn<Text> {
  members.identify_caller(request, database.members())
}

fn main() {
  system.private_file_modes()  // so that this machine's other users can't read what it saves
  host = settings.host("HOST") else "127.0.0.1"
  port = settings.port("PORT") else 8080
  http_config = http.Config {
    max_body: 65_536,
    staff_role: officer_role,
    logged_params: ["id", "name"],
  }

  // Check the settings first, since opening the data may upgrade it, and that can't be undone.
  http_config.validate(host)
  with saved_state.Store = database.open() {
    members.add_admin_from_env("OFFICER_NAME", "OFFICER_PASSWORD", database, role: officer_role)
    cores.each(config.core_count(port), _ => {
      http.serve(
        host,
        port,
        http_config,
        sign_in,
        http.coded_errors,
        add_routes,
        store: database.upkeep(),
      )
    })
  }
}
