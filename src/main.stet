// A service that builds pairwise tables of test cases. NOTES.md lists the rules that it keeps.

import cores
import settings
import system
import server/auth
import server/config
import server/http
import server/members
import server/saved_state
import ./accounts { Role }
import ./cases
import ./narrowing
import ./pairs
import ./proposals
import ./results
import ./state { database, State }
import ./suites

// A result is only ever saved by the route that records one, so none is copied to another case.
claim never uses State.add_run except [results.record]

// No other route takes a valid case out of a table.
claim never uses proposals.propose_withdrawal except [narrowing.withdraw]

// Nothing else gets round the library's rule that staff can only edit people of a lower role.
claim never uses members.allowed_by_app except [accounts.remove_person]

fn add_routes(edit router: http.Router<Text>) {
  accounts.add_routes(edit router)
  suites.add_routes(edit router)
  cases.add_routes(edit router)
  pairs.add_routes(edit router)
  results.add_routes(edit router)
  narrowing.add_routes(edit router)
  router.health("/healthz", () => true)
}

fn sign_in(request: http.SignInRequest) -> auth.SignIn<Text> {
  members.identify_caller(request, database.members())
}

// HOSTS lists the names that the server answers to, and DATA is the folder for its data.
pub fn main() {
  system.private_file_modes()  // so that this machine's other users can't read what it saves
  host = settings.host("HOST") else "127.0.0.1"
  port = settings.port("PORT") else 8080

  http_config = http.Config {
    max_body: 65_536,
    staff_role: Role.lead.rank,
    logged_params: ["id", "case_id"],
  }

  // Check the settings first, since opening the data may upgrade it, and that can't be undone.
  http_config.validate(host)
  with saved_state.Store = database.open() {
    members.add_admin_from_env("ADMIN_NAME", "ADMIN_PASSWORD", database, Role.admin.rank)
    cores.each(config.core_count(port), _ => {
      http.serve(
        host,
        port,
        http_config,
        sign_in,
        http.coded_errors,
        add_routes,
        store: database.upkeep(),
      )
    })
  }
}
