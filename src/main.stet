// Rules on absentee voters' outer envelopes while their ballots stay sealed, and then counts them.
// NOTES.md lists what must always hold, and README.md says what makes sure of each.

import cores
import settings
import system
import server/auth
import server/config
import server/http
import server/members
import server/saved_state
import ./access
import ./routes/accounts
import ./routes/counts
import ./routes/elections
import ./routes/lots
import ./routes/submissions
import ./routes/voters
import ./secrecy
import ./state { database }

fn add_routes(edit router: http.Router<Text>) {
  accounts.add_routes(edit router)
  elections.add_routes(edit router)
  voters.add_routes(edit router)
  submissions.add_routes(edit router)
  lots.add_routes(edit router)
  counts.add_routes(edit router)
  router.health("/healthz", () => true)
}

fn sign_in(request: http.SignInRequest) -> auth.SignIn<Text> {
  members.identify_caller(request, database.members())
}

// HOSTS lists the names that the server answers to, and DATA is the folder for its data.
fn main() {
  system.private_file_modes()  // so that this machine's other users can't read what it saves
  host = settings.host("HOST") else "127.0.0.1"
  port = settings.port("PORT") else 8080

  http_config = http.Config { max_body: 65_536, logged_params: ["election_id"] }

  // Check the settings first, since opening the data may upgrade it, and that can't be undone.
  http_config.validate(host)

  // Closing the largest election writes all its ballots at once.
  with saved_state.Store = database.open(saved_state.Options { max_change_bytes: 512 << 20 }) {
    members.add_admin_from_env("ADMIN_NAME", "ADMIN_PASSWORD", database, role: access.admin_rank)
    cores.each(config.core_count(port), _ => {
      http.serve(
        host,
        port,
        http_config,
        sign_in,
        http.coded_errors,
        add_routes,
        store: database.upkeep(),
      )
    })
  }
}
