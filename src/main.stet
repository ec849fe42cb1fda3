// Clears nurses' overseas placement files. NOTES.md lists what must always hold, and README.md says
// what checks each of those rules.

import cores
import settings
import system
import server/auth
import server/config
import server/http
import server/members
import server/private_rows
import server/saved_state
import ./access
import ./privacy
import ./routes/accounts
import ./routes/destinations
import ./routes/documents
import ./routes/files
import ./routes/offers
import ./routes/plans
import ./routes/roles
import ./routes/signatures
import ./routes/worklist
import ./state { admin_role, database }

// No route can look inside a stored file or its history without asking access.stet.
claim never uses private_rows.read_as except [
  access.read_file,
  access.read_entry,
  state.State.rules,
]

fn add_routes(edit router: http.Router<Text>) {
  accounts.add_routes(edit router)
  roles.add_routes(edit router)
  destinations.add_routes(edit router)
  files.add_routes(edit router)
  documents.add_routes(edit router)
  offers.add_routes(edit router)
  signatures.add_routes(edit router)
  plans.add_routes(edit router)
  worklist.add_routes(edit router)
  router.health("/healthz", () => true)
}

fn sign_in(request: http.SignInRequest) -> auth.SignIn<Text> {
  members.identify_caller(request, database.members())
}

fn main() {
  system.private_file_modes()  // so that this machine's other users can't read what it saves
  host = settings.host("HOST") else "127.0.0.1"
  port = settings.port("PORT") else 8080

  http_config = http.Config {
    max_body: 131_072,
    staff_role: admin_role,
    logged_params: ["id"],  // The log shows each write's :id, so it mustn't be a secret.
  }

  // Check the settings first, since opening the data may upgrade it, and that can't be undone.
  http_config.validate(host)
  with saved_state.Store = database.open() {
    members.add_admin_from_env("ADMIN_NAME", "ADMIN_PASSWORD", database, role: admin_role)
    cores.each(config.core_count(port), _ => {
      http.serve(
        host,
        port,
        http_config,
        sign_in,
        http.coded_errors,
        add_routes,
        store: database.upkeep(),
      )
    })
  }
}
