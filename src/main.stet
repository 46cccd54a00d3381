// A job pool that divides each project's fee by who made its acceptance checks pass.
// NOTES.md lists the rules that must always hold, and README.md says what checks each of them.

import cores
import settings
import system
import server/auth
import server/config
import server/http
import server/members
import server/saved_state
import ./acceptance
import ./access { Role }
import ./accounts
import ./checks
import ./claims
import ./handovers
import ./invariants
import ./people
import ./privacy
import ./project { Project }
import ./projects
import ./rewards
import ./shares
import ./state { database }

// `State.rules` can't tell whether a stored waiver is the mentor's own. So a fee is only divided by
// the step that demands one, and only the route that's given one takes that step.
claim never uses shares.divide except [Project.accept, invariants.pays_the_earners]
claim never uses Project.accept except [acceptance.accept]

const session_lifetime = 30 * 24h

// Someone who loses their connection may retry days later, so a key outlasts the token that it was
// sent with.
const store_options = saved_state.Options {
  members: members.Options { lifetime: session_lifetime },
  idempotency_key_ttl: session_lifetime,
}

fn add_routes(edit router: http.Router<Text>) {
  accounts.add_routes(edit router)
  people.add_routes(edit router)
  projects.add_routes(edit router)
  checks.add_routes(edit router)
  claims.add_routes(edit router)
  handovers.add_routes(edit router)
  rewards.add_routes(edit router)
  acceptance.add_routes(edit router)
  router.health("/healthz", () => true)
}

fn sign_in(request: http.SignInRequest) -> auth.SignIn<Text> {
  members.identify_caller(request, database.members())
}

fn main() {
  system.private_file_modes()  // so that this machine's other users can't read what it saves
  host = settings.host("HOST") else "127.0.0.1"
  port = settings.port("PORT") else 8080
  http_config = http.Config {
    max_body: 65_536,
    staff_role: Role.mentor.rank,
    logged_params: ["id"],
  }

  // Check the settings first, since opening the data may upgrade it, and that can't be undone.
  http_config.validate(host)
  with saved_state.Store = database.open(store_options) {
    members.add_admin_from_env("ADMIN_NAME", "ADMIN_PASSWORD", database, role: Role.admin.rank)
    cores.each(config.core_count(port), _ => {
      http.serve(
        host,
        port,
        http_config,
        sign_in,
        http.coded_errors,
        add_routes,
        store: database.upkeep(),
      )
    })
  }
}
