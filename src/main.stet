// A service that keeps a short ranked feed current on a small phone, by sending it patches.
// NOTES.md lists what must always hold, and README.md says what checks each rule.

import cores
import settings
import system
import server/auth
import server/config
import server/http
import server/members
import server/private_rows
import server/saved_state
import ./access
import ./accounts
import ./admin
import ./bans
import ./devices
import ./posts
import ./privacy
import ./reactions
import ./removals
import ./rest
import ./roles
import ./state { database }
import ./sync
import ./topics
import ./upgrade

// A private row can only be read for its owner. That takes this claim and those in access.stet.
claim never uses private_rows.read_as except [access.viewer_for, access.writer_for]

// A phone that loses a reply may then be out of data for days before it can retry.
const idempotency_key_ttl = 7 * 24h

fn add_routes(edit router: http.Router<Text>) {
  accounts.add_routes(edit router)
  bans.add_routes(edit router)
  devices.add_routes(edit router)
  posts.add_routes(edit router)
  reactions.add_routes(edit router)
  removals.add_routes(edit router)
  rest.add_routes(edit router)
  sync.add_routes(edit router)
  topics.add_routes(edit router)
  router.health("/healthz", () => true)
}

fn sign_in(request: http.SignInRequest) -> auth.SignIn<Text> {
  members.identify_caller(request, database.members())
}

// HOSTS lists the names that the server answers to, and DATA is the folder for its data.
fn main() {
  system.private_file_modes()  // so that this machine's other users can't read what it saves
  host = settings.host("HOST") else "127.0.0.1"
  port = settings.port("PORT") else 8080

  http_config = http.Config {
    max_body: 65_536,
    staff_role: roles.admin,
    logged_params: ["id"],  // The log shows each write's :id, so it mustn't be a secret.
  }

  // Check the settings first, since opening the data may upgrade it, and that can't be undone.
  http_config.validate(host)
  with saved_state.Store = database.open(saved_state.Options { idempotency_key_ttl }) {
    admin.set_up()
    upgrade.recover_last_post_time()
    cores.each(config.core_count(port), _ => {
      http.serve(
        host,
        port,
        http_config,
        sign_in,
        http.coded_errors,
        add_routes,
        store: database.upkeep(),
      )
    })
  }
}
