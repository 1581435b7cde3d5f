// Corners and Word of Mouth, a practice game for street promoters. routes/ has the HTTP API, and
// state.stet has the stored data. NOTES.md lists the rules that must always hold.

import cores
import settings
import system
import server/auth
import server/config
import server/http
import server/members
import server/saved_state
import ./routes/accounts
import ./routes/districts
import ./routes/promoters
import ./routes/class_lists
import ./routes/towns
import ./routes/plans
import ./routes/days
import ./routes/replays
import ./state { database }
import ./supervisor_key

fn add_routes(edit router: http.Router<Text>) {
  accounts.add_routes(edit router)
  districts.add_routes(edit router)
  promoters.add_routes(edit router)
  class_lists.add_routes(edit router)
  towns.add_routes(edit router)
  plans.add_routes(edit router)
  days.add_routes(edit router)
  replays.add_routes(edit router)
  router.health("/healthz", () => true)
}

fn sign_in(request: http.SignInRequest) -> auth.SignIn<Text> {
  members.identify_caller(request, database.members())
}

// HOSTS lists the names that the server answers to, and DATA is the folder for its data.
fn main() {
  system.private_file_modes()  // so that this machine's other users can't read what it saves
  host = settings.host("HOST") else "127.0.0.1"
  port = settings.port("PORT") else 8080
  key = supervisor_key.from_env()

  http_config = http.Config {
    max_body: 65_536,
    logged_params: ["id"],  // The log shows each write's :id, so it mustn't be a secret.
  }

  // Check the settings first, since opening the data may upgrade it, and that can't be undone.
  http_config.validate(host)
  with saved_state.Store = database.open(),
      settings.Given = settings.give(key),
      replays.Turn = replays.one_at_a_time() {
    // Up to four cores serve requests. They share what's provided above, and each has its own
    // copy of anything that's created inside this call.
    cores.each(config.core_count(port), _ => {
      http.serve(
        host,
        port,
        http_config,
        sign_in,
        http.coded_errors,
        add_routes,
        store: database.upkeep(),
      )
    })
  }
}
