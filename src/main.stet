// A service that turns scrolling events into panel-by-panel attention for vertical comics.
// NOTES.md lists the rules that must always hold, and README.md says what checks each one.

import cores
import settings
import system
import server/auth
import server/config
import server/http
import server/members
import server/private_rows
import server/saved_state
import server/saved_state_disk
import ./access
import ./accounts
import ./app_keys
import ./depth_map
import ./editions
import ./editors
import ./events
import ./reading
import ./recount
import ./series
import ./state { database }

// A series' rows can only be read for a caller whom src/access.stet has admitted to it, by the
// recount, and by the rules that check each change.
claim never uses private_rows.read_as except [
  access.admit_member,
  access.admit_app,
  access.admit_recount,
  state.State.rules,
]

claim never uses access.admit_recount except [recount.run]

// Everyone's writes and logins wait for a change to the store, so no reading is worked out in one.
// It's always part of a read, or on the recount's helper thread, so other requests get their turns.
claim before reading.Reading.new(_, _) inside saved_state.Database.read, recount.draft_aside {
  true
}

fn add_routes(edit router: http.Router<Text>) {
  accounts.add_routes(edit router)
  series.add_routes(edit router)
  editors.add_routes(edit router)
  app_keys.add_routes(edit router)
  editions.add_routes(edit router)
  events.add_routes(edit router)
  depth_map.add_routes(edit router)
  recount.start(edit router)
  router.health("/healthz", () => true)
}

fn sign_in(request: http.SignInRequest) -> auth.SignIn<Text> {
  members.identify_caller(request, database.members())
}

// HOSTS lists the names that the server answers to, and DATA is the folder for its data.
fn main() {
  system.private_file_modes()  // so that this machine's other users can't read what it saves
  host = settings.host("HOST") else "127.0.0.1"
  port = settings.port("PORT") else 8080

  // The log shows these ids, so that a removal can be redone after a backup is restored.
  http_config = http.Config { max_body: 65_536, logged_params: ["series", "editor", "id"] }

  // Check the settings first, since opening the data may upgrade it, and that can't be undone.
  http_config.validate(host)
  with saved_state.Store = saved_state_disk.open(database) {
    // Up to four cores serve requests. They share what's provided above, and each has its own
    // copy of anything that's created inside this call (`stet doc SERVICE.cores`).
    cores.each(config.core_count(port), _ => {
      http.serve(
        host,
        port,
        http_config,
        sign_in,
        http.coded_errors,
        add_routes,
        store: database.upkeep(),
      )
    })
  }
}
