// Drill, Dig and Replant: a mine planning game, served over HTTP. NOTES.md lists the rules that
// must always hold, and README.md says what's proved and what's only tested.

import cores
import settings
import system
import server/auth
import server/config
import server/http
import server/members
import server/private_rows
import server/saved_state
import ./access
import ./accounts
import ./briefing
import ./classes
import ./debrief
import ./drilling
import ./games
import ./planning
import ./plateau
import ./privacy
import ./records
import ./state { database }
import ./weeks

// A saved game can only be read for its player, once they've signed in or in a change that's made
// for them, or for its class's trainer or standings. That takes this claim and those in
// access.stet.
claim never uses private_rows.read_as except [
  access.viewer_for,
  access.writer_for,
  access.trainees_game,
  access.class_standings,
]

// The real ground is used by the route that plays a week, which sends nothing but the report, and
// by a closed class's debrief.
claim never uses plateau.real_ground except [weeks.play, debrief.show_plateau]

// An account is only deleted by a request that has just given that account's password.
claim before members.remove_account(_, id, _, _) inside accounts.leave {
  any members.confirm_password(_, asker, _, _) returned _ { asker.id == id }
}

fn add_routes(edit router: http.Router<Text>) {
  accounts.add_routes(edit router)
  briefing.add_routes(edit router)
  games.add_routes(edit router)
  drilling.add_routes(edit router)
  planning.add_routes(edit router)
  weeks.add_routes(edit router)
  records.add_routes(edit router)
  classes.add_routes(edit router)
  debrief.add_routes(edit router)
  router.health("/healthz", () => true)
}

fn sign_in(request: http.SignInRequest) -> auth.SignIn<Text> {
  members.identify_caller(request, database.members())
}

// HOSTS lists the names that the server answers to, and DATA is the folder for its data.
fn main() {
  system.private_file_modes()  // so that this machine's other users can't read what it saves
  host = settings.host("HOST") else "127.0.0.1"
  port = settings.port("PORT") else 8080

  http_config = http.Config {
    max_body: 65_536,

    // A reply is stored for a day under each idempotency key, and a tiny request can get a whole
    // schedule. The repeat of a write with a longer reply than this gets 409 already_done.
    max_kept_response: 2_000,
    logged_params: ["id"],  // The log shows each write's :id, so it mustn't be a secret.
  }

  // Check the settings first, since opening the data may upgrade it, and that can't be undone.
  http_config.validate(host)
  with saved_state.Store = database.open() {
    // Up to four cores serve requests. They share what's provided above, and each has its own
    // copy of anything that's created inside this call.
    cores.each(config.core_count(port), _ => {
      http.serve(
        host,
        port,
        http_config,
        sign_in,
        http.coded_errors,
        add_routes,
        store: database.upkeep(),
      )
    })
  }
}
