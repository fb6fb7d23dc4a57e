// A service that publishes plain editions of assignments. NOTES.md has the rules that must always
// hold. routes/ has the handlers, state.stet the stored data, and access.stet who may do what.

import cores
import settings
import system
import server/auth
import server/config
import server/http
import server/members
import server/private_rows
import server/saved_state
import ./access { Role }
import ./privacy
import ./routes/accounts
import ./routes/assignments
import ./routes/drafts
import ./routes/editions
import ./routes/known_words
import ./routes/requirements
import ./routes/reviews
import ./state { database }

// These are the only ways into a private row. Those in access.stet have claims about whom they let
// in, `excerpt` only returns blocks of a published edition, and the last two only return a Bool.
claim never uses private_rows.read_as except [
  access.viewer_for,
  access.writer_for,
  access.read_assignment,
  state.State.excerpt,
  state.State.has_no_stale_edition,
  state.keeps_sign_offs_true,
]

// Only these read known words, and privacy.stet proves that none depends on another member's.
claim never uses state.State.known_words_of except [
  editions.view_for,
  known_words.listed_for,
  known_words.apply,
]

fn add_routes(edit router: http.Router<Text>) {
  accounts.add_routes(edit router)
  assignments.add_routes(edit router)
  requirements.add_routes(edit router)
  drafts.add_routes(edit router)
  reviews.add_routes(edit router)
  known_words.add_routes(edit router)
  editions.add_routes(edit router)
  router.health("/healthz", () => true)
}

fn sign_in(request: http.SignInRequest) -> auth.SignIn<Text> {
  members.identify_caller(request, database.members())
}

// HOSTS lists the names that the server answers to, and DATA is the folder for its data.
fn main() {
  system.private_file_modes()  // so that this machine's other users can't read what it saves
  host = settings.host("HOST") else "127.0.0.1"
  port = settings.port("PORT") else 8080

  http_config = http.Config {
    staff_role: Role.admin.rank,
    logged_params: ["id"],  // The log shows each write's :id, so it mustn't be a secret.
  }

  // Check the settings first, since opening the data may upgrade it, and that can't be undone.
  http_config.validate(host)
  with saved_state.Store = database.open() {
    members.add_admin_from_env("ADMIN_NAME", "ADMIN_PASSWORD", database, Role.admin.rank)

    // Up to four cores serve requests. They share what's provided above, and each has its own
    // copy of anything that's created inside this call.
    cores.each(config.core_count(port), _ => {
      http.serve(
        host,
        port,
        http_config,
        sign_in,
        http.coded_errors,
        add_routes,
        store: database.upkeep(),
      )
    })
  }
}
