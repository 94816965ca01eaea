// Wanted Ancestors Inbox weighs transcribed parish entries against the ancestors that researchers
// are looking for. NOTES.md lists the rules that must always hold, and README.md says what checks
// each.

import cores
import settings
import system
import server/auth
import server/config
import server/http
import server/members
import server/private_rows
import server/rules
import server/saved_state
import ./access
import ./accounts
import ./ancestor_routes
import ./decision_routes
import ./entry_routes
import ./introduction_routes
import ./lead_routes
import ./parish_routes
import ./state { DecisionKey, database }

// A private row can only be read for its owner, apart from a contact in an introduction. That takes
// this claim and those in src/access.stet.
claim never uses private_rows.read_as except [
  access.viewer_for,
  access.writer_for,
  access.introductions,
]

fn add_routes(edit router: http.Router<Text>) {
  accounts.add_routes(edit router)
  parish_routes.add_routes(edit router)
  entry_routes.add_routes(edit router)
  ancestor_routes.add_routes(edit router)
  lead_routes.add_routes(edit router)
  decision_routes.add_routes(edit router)
  introduction_routes.add_routes(edit router)
  router.health("/healthz", () => true)
}

fn sign_in(request: http.SignInRequest) -> auth.SignIn<Text> {
  members.identify_caller(request, database.members())
}

// A rejection that was saved without its wording covers what its entry says now. So this has to end
// before any entry can be corrected. If it's cut short, the next start does the rest.
fn keep_old_wordings() {
  saved = database.state()
  old_rejections = saved.decisions.all().filter_map(row => {
    key = DecisionKey.of(row.key())
    if saved.rejection_predates_wordings(key) { key } else { none }
  })

  for batch in old_rejections.chunks(1_000) {
    database.change(rules.no_caller(), (state, _) => {
      for key in batch.filter(key => state.rejection_predates_wordings(key)) {
        state.keep_wording(key)
      }
    })
  }
}

// HOSTS lists the names that the server answers to, and DATA is the folder for its data.
fn main() {
  system.private_file_modes()  // so that this machine's other users can't read what it saves
  host = settings.host("HOST") else "127.0.0.1"
  port = settings.port("PORT") else 8080

  http_config = http.Config {
    max_body: 65_536,
    logged_params: ["id"],  // The log shows each write's :id, so it mustn't be a secret.
  }

  // Check the settings first, since opening the data may upgrade it, and that can't be undone.
  http_config.validate(host)
  with saved_state.Store = database.open() {
    keep_old_wordings()

    // Up to four cores serve requests. They share what's provided above, and each has its own
    // copy of anything that's created inside this call.
    cores.each(config.core_count(port), _ => {
      http.serve(
        host,
        port,
        http_config,
        sign_in,
        http.coded_errors,
        add_routes,
        store: database.upkeep(),
      )
    })
  }
}
