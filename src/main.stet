// A service that asks panelists to choose between invented offers, and works out from their choices
// how much each feature matters. NOTES.md lists the rules that must always hold, and README.md says
// how each is checked.

import codec
import cores
import settings
import system
import server/auth
import server/config
import server/http
import server/members
import server/private_rows
import server/saved_state
import ./access
import ./accounts
import ./agreement
import ./fit_job
import ./panelists
import ./response
import ./results
import ./sealing
import ./segments
import ./split_job
import ./studies
import ./survey
import ./tally
import ./state { database }

// A stored row can only be read by way of these functions, each of which says whom it lets in.
claim never uses private_rows.read_as except [
  access.analyst_reading,
  access.analyst_writing,
  access.panelist_reading,
  access.panelist_writing,
  access.unseal,
  state.State.rules,
]

// Choices are only read out by the function that checks that their study has closed, and by the
// rules on saved data.
claim never uses response.Response.read_choices except [access.unseal, state.State.rules]

fn add_routes(edit router: http.Router<Text>) {
  accounts.add_routes(edit router)
  studies.add_routes(edit router)
  panelists.add_routes(edit router)
  survey.add_routes(edit router)
  tally.add_routes(edit router)
  results.add_routes(edit router)
  segments.add_routes(edit router)
  fit_job.add_worker(edit router)
  split_job.add_worker(edit router)
  router.health("/healthz", () => true)
}

// A panelist's token only works on the routes that ask for that kind of caller.
fn sign_in(request: http.SignInRequest) -> auth.SignIn<Text> {
  panelist = auth.by_hash(request.bearer(), hash => {
    (key, _) =
      database.state().invitations.find(it => it.token_hash, codec.hex(hash)) else return :unknown
    :found(state.caller_id_of(key), 0)
  })

  if panelist is :known(_) { return auth.restrict_to_routes_of_kind("panelist", panelist) }
  members.identify_caller(request, database.members())
}

// HOSTS lists the names that the server answers to, and DATA is the folder for its data.
fn main() {
  system.private_file_modes()  // so that this machine's other users can't read what it saves
  host = settings.host("HOST") else "127.0.0.1"
  port = settings.port("PORT") else 8080

  http_config = http.Config {
    max_body: 1 << 20,
    logged_params: ["id"],  // The log shows each write's :id, so it mustn't be a secret.
  }

  // Check the settings first, since opening the data may upgrade it, and that can't be undone.
  http_config.validate(host)
  with saved_state.Store = database.open() {
    // Up to four cores serve requests. They share what's provided above, and each has its own
    // copy of anything that's created inside this call.
    cores.each(config.core_count(port), _ => {
      http.serve(
        host,
        port,
        http_config,
        sign_in,
        http.coded_errors,
        add_routes,
        store: database.upkeep(),
      )
    })
  }
}
