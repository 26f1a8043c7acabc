// Stands in for the releases that didn't look for ties, took invisible names and fitted the
// repeated set whatever the rules, so that a scene can have the studies that they saved.
import error
import json { Json }
import server/auth
import server/http { Request, Response, SignedIn }
import server/members
import server/private_rows { Private }
import server/saved_state
import server/scenarios { TestClient, kill, start }
import server/verbs { Verbs }
import ./design { Design, OffersPerSet, SetCount }
import ./exclusions { ExclusionRules }
import ./features { Features, Name }
import ./forms { Form }
import ./main as current
import ./offers { Named }
import ./state { database }
import ./study { Status, Study }

pub fn with_either_release(scene: fn()) { scenarios.run(main, scene) }

// Has the earlier release save this study, and then goes back to the current one. Returns its path.
pub fn saved_earlier(analyst: TestClient, form: Form, status: Status) -> Text {
  kill()
  start(["RELEASE=earlier"])
  id = analyst.post("/{status.name}", json.encode(form)).body
  kill()
  start(["RELEASE=current"])
  "/studies/{id}"
}

fn main() -> u8 {
  if Env.get("RELEASE") != "earlier" { return current.main() }
  with saved_state.Store = database.open() {
    http.serve(
      "127.0.0.1",
      scenarios.port,
      http.Config {},
      sign_in,
      http.coded_errors,
      add_routes,
      store: database.upkeep(),
    )
  }

  0
}

fn sign_in(request: http.SignInRequest) -> auth.SignIn<Text> {
  members.identify_caller(request, database.members())
}

fn add_routes(edit router: http.Router<Text>) { router.write("POST /:status", save) }

data EarlierForm is Json {
  title: Name,
  features: Features,
  forbidden: List<Named>,
  offers_per_set: OffersPerSet = 3,
  sets: SetCount = 8,
  exclusions: ExclusionRules = ExclusionRules {},
}

fn save(caller: SignedIn<Text>, request: Request, status: Str, form: EarlierForm) -> Response {
  forbidden = form.forbidden.map(named => offers.parse_combination(form.features, named, ""))
  study = Study {
    title: form.title,
    design: Design(form.features, forbidden, form.offers_per_set, form.sets),
    exclusions: form.exclusions,
    status: error.found(Status.from_name(status)),
  }

  database.write(request, caller, (state, tx) => {
    id = tx.new_id()
    state.studies.insert((tx.user_id, id), Private(tx.user_id, study))
    http.text(200, id)
  })
}
