// Steps that the tests of the routes share. They run the real server on a simulated network, disk
// and clock. `pick` and the steps named `ask_…` return the reply, even if it's a refusal.
import json { Json }
import server/scenarios { Reply, TestClient, anonymous, as_user, wait }
import ./forms { Form, Named }
import ./main
import ./sample_forms { kettles }

pub fn with_server(scene: fn()) { scenarios.run(main.main, scene) }

pub fn sign_up(name: Str) -> TestClient {
  as_user(name).with_login(anonymous().post("/join", "name={name}&password={name}+password", :form))
}

pub fn log_in(name: Str) -> TestClient {
  as_user(name)
    .with_login(anonymous().post("/login", "name={name}&password={name}+password", :form))
}

// A refusal's status and code, as in "409 not_open".
pub fn refusal(reply: Reply) -> Text { "{reply.status()} {reply.text_at("error")}" }

pub fn number_at(reply: Reply, path: Str) -> F64 { json.decode<F64>(reply.json_at(path)) }

// The steps below know a study by its path.
pub fn path_of(created: Reply) -> Text { "/studies/{created.text_at("id")}" }

pub fn ask_create(analyst: TestClient, form: Form) -> Reply {
  analyst.post("/studies", json.encode(form))
}

pub fn ask_replace(analyst: TestClient, study: Str, form: Form) -> Reply {
  analyst.put(study, json.encode(form))
}

pub fn ask_open(analyst: TestClient, study: Str) -> Reply { analyst.post("{study}/open", "") }

pub fn ask_close(analyst: TestClient, study: Str) -> Reply { analyst.post("{study}/close", "") }

pub fn ask_split(analyst: TestClient, study: Str, count: Int) -> Reply {
  analyst.post("{study}/segments", json.object().put("count", count).finish())
}

data MarketForm is Json { offers: List<Named>, segments: Int? }

pub fn ask_shares(
  analyst: TestClient,
  study: Str,
  offers: [Named],
  segments: Int? = none,
) -> Reply {
  analyst.post("{study}/predictions", json.encode(MarketForm { offers, segments }))
}

pub fn create_draft(analyst: TestClient, form: Form) -> Text { path_of(ask_create(analyst, form)) }

pub fn open_study(analyst: TestClient, form: Form = kettles) -> Text {
  study = create_draft(analyst, form)
  expect ask_open(analyst, study).status() == 200
  study
}

pub fn close_study(analyst: TestClient, study: Str) {
  expect ask_close(analyst, study).status() == 200
}

// Returns a client who has the new panelist's token.
pub fn invite(analyst: TestClient, study: Str, label: Str = "pat") -> TestClient {
  invited = analyst.post("{study}/panelists", json.object().put("label", label).finish())
  as_user(label).with_login(invited)
}

pub fn pick(panelist: TestClient, set: Int, offer: Int) -> Reply {
  panelist.post("/survey/choices", json.object().put("set", set).put("offer", offer).finish())
}

// A set as the panelist reads it.
pub data ShownSet is Json { number: Int, offers: List<Named> }

// Starts or resumes a survey, and takes the offer at the position that `choose` gives in each set.
// It stops early after the set `through`, or if `choose` gives none. Returns whether they finished.
pub fn answer(
  panelist: TestClient,
  choose: fn(ShownSet) -> Int?,
  through: Int? = none,
  pause: Duration = 0s,
) -> ignorable Bool {
  var reply = panelist.post("/survey/start", "")
  set_count = reply.int_at("set_count")
  last = through else set_count
  for number in reply.int_at("set.number")..=last {
    set = json.try_decode<ShownSet>(reply.json_at("set")) else panic("the reply shows a set")
    position = choose(set) else return false
    if pause > 0s { wait(pause) }
    reply = pick(panelist, number, position + 1)
    expect reply.status() == 200
  }

  expect reply.text_at("progress") == if last == set_count { "finished" } else { "started" }
  last == set_count
}

// Taking this in every set fails the attention check.
pub fn first_offer(_set: ShownSet) -> Int? { 0 }

// This breaks a tie the same way each time, so it passes the attention check.
pub fn longest_warranty(set: ShownSet) -> Int? {
  set.offers.find_max_by(offer => (copy offer["warranty"], json.encode(offer)))
}
