// The routes by which a panelist sees their sets, one at a time, and chooses from each.
import error
import json { Json }
import server/http { Request, SignedIn }
import server/private_rows { Private }
import server/rules
import server/verbs { Verbs }
import ./access { Panelist }
import ./features
import ./offers { Named, Offer }
import ./response { Progress, Response }
import ./state { database, State }
import ./study { Study }

pub fn add_routes(edit router: http.Router<Text>) {
  router.with(http.Options { caller_kinds: ["panelist"] }, group => {
    group.read("GET /survey", show)
    group.write("POST /survey/start", start)
    group.write("POST /survey/choices", choose)
  })
}

// Sets and offers are numbered from 1. Nothing here says which set is the repeat, or what was
// chosen earlier.
pub data SetView { number: Int, offers: List<Named> }
pub data SurveyView is Json { title: Text, progress: Progress, set_count: Int, set: SetView? }

pub fn view(state: State, panelist: Panelist) -> SurveyView {
  view_of(panelist.open_study(state), panelist.questionnaire(state).sets, panelist.response(state))
}

fn view_of(study: Study, sets: [List<Offer>], so_far: Response?) -> SurveyView {
  // The set that's shown is the one that the next choice is for, with each offer in its place.
  claim (result.set is not none) == (so_far is some(started) and started.choice_count() < sets.size)
  claim if result.set is some(shown) and so_far is some(started) {
    set = sets[started.choice_count()]
    shown.number == started.choice_count() + 1
      and shown.offers.size == set.size
      and if features.have_distinct_names(study.design.features) {
        every at, offer in set {
          offers.names_offer(study.design.features, shown.offers[at], offer)
        }
      }
  }

  next_set = if so_far is some(started) and sets.get(started.choice_count()) is some(set) {
    SetView {
      number: started.choice_count() + 1,
      offers: set.map(offer => offers.name_offer(study.design.features, offer)),
    }
  } else {
    none
  }

  SurveyView {
    title: study.title,
    progress: response.progress(so_far, sets.size),
    set_count: sets.size,
    set: next_set,
  }
}

fn show(caller: SignedIn<Text>, request: Request) -> SurveyView {
  database.read(request, state => view(state, access.panelist_reading(state, caller)))
}

// This is safe to repeat, and has to show where the panelist is now, so no reply is kept for an
// idempotency key.
fn start(caller: SignedIn<Text>, request: Request) -> http.Response {
  database.write(request, rules.caller(caller).ignore_idempotency_key(), (state, tx) => {
    panelist = access.panelist_writing(state, tx)
    http.json_of(200, record_start(edit state, panelist, tx.now))
  })
}

// The panelist's time runs from the first call of this.
pub fn record_start(edit state: State, panelist: Panelist, now: Moment) -> SurveyView {
  _ = panelist.open_study(state)
  if not state.responses.has(panelist.key) {
    state.responses.insert(panelist.key, Private(panelist.key.0, Response(now)))
  }

  view(state, panelist)
}

pub data ChoiceForm is Json { set: Int, offer: Int }

// The analyst has had the panelist's token, so a second try gets the same refusal whether or not it
// matches the first. An idempotency key would tell the two apart, so it's ignored. The set's number
// already makes a retry safe.
fn choose(caller: SignedIn<Text>, request: Request, choice: ChoiceForm) -> http.Response {
  database.write(request, rules.caller(caller).ignore_idempotency_key(), (state, tx) => {
    panelist = access.panelist_writing(state, tx)
    http.json_of(200, record_choice(edit state, panelist, choice, tx.now))
  })
}

pub fn record_choice(
  edit state: State,
  panelist: Panelist,
  choice: ChoiceForm,
  now: Moment,
) -> SurveyView {
  // What's saved is the offer that was sent, as the choice for the set that was sent.
  claim if succeeds {
    panelist.response(old state) is some(earlier)
      and panelist.response(state) is some(later)
      and later.choice_count() == choice.set
      and later.read_choices() == earlier.read_choices() + [choice.offer - 1]
  }

  _ = panelist.open_study(state)
  var so_far =
    panelist.response(state) else fail error.conflict("start the survey first", code: "not_started")
  sets = panelist.questionnaire(state).sets
  check_number("set", choice.set, sets.size)
  check_number("offer", choice.offer, sets[choice.set - 1].size)
  if choice.set <= so_far.choice_count() {
    fail error.conflict("that choice has been made, and is sealed", code: "already_chosen")
  }

  if choice.set > so_far.choice_count() + 1 {
    fail error.conflict("that set hasn't been shown yet", code: "out_of_order")
  }

  so_far.choose(u8(choice.offer - 1), now)
  state.responses.put(panelist.key, Private(panelist.key.0, so_far))
  view(state, panelist)
}

fn check_number(field: Str, number: Int, count: Int) {
  if 1 <= number <= count { return }
  fail error.with_field(error.new(422, "must be 1 to {count}", code: "out_of_range"), field)
}
