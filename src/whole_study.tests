// Runs random studies through the routes, and checks all that the analyst is told against a diary
// of what each panelist read and chose. The diary goes by names, and uses none of the program's
// code.
import json
import random { Rng }
import server/scenarios { TestClient, wait }
import ./earlier { saved_earlier, with_either_release }
import ./forms { Form, Named, RulesForm, random_form, random_tight_form }
import ./scenes { invite, open_study, pick, refusal, sign_up, with_server }

data Choice { shown: List<Named>, chosen: Named }

// `goal` is how many choices the panelist will make. Someone who never starts has none.
data Diary {
  client: TestClient,
  label: Text,
  goal: Int?,
  is_attentive: Bool,
  choices: List<Choice> = [],
  seconds_taken: Int = 0,
}

fn Diary.verdict(self, form: Form) -> Text? {
  if @goal is none { return none }
  if @choices.size <= form.sets { return "incomplete" }

  last = @choices[form.sets]
  if form.exclusions.failed_attention and first_time(@choices, last.shown)?.chosen != last.chosen {
    return "failed_attention"
  }

  if @seconds_taken < form.exclusions.min_seconds { "too_fast" } else { "used" }
}

// The first choice that was made among these offers.
fn first_time(choices: [Choice], offers: [Named]) -> Choice? {
  choices.first_where(choice => offers.all(offer => choice.shown.has(offer)))
}

fn Diary.choose_next(edit self, edit rng: Rng) {
  shown = json.decode<List<Named>>(@client.get("/survey").json_at("set.offers"))
  earlier = if @is_attentive { first_time(@choices, shown) } else { none }
  position = earlier.map(choice => shown.find(choice.chosen) else panic("it's the same set"))
    else rng.below(shown.size)
  expect pick(@client, @choices.size + 1, position + 1).status() == 200
  @choices.push(Choice { shown, chosen: shown[position] })
}

// The panelists all start together, and then choose in a random order, a minute apart.
fn run_panel(analyst: TestClient, study: Str, form: Form, edit rng: Rng) -> List<Diary> {
  var panel = List<Diary>()
  for number in 0..rng.between(1, 6) {
    label = "panelist {number}"
    goal: Int? = match rng.below(8) {
      0 => none
      1 => rng.between(0, form.sets)
      else => form.sets + 1
    }

    client = invite(analyst, study, label)
    if goal is not none { _ = client.post("/survey/start", "") }
    panel.push(Diary { client, label, goal, is_attentive: rng.below(3) > 0 })
  }

  var turns =
    List.filled_by(panel.size, at => List.filled(panel[at].goal else 0, at)).flat_map(each => each)
  rng.shuffle(edit turns)
  for turn, at in turns {
    wait(1m)
    panel[at].choose_next(edit rng)
    panel[at].seconds_taken = 60 * (turn + 1)
  }

  panel
}

// By feature and level.
type Scores = Map<(Text, Text), F64>

fn plain_shares(scores: Scores, offers: [Named]) -> List<F64> {
  weights = offers.map(offer => offer.map((feature, level) => scores[(feature, level)]).sum().exp())
  weights.map(weight => weight / weights.sum())
}

// Checks how often each level is said to have been shown, and returns the scores of those that
// were.
fn read_scores(results: json.Doc, form: Form, fitted: [Choice]) -> Scores {
  var scores = Scores()
  for at, feature in form.features {
    for level, name in feature.levels {
      report = results.at("features").item(at).at("levels").item(level)
      times_shown = fitted.sum(choice => choice.shown.count(offer => offer[feature.name] == name))
      expect report.at("name").text() == name and report.at("times_shown").int() == times_shown
      score = report.at("score").opt_float()
      expect (score is none) == (times_shown == 0)
      if score is some(value) { scores[(feature.name, name)] = value }
    }
  }

  scores
}

// At the best fit, and only there, each level was chosen as often as the scores say it would be,
// apart from the prior's pull.
fn expect_best_fit(scores: Scores, fitted: [Choice]) {
  for (feature, level), score in scores {
    var surplus = 0.0
    for Choice { shown, chosen } in fitted {
      if chosen[feature] == level { surplus += 1.0 }
      for at, share in plain_shares(scores, shown) {
        if shown[at][feature] == level { surplus -= share }
      }
    }

    expect (surplus - score / 25.0).abs() < 1e-3
  }
}

fn expect_prediction(analyst: TestClient, study: Str, scores: Scores, market: List<Named>) {
  reply = analyst.post("{study}/predictions", json.object().put("offers", market).finish())
  if market.any(offer => offer.any((feature, level) => not scores.has((feature, level)))) {
    expect refusal(reply) == "422 level_not_shown"
    return
  }

  for at, share in plain_shares(scores, market) {
    expect json.decode<Named>(reply.json_at("shares.{at}.offer")) == market[at]
    expect (json.decode<F64>(reply.json_at("shares.{at}.share")) - share).abs() < 1e-9
  }
}

fn expect_results(analyst: TestClient, study: Str, form: Form, panel: [Diary], edit rng: Rng) {
  results = json.parse(analyst.get("{study}/results").body)
  listed = json.parse(analyst.get("{study}/panelists").body).at("panelists")
  for at, diary in panel {
    expect listed.item(at).at("label").text() == diary.label
    expect listed.item(at).at("verdict").opt_text() == diary.verdict(form)
  }

  verdicts = panel.filter_map(diary => diary.verdict(form))
  used = panel.filter(diary => diary.verdict(form) == "used")
  expect ["invited", "responses", "used", "excluded"].map(name => results.at(name).int())
    == [panel.size, verdicts.size, used.size, verdicts.size - used.size]
  for reason in ["incomplete", "failed_attention", "too_fast"] {
    expect results.at("excluded_for").at(reason).int() == verdicts.count(each => each == reason)
  }

  fitted = used.flat_map(diary => copy diary.choices[..form.sets])
  expect results.at("choices_fitted").int() == fitted.size
  scores = read_scores(results, form, fitted)
  expect_best_fit(scores, fitted)

  var offers = form.all_offers()
  for _ in 0..4 {
    rng.shuffle(edit offers)
    expect_prediction(analyst, study, scores, copy offers[..rng.between(2, 3)])
  }
}

test "results and predictions follow from what the used panelists read and chose" (seed: Int)
    with scenarios {
  set_time_limit(120s)
  with_server(() => {
    ann = sign_up("ann")
    var rng = random.new(seed), studies = List<(Text, Form, List<Diary>)>()

    // They're all open together, so that one could be given another's responses.
    for _ in 0..3 {
      // A minimum is half a minute from any time that's taken, since requests take a little too.
      min_seconds = if rng.below(2) == 0 { 0 } else { 30 + 60 * rng.below(15) }
      exclusions = RulesForm { failed_attention: rng.below(3) > 0, min_seconds }
      form = Form { ..random_form(edit rng), exclusions }
      study = open_study(ann, json.encode(form))
      studies.push((study, form, run_panel(ann, study, form, edit rng)))
    }

    for (study, form, panel) in studies {
      _ = ann.post("{study}/close", "")
      expect_results(ann, study, form, panel, edit rng)
    }
  })
}

test "a study that an earlier release opened with tied features goes on as any other" (seed: Int)
    with scenarios {
  set_time_limit(120s)
  with_either_release(() => {
    ann = sign_up("ann")
    var rng = random.new(seed), form = random_tight_form(edit rng)
    while form.tied_features().is_empty() { form = random_tight_form(edit rng) }
    study = saved_earlier(ann, json.encode(form), :open)
    expect refusal(ann.post("{study}/open", "")) == "409 not_draft"

    panel = run_panel(ann, study, form, edit rng)
    for Choice { shown, .. } in panel.flat_map(diary => diary.choices) {
      expect Set.of(shown.map(offer => json.encode(offer))).size == form.offers_per_set
      expect not shown.any(offer => form.forbids(offer))
    }

    expect ann.post("{study}/close", "").status() == 200
    expect_results(ann, study, form, panel, edit rng)
  })
}
