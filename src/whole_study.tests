// Runs random studies through the routes, and checks all that the analyst is told against a diary
// of what each panelist read and chose. The diary goes by names, and uses none of the program's
// code.
import json
import random { Rng }
import server/scenarios { Reply, TestClient, wait }
import ./earlier { saved_earlier, with_either_release }
import ./forms { Form, Named, RulesForm, random_form, random_tight_form }
import ./scenes {
  ask_open, ask_shares, ask_split, close_study, invite, number_at, open_study, pick, refusal,
  sign_up, with_server,
}

data DiaryEntry { shown: List<Named>, chosen: Named }

// `goal` is how many choices the panelist will make. Someone who never starts has none.
data Diary {
  client: TestClient,
  label: Text,
  goal: Int?,
  is_attentive: Bool,
  choices: List<DiaryEntry> = [],
  seconds_taken: Int = 0,
}

fn Diary.verdict(self, form: Form) -> Text? {
  if @goal is none { return none }
  if @choices.size <= form.sets { return "incomplete" }

  last = @choices[form.sets]
  if form.exclusions.failed_attention and first_time(@choices, last.shown)?.chosen != last.chosen {
    return "failed_attention"
  }

  if @seconds_taken < form.exclusions.min_seconds { "too_fast" } else { "used" }
}

// The first choice that was made among these offers.
fn first_time(choices: [DiaryEntry], offers: [Named]) -> DiaryEntry? {
  choices.first_where(choice => offers.all(offer => choice.shown.has(offer)))
}

// The choices that may shape a score, which none does that decided the attention check. A study
// that an earlier release opened still fits the first of those two.
fn Diary.fitted(self, form: Form, was_opened_earlier: Bool = false) -> List<DiaryEntry> {
  if was_opened_earlier or not form.exclusions.failed_attention { return @choices[..form.sets] }
  repeat = @choices[form.sets].shown
  @choices.filter(choice => not repeat.all(offer => choice.shown.has(offer)))
}

fn Diary.choose_next(edit self, edit rng: Rng) {
  shown = json.decode<List<Named>>(@client.get("/survey").json_at("set.offers"))
  earlier = if @is_attentive { first_time(@choices, shown) } else { none }
  position = earlier.map(choice => shown.find(choice.chosen) else panic("it's the same set"))
    else rng.below(shown.size)
  expect pick(@client, @choices.size + 1, position + 1).status() == 200
  @choices.push(DiaryEntry { shown, chosen: shown[position] })
}

// The panelists all start together, and then choose in a random order, a minute apart.
fn run_panel(
  analyst: TestClient,
  study: Str,
  form: Form,
  edit rng: Rng,
  extra_people: Int = 0,
) -> List<Diary> {
  var panel = List<Diary>()
  for number in 0..rng.between(1, 6) + extra_people {
    label = "panelist {number}"
    goal: Int? = match rng.below(8) {
      0 => none
      1 => rng.between(0, form.sets)
      else => form.sets + 1
    }

    client = invite(analyst, study, label)
    if goal is not none { _ = client.post("/survey/start", "") }
    panel.push(Diary { client, label, goal, is_attentive: rng.below(3) > 0 })
  }

  var turns =
    List.filled_by(panel.size, at => List.filled(panel[at].goal else 0, at)).flat_map(each => each)
  rng.shuffle(edit turns)
  for turn, at in turns {
    wait(1m)
    panel[at].choose_next(edit rng)
    panel[at].seconds_taken = 60 * (turn + 1)
  }

  panel
}

// By feature and level.
type Scores = Map<(Text, Text), F64>

fn plain_shares(scores: Scores, offers: [Named]) -> List<F64> {
  weights = offers.map(offer => offer.map((feature, level) => scores[(feature, level)]).sum().exp())
  weights.map(weight => weight / weights.sum())
}

// Checks how often each level is said to have been shown, and returns the scores of those that
// were.
fn read_scores(results: json.Doc, form: Form, fitted: [DiaryEntry]) -> Scores {
  var scores = Scores()
  for at, feature in form.features {
    for level, name in feature.levels {
      report = results.at("features").item(at).at("levels").item(level)
      times_shown = fitted.sum(choice => choice.shown.count(offer => offer[feature.name] == name))
      expect report.at("name").text() == name and report.at("times_shown").int() == times_shown
      score = report.at("score").opt_float()
      expect (score is none) == (times_shown == 0)
      if score is some(value) { scores[(feature.name, name)] = value }
    }
  }

  scores
}

// At the best fit, and only there, each level was chosen as often as the scores say it would be,
// apart from the prior's pull.
fn expect_best_fit(scores: Scores, fitted: [DiaryEntry]) {
  for (feature, level), score in scores {
    var surplus = 0.0
    for DiaryEntry { shown, chosen } in fitted {
      if chosen[feature] == level { surplus += 1.0 }
      for at, share in plain_shares(scores, shown) {
        if shown[at][feature] == level { surplus -= share }
      }
    }

    expect (surplus - score / 25.0).abs() < 1e-3
  }
}

fn expect_prediction(analyst: TestClient, study: Str, scores: Scores, market: List<Named>) {
  reply = ask_shares(analyst, study, market)
  if market.any(offer => offer.any((feature, level) => not scores.has((feature, level)))) {
    expect refusal(reply) == "422 level_not_shown"
    return
  }

  for at, share in plain_shares(scores, market) {
    expect json.decode<Named>(reply.json_at("shares.{at}.offer")) == market[at]
    expect (json.decode<F64>(reply.json_at("shares.{at}.share")) - share).abs() < 1e-9
  }
}

// `reply` is the results or a tally. Only the counts in `sealed` are null.
fn expect_counts(reply: json.Doc, form: Form, panel: [Diary], sealed: [Str] = []) {
  verdicts = panel.filter_map(diary => diary.verdict(form))
  used = verdicts.count(each => each == "used")
  for (name, count) in [
    ("invited", panel.size),
    ("responses", verdicts.size),
    ("used", used),
    ("excluded", verdicts.size - used),
  ] {
    expect reply.at(name).opt_int() == if sealed.has(name) { none } else { count }
  }

  for reason in ["incomplete", "failed_attention", "too_fast"] {
    expect reply.at("excluded_for").at(reason).opt_int()
      == if sealed.has(reason) { none } else { verdicts.count(each => each == reason) }
  }
}

fn expect_open_tally(analyst: TestClient, study: Str, form: Form, panel: [Diary]) {
  // Whoever has finished could be counted under either of two verdicts, by what they chose.
  var sealed = List<Str>()
  for diary in panel {
    if not form.exclusions.failed_attention or diary.choices.size <= form.sets { continue }
    sealed.push("failed_attention")
    is_hasty = diary.seconds_taken < form.exclusions.min_seconds
    if is_hasty { sealed.push("too_fast") } else { sealed.extend(["used", "excluded"]) }
  }

  expect_counts(json.parse(analyst.get("{study}/tally").body), form, panel, sealed)
}

fn expect_results(
  analyst: TestClient,
  study: Str,
  form: Form,
  panel: [Diary],
  edit rng: Rng,
  was_opened_earlier: Bool = false,
) {
  results = json.parse(analyst.get("{study}/results").body)
  listed = json.parse(analyst.get("{study}/panelists").body).at("panelists")
  for at, diary in panel {
    expect listed.item(at).at("label").text() == diary.label
    expect listed.item(at).at("verdict").opt_text() == diary.verdict(form)
  }

  expect_counts(results, form, panel)
  expect_counts(json.parse(analyst.get("{study}/tally").body), form, panel)

  used = panel.filter(diary => diary.verdict(form) == "used")
  fitted = used.flat_map(diary => diary.fitted(form, was_opened_earlier))
  expect results.at("choices_fitted").int() == fitted.size
  scores = read_scores(results, form, fitted)
  expect_best_fit(scores, fitted)

  var offers = form.all_offers()
  for _ in 0..4 {
    rng.shuffle(edit offers)
    expect_prediction(analyst, study, scores, copy offers[..rng.between(2, 3)])
  }
}

test "results and predictions follow from what the used panelists read and chose" (seed: Int)
    with scenarios {
  set_time_limit(120s)
  with_server(() => {
    ann = sign_up("ann")
    var rng = random.new(seed), studies = List<(Text, Form, List<Diary>)>()

    // They're all open together, so that one could be given another's responses.
    for _ in 0..3 {
      // A minimum is half a minute from any time that's taken, since requests take a little too.
      min_seconds = if rng.below(2) == 0 { 0 } else { 30 + 60 * rng.below(15) }
      exclusions = RulesForm { failed_attention: rng.below(3) > 0, min_seconds }
      form = Form { ..random_form(edit rng), exclusions }
      study = open_study(ann, form)
      studies.push((study, form, run_panel(ann, study, form, edit rng)))
    }

    for (study, form, panel) in studies {
      expect_open_tally(ann, study, form, panel)
      close_study(ann, study)
      expect_results(ann, study, form, panel, edit rng)
    }
  })
}

// `members` are positions in the list of panelists.
data SeenSegment { members: List<Int>, size: F64, scores: Scores }

// Checks that each used response is in one segment, which is fitted to just its members.
fn read_segments(reply: Reply, listed: Reply, form: Form, panel: [Diary]) -> List<SeenSegment> {
  list = json.parse(listed.body).at("panelists")
  numbers = List.filled_by(panel.size, at => list.item(at).at("segment").opt_int())
  for at, diary in panel {
    expect (numbers[at] is not none) == (diary.verdict(form) == "used")
  }

  used = numbers.count(number => number is not none)

  segments = List.filled_by(reply.int_at("segments.size"), at => {
    shown = json.parse(reply.json_at("segments.{at}"))
    members = List.filled_by(panel.size, each => each).filter(each => numbers[each] == at + 1)
    size = F64(members.size) / F64(used)
    expect shown.at("members").int() == members.size >= 10 and shown.at("size").float() == size

    fitted = members.flat_map(member => panel[member].fitted(form))
    scores = read_scores(shown, form, fitted)
    expect_best_fit(scores, fitted)
    SeenSegment { members, size, scores }
  })

  expect reply.int_at("used") == used and segments.sum(segment => segment.members.size) == used
  expect segments.map(segment => (-segment.members.size, segment.members[0])).is_sorted()
  segments
}

// A level that has no score counts as 0.
fn SeenSegment.match_with(self, choices: [DiaryEntry]) -> F64 {
  var chance = 1.0
  for DiaryEntry { shown, chosen } in choices {
    weights = shown.map(offer => {
      offer.map((feature, level) => @scores.get((feature, level)) else 0.0).sum().exp()
    })

    chance *= weights[shown.find(chosen) else panic("it was shown")] / weights.sum()
  }

  @size * chance
}

// Checks that nobody matches another segment better than their own. Returns the log likelihood.
fn expect_best_matches(segments: [SeenSegment], form: Form, panel: [Diary]) -> F64 {
  var log_likelihood = 0.0
  for at, own in segments {
    for member in own.members {
      matches = segments.map(segment => segment.match_with(panel[member].fitted(form)))
      expect matches.all(other => other <= matches[at] * (1.0 + 1e-6))
      log_likelihood += matches.sum().ln()
    }
  }

  log_likelihood
}

fn expect_blended_shares(reply: Reply, segments: [SeenSegment], market: List<Named>) {
  for segment in segments {
    if market.any(
      offer => offer.any((feature, level) => not segment.scores.has((feature, level)))
    ) {
      expect refusal(reply) == "422 level_not_shown"
      return
    }
  }

  for offer in 0..market.size {
    var blended = 0.0
    for at, segment in segments {
      share = plain_shares(segment.scores, market)[offer]
      expect (number_at(reply, "shares.{offer}.by_segment.{at}") - share).abs() < 1e-9
      blended += segment.size * share
    }

    expect (number_at(reply, "shares.{offer}.share") - blended).abs() < 1e-9
  }
}

// Returns whether there was a split to check.
fn expect_split(analyst: TestClient, study: Str, form: Form, panel: [Diary], count: Int) -> Bool {
  reply = ask_split(analyst, study, count)
  if reply.status() != 200 {
    expect refusal(reply) == "422 segment_too_small"
    return false
  }

  listed = analyst.get("{study}/panelists?limit=200&segments={count}")
  segments = read_segments(reply, listed, form, panel)
  expect segments.size == count

  log_likelihood = expect_best_matches(segments, form, panel)
  pooled = number_at(analyst.get("{study}/results"), "log_likelihood")
  per_segment = form.features.sum(feature => feature.levels.size) - form.features.size + 1
  log_used = F64(reply.int_at("used")).ln()
  for (name, expected) in [
    ("log_likelihood", log_likelihood),
    ("bic", -2.0 * log_likelihood + F64(count * per_segment - 1) * log_used),
    ("pooled_bic", -2.0 * pooled + F64(per_segment - 1) * log_used),
  ] {
    expect (number_at(reply, name) - expected).abs() < 1e-6
  }

  market = copy form.all_offers().last_items(count)
  expect_blended_shares(ask_shares(analyst, study, market, segments: count), segments, market)
  true
}

// These panelists choose at random, so many are close to being in another segment.
test "segments follow from what their members read and chose" (seed: Int) with scenarios {
  set_time_limit(120s)
  with_server(() => {
    ann = sign_up("ann")
    var rng = random.new(seed), has_checked = false
    while not has_checked {
      form = Form {
        ..random_form(edit rng),
        exclusions: RulesForm { failed_attention: true, min_seconds: 0 },
      }

      study = open_study(ann, form)
      panel = run_panel(ann, study, form, edit rng, extra_people: rng.between(40, 100))
      close_study(ann, study)
      for count in 2..=5 {
        if expect_split(ann, study, form, panel, count) { has_checked = true }
      }
    }
  })
}

test "a study that an earlier release opened with tied features goes on as any other" (seed: Int)
    with scenarios {
  set_time_limit(120s)
  with_either_release(() => {
    ann = sign_up("ann")
    var rng = random.new(seed), form = random_tight_form(edit rng)
    while form.tied_features().is_empty() { form = random_tight_form(edit rng) }
    study = saved_earlier(ann, form, :open)
    expect refusal(ask_open(ann, study)) == "409 not_draft"

    panel = run_panel(ann, study, form, edit rng)
    for DiaryEntry { shown, .. } in panel.flat_map(diary => diary.choices) {
      expect Set.of(shown.map(offer => json.encode(offer))).size == form.offers_per_set
      expect not shown.any(offer => form.forbids(offer))
    }

    expect_open_tally(ann, study, form, panel)
    close_study(ann, study)
    expect_results(ann, study, form, panel, edit rng, was_opened_earlier: true)
  })
}
