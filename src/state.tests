// These tests break each rule in `State.rules` on purpose. The routes never do, so nothing else
// would notice if a rule were weakened or removed.
import ./exclusions { ExclusionRules }
import ./model { Model }
import ./offers { Offer }
import ./samples { design_of, pair }
import ./split { Segment }
import ./study { Status }

// Returns whether the rules let `user_id` make this edit to `before`, at the time `now`.
fn is_allowed_at(now: Moment, before: State, user_id: Str, make_edit: fn(edit State)) -> Bool {
  var after = copy before, tx = saved_state.fake_tx(user_id, now)
  make_edit(edit after)
  saved_state.run_rules(before, after, edit tx)
  tx.broken_rule is none
}

fn is_allowed(before: State, user_id: Str, make_edit: fn(edit State)) -> Bool {
  is_allowed_at(Moment.epoch(), before, user_id, make_edit)
}

// This skips `Study.open`, so its repeated set is fitted once, unless a test says otherwise.
fn sample_study(status: Status = :draft) -> Study {
  Study { title: "Kettles", design: design_of([2, 2], 2, 2), exclusions: ExclusionRules {}, status }
}

fn State.put_study(edit self, id: Str, take study: Study) {
  @studies.put(("ann", id), Private("ann", study))
}

// Ann has one study, whose id is "s".
fn with_study(status: Status = :draft) -> State {
  var state = State {}
  state.put_study("s", sample_study(status))
  state
}

// Each of the invitation's sets is `set`.
fn State.put_invitation(edit self, study: Str, id: Str, set: List<Offer> = [[0, 0], [1, 1]]) {
  @put_questionnaire(study, id, Questionnaire { sets: List.filled(3, set), repeated: 0 })
}

fn State.put_questionnaire(edit self, study: Str, id: Str, questionnaire: Questionnaire) {
  invitation = Invitation { label: "", token_hash: "{study} {id}", questionnaire }
  @invitations.put(("ann", study, id), Private("ann", invitation))
}

fn State.put_response(
  edit self,
  id: Str,
  choices: [u8],
  started_at: Moment = Moment.epoch(),
  chosen_at: Moment = Moment.epoch(),
) {
  var response = Response(started_at)
  for position in choices { response.choose(position, chosen_at) }
  @responses.put(("ann", "s", id), Private("ann", response))
}

// Ann's study has one panelist, whose id is "p", and who has made one choice.
fn with_panelist(status: Status = :open) -> State {
  var state = with_study(status)
  state.put_invitation("s", "p")
  state.put_response("p", [1])
  state
}

fn State.put_results(edit self, counted: [Verdict], choice_count: Int = 0) {
  model = Model { ..Model.of([], []), choice_count }
  results = Results { counts: Counts.of(counted), model }
  @results.put(("ann", "s"), Private("ann", results))
}

fn State.put_verdict(edit self, id: Str, verdict: Verdict = :incomplete) {
  @verdicts.put(("ann", "s", id), Private("ann", verdict))
}

fn State.add_analysis(edit self) {
  @put_results([:incomplete])
  @put_verdict("p")
}

fn with_results() -> State {
  var state = with_panelist(:closed)
  state.add_analysis()
  state
}

test "only its analyst can change a study" {
  before = with_study()
  expect is_allowed(before, "ann", state => state.studies.remove(("ann", "s")))
  expect not is_allowed(before, "bo", state => state.studies.remove(("ann", "s")))
  expect not is_allowed(before, "bo", state => state.put_study("t", sample_study()))
  expect not is_allowed(before, "bo", state => {
    state.studies.put(("bo", "t"), Private("ann", sample_study()))
  })
}

test "a study's status only moves forward, a step at a time" {
  (was, now) = (each(Status.all), each(Status.all))
  expect is_allowed(with_study(was), "ann", state => state.put_study("s", sample_study(now)))
    == (Int(now) - Int(was) is 0 | 1)
}

test "only a draft can be edited" {
  status = each(Status.all)
  edited = each(
    Study { ..sample_study(status), design: design_of([2, 3], 2, 2) },
    Study { ..sample_study(status), exclusions: ExclusionRules { min_seconds: 5 } },
    Study { ..sample_study(status), repeated_set: :left_out },
  )

  expect is_allowed(with_study(status), "ann", state => state.put_study("s", edited))
    == (status is :draft)
  expect not is_allowed(with_study(:open), "ann", state => {
    state.put_study("s", Study { ..edited, status: :closed })
  })
}

test "an analyst invites to their own open study, and that's final" {
  (status, user) = (each(Status.all), each("ann", "bo"))
  expect is_allowed(with_study(status), user, state => state.put_invitation("s", "p"))
    == (status is :open and user == "ann")

  before = with_panelist()
  expect not is_allowed(before, "ann", state => state.put_invitation("missing", "p"))
  expect not is_allowed(before, "ann", state => state.put_invitation("s", "p", [[0, 1], [1, 0]]))
  expect not is_allowed(before, "ann", state => state.invitations.remove(("ann", "s", "p")))
}

test "a panelist is given only sets that the design permits" {
  expect not is_allowed(with_study(:open), "ann", state => {
    state.put_invitation("s", "p", [[0, 1], [0, 1]])
  })
}

test "a panelist isn't given a forbidden combination" {
  var before = State {}
  before.put_study("s", Study {
    ..sample_study(:open),
    design: design_of([2, 2], 2, 2, [pair(0, 0, 1, 1)]),
  })

  expect is_allowed(before, "ann", state => state.put_invitation("s", "p", [[0, 0], [1, 0]]))
  expect not is_allowed(before, "ann", state => state.put_invitation("s", "p", [[0, 0], [0, 1]]))
}

test "a panelist is given as many sets as the design has, and then a repeat" {
  one: List<Offer> = [[0, 0], [1, 1]]
  other: List<Offer> = [[0, 0], [1, 0]]
  (questionnaire, is_valid) = each(
    (Questionnaire { sets: [one, other, one.reversed()], repeated: 0 }, true),
    (Questionnaire { sets: [one, other, one.reversed()], repeated: 1 }, false),
    (Questionnaire { sets: [one, other, one.reversed()], repeated: 2 }, false),
    (Questionnaire { sets: [one, one.reversed()], repeated: 0 }, false),
    (Questionnaire { sets: [one, other, one, one.reversed()], repeated: 0 }, false),
    (Questionnaire { sets: [], repeated: 0 }, false),
  )

  expect is_valid == is_allowed(
    with_study(:open),
    "ann",
    state => state.put_questionnaire("s", "p", questionnaire),
  )
}

test "a response is only added to, by its panelist, while the study is open" {
  (status, user) = (each(Status.all), each("panelist:p", "panelist:q", "ann", ""))
  expect is_allowed(with_panelist(status), user, state => state.put_response("p", [1, 0]))
    == (status is :open and user == "panelist:p")

  before = with_panelist()
  expect not is_allowed(before, user, state => state.put_response("p", [0]))
  expect not is_allowed(before, user, state => state.put_response("p", []))
  expect not is_allowed(before, user, state => state.put_response("p", [1], Moment.epoch() - 1h))
  expect not is_allowed(before, user, state => state.put_response("q", []))
  expect not is_allowed(before, user, state => state.responses.remove(("ann", "s", "p")))
}

test "a response starts at the time that it's first saved" {
  var before = with_study(:open)
  before.put_invitation("s", "p")
  (now, error) = (Moment.epoch() + 1h, each(0s, 1ms, 0s - 1ms))
  expect (error == 0s) == is_allowed_at(now, before, "panelist:p", state => {
    state.put_response("p", [], started_at: now + error)
  })

  expect (error == 0s) == is_allowed_at(now, before, "panelist:p", state => {
    state.put_response("p", [1], started_at: now, chosen_at: now + error)
  })
}

test "a response's clock only moves with a choice, and to the time of that choice" {
  (now, error) = (Moment.epoch() + 1h, each(0s, 1ms, 0s - 1ms, 0s - 1h))
  expect (error == 0s) == is_allowed_at(now, with_panelist(), "panelist:p", state => {
    state.put_response("p", [1, 0], chosen_at: now + error)
  })

  // Otherwise someone who had hurried could come back later, and be counted as careful.
  expect not is_allowed_at(now, with_panelist(), "panelist:p", state => {
    state.put_response("p", [1], chosen_at: now)
  })
}

test "each choice is one of the offers in its set" {
  // There are three sets of two offers.
  (choices, is_valid) = each<(List<u8>, Bool)>(
    ([1, 1], true),
    ([1, 1, 0], true),
    ([1, 2], false),
    ([1, 2, 0], false),
    ([1, 0, 255], false),
    ([1, 0, 0, 0], false),
  )

  expect is_allowed(with_panelist(), "panelist:p", state => state.put_response("p", choices))
    == is_valid
}

test "a closed study gets results once, which count every response" {
  closed = with_panelist(:closed)
  expect is_allowed(closed, "", state => state.add_analysis())
  expect not is_allowed(with_panelist(:open), "", state => state.add_analysis())
  expect not is_allowed(closed, "", state => state.put_results([:incomplete]))
  expect not is_allowed(closed, "", state => {
    state.put_results(each<List<Verdict>>([], [:used, :incomplete]))
    state.put_verdict("p")
  })

  expect not is_allowed(with_results(), "", state => state.put_results([:used]))
  expect not is_allowed(with_results(), "ann", state => state.results.remove(("ann", "s")))
}

test "a response gets its verdict along with the results" {
  expect not is_allowed(with_panelist(:closed), "", state => state.put_verdict("p"))
  expect not is_allowed(with_results(), "", state => state.put_verdict("p", :used))
  expect not is_allowed(with_panelist(:closed), "", state => {
    state.put_results([:incomplete])
    state.put_verdict("someone else")
  })
}

// A closed study with a minimum of ten seconds. Each panelist's id is the verdict that they've
// earned.
fn with_each_verdict() -> State {
  var state = State {}
  state.put_study("s", Study {
    ..sample_study(:closed),
    exclusions: ExclusionRules { min_seconds: 10 },
  })

  for verdict in Verdict.all { state.put_invitation("s", verdict.name) }
  state.put_response("used", [1, 0, 1], chosen_at: Moment.epoch() + 10s)
  state.put_response("incomplete", [1, 0], chosen_at: Moment.epoch() + 10s)
  state.put_response("failed_attention", [1, 0, 0], chosen_at: Moment.epoch() + 10s)
  state.put_response("too_fast", [1, 0, 1], chosen_at: Moment.epoch() + 9s)
  state
}

fn State.put_earned_verdicts(edit self) {
  for verdict in Verdict.all { @put_verdict(verdict.name, verdict) }
}

test "two panelists can't be given each other's verdicts" {
  (one, other) = (each(Verdict.all), each(Verdict.all))
  expect (one == other) == is_allowed(with_each_verdict(), "", state => {
    state.put_results(Verdict.all, choice_count: 2)
    state.put_earned_verdicts()
    state.put_verdict(one.name, other)
    state.put_verdict(other.name, one)
  })
}

test "the results count each verdict under its own name" {
  (one, other) = (each(Verdict.all), each(Verdict.all))
  counted = Verdict.all.map(verdict => if verdict == one { other } else { verdict })
  expect (one == other) == is_allowed(with_each_verdict(), "", state => {
    state.put_results(counted, choice_count: 2 * counted.count(verdict => verdict is :used))
    state.put_earned_verdicts()
  })
}

test "the results are fitted to as many choices as the used responses made, without the repeat" {
  choice_count = each(0..9)
  expect (choice_count == 2) == is_allowed(with_each_verdict(), "", state => {
    state.put_results(Verdict.all, choice_count)
    state.put_earned_verdicts()
  })
}

test "a study that leaves out the repeated set has one choice fewer fitted for each response" {
  var before = with_each_verdict()
  study = before.peek_study(("ann", "s")) else panic("it was saved")
  before.put_study("s", Study { ..study, repeated_set: :left_out })
  choice_count = each(0..4)
  expect (choice_count == 1) == is_allowed(before, "", state => {
    state.put_results(Verdict.all, choice_count)
    state.put_earned_verdicts()
  })
}

test "verdicts and results belong to the study's analyst" {
  expect not is_allowed(with_panelist(:closed), "", state => {
    state.add_analysis()
    state.verdicts.put(("ann", "s", "p"), Private("bo", Verdict.incomplete))
  })

  expect not is_allowed(with_panelist(:closed), "", state => {
    state.add_analysis()
    results = Results { counts: Counts.of([:incomplete]), model: Model.of([], []) }
    state.results.put(("ann", "s"), Private("bo", results))
  })
}

test "a study's rows are deleted with it" {
  before = with_results()
  expect is_allowed(before, "ann", state => state.remove_study(("ann", "s")))
  expect not is_allowed(before, "ann", state => state.studies.remove(("ann", "s")))
}

fn State.put_outcome(edit self, outcome: SplitOutcome, count: Int = 2, owner: Str = "ann") {
  @splits.put(("ann", "s", count), Private(owner, outcome))
}

// Panelists 0 to 20 of Ann's closed study were used, and 21 wasn't.
fn with_used_panel() -> State {
  var state = with_study(:closed)
  for id in 0..=21 {
    state.put_verdict("{id}", if id == 21 { :too_fast } else { :used })
  }

  state
}

// A segment of the panelists from `first` to `last`, who each made two choices.
fn segment_of(first: Int, last: Int, extra_choices: Int = 0) -> Segment {
  members = List.filled_by(last - first + 1, at => "{first + at}")
  model = Model { ..Model.of([], []), choice_count: 2 * members.size + extra_choices }
  Segment { members, model }
}

fn found(segments: [Segment]) -> SplitOutcome { :found(Split { segments, log_likelihood: 0.0 }) }

test "an analyst splits their own closed study" {
  (status, user, owner) = (each(Status.all), each("ann", "bo", ""), each("ann", "bo"))
  expect is_allowed(with_study(status), user, state => state.put_outcome(:pending, owner: owner))
    == (status is :closed and user == "ann" and owner == "ann")
  expect not is_allowed(State {}, "ann", state => state.put_outcome(:pending))
}

test "a count's outcome is final, and is only deleted with its study" {
  outcomes: List<SplitOutcome> = [
    :pending,
    :too_small,
    found([segment_of(0, 10), segment_of(11, 20)]),
    found([segment_of(10, 20), segment_of(0, 9)]),
  ]

  (was, now) = (each(outcomes), each(outcomes))
  var before = with_used_panel()
  before.put_outcome(was)
  expect is_allowed(before, "", state => state.put_outcome(now)) == (was is :pending or was == now)
  expect not is_allowed(before, "ann", state => state.splits.remove(("ann", "s", 2)))
  expect is_allowed(before, "ann", state => state.remove_study(("ann", "s")))
  expect not is_allowed(before, "ann", state => {
    state.remove_study(("ann", "s"))
    state.put_outcome(was)
  })
}

test "a split has each used response in one segment, and no other response in any" {
  (second, count, is_valid) = each(
    (segment_of(10, 20), 2, true),
    (segment_of(10, 20), 3, false),
    (segment_of(11, 20), 2, false),
    (segment_of(9, 20), 2, false),
    (segment_of(9, 19), 2, false),
    (segment_of(10, 21), 2, false),
    (segment_of(11, 21), 2, false),
    (segment_of(10, 20, extra_choices: 2), 2, false),
  )

  expect is_valid == is_allowed(with_used_panel(), "ann", state => {
    state.put_outcome(found([segment_of(0, 9), second]), count)
  })
}

test "a study has at most 5,000 panelists, and an analyst 50,000" {
  var before = with_study(:open)
  before.put_study("t", sample_study(:open))
  for i in 1..5_000 { before.put_invitation("s", "{i}") }
  expect is_allowed(before, "ann", state => state.put_invitation("s", "last"))
  before.put_invitation("s", "last")
  expect not is_allowed(before, "ann", state => state.put_invitation("s", "extra"))

  for i in 1..45_000 { before.put_invitation("other", "{i}", []) }
  expect is_allowed(before, "ann", state => state.put_invitation("t", "last"))
  before.put_invitation("t", "last")
  expect not is_allowed(before, "ann", state => state.put_invitation("t", "extra"))
}

test "an analyst has at most 100 studies" {
  count = each(100, 101)
  expect (count == 100) == is_allowed(State {}, "ann", state => {
    for i in 0..count { state.put_study("{i}", sample_study()) }
  })
}

test "a removed analyst's rows are deleted, and nobody else's are" {
  var state = with_results(), tx = saved_state.fake_tx("ann", Moment.epoch())
  state.studies.put(("bo", "s"), Private("bo", sample_study()))
  state.put_study("t", sample_study())
  while state.remove_member(edit tx, "ann") {}
  expect state.studies.all().keys() == [("bo", "s")]
  expect not state.has_rows_under(("ann", "s"))
}
