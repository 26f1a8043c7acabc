// These tests break each rule in `State.rules` on purpose. The routes never do, so nothing else
// would notice if a rule were weakened or removed.
import ./samples { design_of }

// Returns whether the rules let `user_id` make this edit to `before`.
fn is_allowed(before: State, user_id: Str, make_edit: fn(edit State)) -> Bool {
  var after = copy before, tx = saved_state.fake_tx(user_id, Moment.epoch())
  make_edit(edit after)
  saved_state.run_rules(before, after, edit tx)
  tx.broken_rule is none
}

fn sample_study() -> Study { Study { title: "Kettles", design: design_of([2, 2], 2, 2) } }

fn State.put_study(edit self, id: Str, take study: Study) {
  @studies.put(("ann", id), Private("ann", study))
}

// Ann has one study, whose id is "s".
fn with_study() -> State {
  var state = State {}
  state.put_study("s", sample_study())
  state
}

test "only its analyst can change a study" {
  before = with_study()
  expect is_allowed(before, "ann", state => state.studies.remove(("ann", "s")))
  expect not is_allowed(before, "bo", state => state.studies.remove(("ann", "s")))
  expect not is_allowed(before, "bo", state => state.put_study("t", sample_study()))
  expect not is_allowed(before, "bo", state => {
    state.studies.put(("bo", "t"), Private("ann", sample_study()))
  })
}

test "an analyst has at most 100 studies" {
  count = each(100, 101)
  expect (count == 100) == is_allowed(State {}, "ann", state => {
    for i in 0..count { state.put_study("{i}", sample_study()) }
  })
}

test "a removed analyst's rows are deleted, and nobody else's are" {
  var state = with_study(), tx = saved_state.fake_tx("ann", Moment.epoch())
  state.studies.put(("bo", "s"), Private("bo", sample_study()))
  state.remove_member(edit tx, "ann")
  expect state.studies.all().keys() == [("bo", "s")]
}
