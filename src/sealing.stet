// Proves that no reply depends on which offers a panelist chose. Nothing calls this code. Each
// function makes a reply twice, with one saved response swapped for another, and compares the two,
// refusals included. A new route that reads responses, verdicts or results needs a function here.
import error
import server/private_rows { Private }
import ./access { Analyst, Panelist }
import ./counts { KnownCounts }
import ./exclusions { ExclusionRules }
import ./panelists
import ./response { Response }
import ./results { Market }
import ./segments
import ./split { SegmentCount }
import ./state { PanelistKey, State }
import ./survey { ChoiceForm }
import ./tally

// A response to save in place of the one at `key`.
pub data Swap { key: PanelistKey, other: Private<Response> }

spec fn Swap.only_changes_choices(self, state: State) -> Bool {
  state.responses.row(@key) is some(row) and are_alike(row, @other)
}

// They differ in nothing but which offers were chosen.
spec fn are_alike(row: Private<Response>, other_row: Private<Response>) -> Bool {
  row.owner == other_row.owner
    and inside(row) is some(one)
    and inside(other_row) is some(other)
    and one.choice_count() == other.choice_count()
    and one.started_at == other.started_at
    and one.last_active_at == other.last_active_at
}

// A write hasn't copied anything about the swapped choices to where a later reply could show it.
spec fn Swap.is_still_all_that_differs(self, state: State, swapped: State) -> Bool {
  identical(swapped, State { ..state, responses: swapped.responses })
    and swapped.responses.differs_only_at(state.responses, @key)
    and state.responses.row(@key) is some(row)
    and swapped.responses.row(@key) is some(other_row)
    and are_alike(row, other_row)
}

spec fn inside(row: Private<Response>) -> Response? { row.read(private_rows.read_as(row.owner)) }

fn Swap.applied_to(self, state: State) -> State {
  var swapped = copy state
  swapped.responses.put(@key, @other)
  swapped
}

type Outcome<T> = replied(T) | refused(error.Error)

fn outcome<T>(reply: fn() -> T fails error.Error) -> Outcome<T> {
  :replied(reply() catch refusal { return :refused(refusal) })
}

pub fn showing_tells_nothing(state: State, swap: Swap, panelist: Panelist) -> ProofOnly<Bool>
    fails nothing {
  proved require swap.only_changes_choices(state)
  claim result

  swapped = swap.applied_to(state)
  one = outcome(() => survey.view(state, panelist))
  other = outcome(() => survey.view(swapped, panelist))
  proof_only(identical(one, other))
}

pub fn starting_tells_nothing(
  edit state: State,
  swap: Swap,
  panelist: Panelist,
  now: Moment,
) -> ProofOnly<Bool> fails nothing {
  proved require swap.only_changes_choices(state)
  claim result

  var swapped = swap.applied_to(state)
  one = outcome(() => survey.record_start(edit state, panelist, now))

  // allow(lost-edit): the copy is only there to be compared.
  other = outcome(() => survey.record_start(edit swapped, panelist, now))
  proof_only(identical(one, other) and swap.is_still_all_that_differs(state, swapped))
}

pub fn choosing_tells_nothing(
  edit state: State,
  swap: Swap,
  panelist: Panelist,
  choice: ChoiceForm,
  now: Moment,
) -> ProofOnly<Bool> fails nothing {
  proved require swap.only_changes_choices(state)
  claim result

  var swapped = swap.applied_to(state)
  one = outcome(() => survey.record_choice(edit state, panelist, choice, now))

  // allow(lost-edit): the copy is only there to be compared.
  other = outcome(() => survey.record_choice(edit swapped, panelist, choice, now))
  prove identical(one, other)
  prove swapped.responses.differs_only_at(state.responses, swap.key)
  proof_only(identical(one, other) and swap.is_still_all_that_differs(state, swapped))
}

pub fn listing_tells_nothing(
  state: State,
  swap: Swap,
  analyst: Analyst,
  id: Str,
  query: panelists.PageQuery,
) -> ProofOnly<Bool> fails nothing {
  proved require swap.only_changes_choices(state)
  claim result

  swapped = swap.applied_to(state)
  one = outcome(() => panelists.page_of(state, analyst, id, query))
  other = outcome(() => panelists.page_of(swapped, analyst, id, query))
  proof_only(identical(one, other))
}

pub fn tally_tells_nothing(state: State, swap: Swap, analyst: Analyst, id: Str) -> ProofOnly<Bool>
    fails nothing {
  proved require swap.only_changes_choices(state)
  claim result

  swapped = swap.applied_to(state)

  // The store doesn't promise the same order of keys in both, but no count depends on their order.
  keys = state.panelists_who_started(analyst.key(id))
  other_keys = swapped.panelists_who_started(analyst.key(id))
  prove every key: PanelistKey { keys.has(key) == other_keys.has(key) }
  prove is_permutation(keys, other_keys)

  prove other_keys.map(key => access.saved_sealed(state, key))
    == other_keys.map(key => access.saved_sealed(swapped, key))
  prove every rules: ExclusionRules {
    KnownCounts.of(rules, keys.map(key => access.saved_sealed(state, key)))
      == KnownCounts.of(rules, other_keys.map(key => access.saved_sealed(swapped, key)))
  }

  one = outcome(() => tally.view(state, analyst, id))
  other = outcome(() => tally.view(swapped, analyst, id))
  proof_only(identical(one, other))
}

pub fn results_tell_nothing(state: State, swap: Swap, analyst: Analyst, id: Str) -> ProofOnly<Bool>
    fails nothing {
  proved require swap.only_changes_choices(state)
  claim result

  swapped = swap.applied_to(state)
  one = outcome(() => results.view(state, analyst, id))
  other = outcome(() => results.view(swapped, analyst, id))
  proof_only(identical(one, other))
}

pub fn predictions_tell_nothing(
  state: State,
  swap: Swap,
  analyst: Analyst,
  id: Str,
  market: Market,
) -> ProofOnly<Bool> fails nothing {
  proved require swap.only_changes_choices(state)
  claim result

  swapped = swap.applied_to(state)
  one = outcome(() => results.shares(state, analyst, id, market))
  other = outcome(() => results.shares(swapped, analyst, id, market))
  proof_only(identical(one, other))
}

pub fn segments_tell_nothing(
  state: State,
  swap: Swap,
  analyst: Analyst,
  id: Str,
  count: SegmentCount,
) -> ProofOnly<Bool> fails nothing {
  proved require swap.only_changes_choices(state)
  claim result

  swapped = swap.applied_to(state)
  one = outcome(() => segments.view(state, analyst, id, count))
  other = outcome(() => segments.view(swapped, analyst, id, count))
  proof_only(identical(one, other))
}
