// The third set repeats the first, with its offers swapped.
fn answered(choices: List<u8>, time_taken: Duration = 1m) -> Unsealed {
  questionnaire = Questionnaire { sets: [[[0], [1]], [[1], [2]], [[1], [0]]], repeated: 0 }
  Unsealed { questionnaire, choices, time_taken }
}

const strict = ExclusionRules { min_seconds: 30 }
const lenient = ExclusionRules { failed_attention: false }

test "an unfinished response is excluded, whatever the rules" {
  choices = each<List<u8>>([], [0], [0, 1])
  expect each(strict, lenient).judge(answered(choices, 1s)) == :incomplete
}

test "attention is judged by the offer that was chosen, and not its position" {
  expect strict.judge(answered([0, 0, 1])) == :used
  expect strict.judge(answered([1, 0, 0])) == :used
  expect strict.judge(answered([0, 0, 0])) == :failed_attention
  expect lenient.judge(answered([0, 0, 0])) == :used
}

test "exactly the minimum time is enough" {
  expect strict.judge(answered([0, 0, 1], 30s)) == :used
  expect strict.judge(answered([0, 0, 1], 29_999ms)) == :too_fast
}

test "with no minimum, a clock that was set back excludes nobody" {
  expect lenient.judge(answered([0, 0, 1], 0s - 1h)) == :used
}

test "a response that breaks two rules gets the first" {
  expect strict.judge(answered([0, 0, 0], 1s)) == :failed_attention
}

test "each verdict is counted under its own name" {
  counts = Counts.of(Verdict.all.flat_map(verdict => List.filled(Int(verdict) + 1, verdict)))
  expect counts == Counts { used: 1, incomplete: 2, failed_attention: 3, too_fast: 4 }
  expect counts.excluded() == 9
}

// Returns the count if it's the same in every outcome.
fn settled(outcomes: [Counts], count: fn(Counts) -> Int) -> Int? {
  first = count(outcomes[0])
  if outcomes.all(outcome => count(outcome) == first) { first } else { none }
}

test "a count of sealed responses is given just when no choices could change it" {
  rules = ExclusionRules { failed_attention: each(false, true), min_seconds: each(0, 30) }
  panel = List.filled_by(each(0..=3), _ => {
    Sealed { is_finished: each(false, true), time_taken: each(0s - 1h, 29_999ms, 30s) }
  })

  // Each bit says whether one panelist passes the attention check.
  outcomes = List.filled_by(8, passes => Counts.of(List.filled_by(panel.size, at => {
    choices: List<u8> = if panel[at].is_finished { [0, 0, u8((passes >> at) & 1)] } else { [0, 0] }
    rules.judge(answered(choices, panel[at].time_taken))
  })))

  known = rules.count_sealed(panel)
  expect known.used == settled(outcomes, counts => counts.used)
  expect known.excluded == settled(outcomes, counts => counts.excluded())
  expect known.incomplete == settled(outcomes, counts => counts.incomplete)
  expect known.failed_attention == settled(outcomes, counts => counts.failed_attention)
  expect known.too_fast == settled(outcomes, counts => counts.too_fast)
}
