// The third set repeats the first, with its offers swapped.
fn answered(choices: List<u8>, time_taken: Duration = 1m) -> Unsealed {
  questionnaire = Questionnaire { sets: [[[0], [1]], [[1], [2]], [[1], [0]]], repeated: 0 }
  Unsealed { questionnaire, choices, time_taken }
}

const strict = ExclusionRules { min_seconds: 30 }
const lenient = ExclusionRules { failed_attention: false }

test "an unfinished response is excluded, whatever the rules" {
  choices = each<List<u8>>([], [0], [0, 1])
  expect each(strict, lenient).judge(answered(choices, 1s)) == :incomplete
}

test "attention is judged by the offer that was chosen, and not its position" {
  expect strict.judge(answered([0, 0, 1])) == :used
  expect strict.judge(answered([1, 0, 0])) == :used
  expect strict.judge(answered([0, 0, 0])) == :failed_attention
  expect lenient.judge(answered([0, 0, 0])) == :used
}

test "exactly the minimum time is enough" {
  expect strict.judge(answered([0, 0, 1], 30s)) == :used
  expect strict.judge(answered([0, 0, 1], 29_999ms)) == :too_fast
}

test "with no minimum, a clock that was set back excludes nobody" {
  expect lenient.judge(answered([0, 0, 1], 0s - 1h)) == :used
}

test "a response that breaks two rules gets the first" {
  expect strict.judge(answered([0, 0, 0], 1s)) == :failed_attention
}

test "each verdict is counted under its own name" {
  counts = Counts.of(Verdict.all.flat_map(verdict => List.filled(Int(verdict) + 1, verdict)))
  expect counts == Counts { used: 1, incomplete: 2, failed_attention: 3, too_fast: 4 }
  expect counts.excluded() == 9
}
