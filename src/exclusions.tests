import ./samples { answered }

const strict = ExclusionRules { min_seconds: 30 }
const lenient = ExclusionRules { failed_attention: false }

test "an unfinished response is excluded, whatever the rules" {
  choices = each<List<u8>>([], [0], [0, 1])
  expect each(strict, lenient).judge(answered(choices, 1s)) == :incomplete
}

test "attention is judged by the offer that was chosen, and not its position" {
  expect strict.judge(answered([0, 0, 1])) == :used
  expect strict.judge(answered([1, 0, 0])) == :used
  expect strict.judge(answered([0, 0, 0])) == :failed_attention
  expect lenient.judge(answered([0, 0, 0])) == :used
}

test "exactly the minimum time is enough" {
  expect strict.judge(answered([0, 0, 1], 30s)) == :used
  expect strict.judge(answered([0, 0, 1], 29_999ms)) == :too_fast
}

test "with no minimum, a clock that was set back excludes nobody" {
  expect lenient.judge(answered([0, 0, 1], 0s - 1h)) == :used
}

test "a response that breaks two rules gets the first" {
  expect strict.judge(answered([0, 0, 0], 1s)) == :failed_attention
}
