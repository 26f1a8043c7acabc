import ./samples { answered }

test "each verdict is counted under its own name" {
  counts = Counts.of(Verdict.all.flat_map(verdict => List.filled(Int(verdict) + 1, verdict)))
  expect counts == Counts { used: 1, incomplete: 2, failed_attention: 3, too_fast: 4 }
  expect counts.excluded() == 9
}

// Returns the count if it's the same in every outcome.
fn settled(outcomes: [Counts], count: fn(Counts) -> Int) -> Int? {
  first = count(outcomes[0])
  if outcomes.all(outcome => count(outcome) == first) { first } else { none }
}

test "a count of sealed responses is given just when no choices could change it" {
  rules = ExclusionRules { failed_attention: each(false, true), min_seconds: each(0, 30) }
  panel = List.filled_by(each(0..=3), _ => {
    Sealed { is_finished: each(false, true), time_taken: each(0s - 1h, 29_999ms, 30s) }
  })

  // Each bit says whether one panelist passes the attention check.
  outcomes = List.filled_by(8, passes => Counts.of(List.filled_by(panel.size, at => {
    choices: List<u8> = if panel[at].is_finished { [0, 0, u8((passes >> at) & 1)] } else { [0, 0] }
    rules.judge(answered(choices, panel[at].time_taken))
  })))

  known = KnownCounts.of(rules, panel)
  expect known.used == settled(outcomes, counts => counts.used)
  expect known.excluded == settled(outcomes, counts => counts.excluded())
  expect known.incomplete == settled(outcomes, counts => counts.incomplete)
  expect known.failed_attention == settled(outcomes, counts => counts.failed_attention)
  expect known.too_fast == settled(outcomes, counts => counts.too_fast)
}
