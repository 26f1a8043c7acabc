// Counts a study's responses by their verdicts, for its results and its tally.
import ./exclusions { ExclusionRules, Verdict }
import ./response_views { Sealed }

// How many responses got each verdict.
pub data Counts { used: Int, incomplete: Int, failed_attention: Int, too_fast: Int }

pub spec fn Counts.count_of(self, verdict: Verdict) -> Int {
  match verdict {
    :used => @used
    :incomplete => @incomplete
    :failed_attention => @failed_attention
    :too_fast => @too_fast
  }
}

pub fn Counts.of(verdicts: [Verdict]) -> Counts {
  claim result.used + result.incomplete + result.failed_attention + result.too_fast == verdicts.size
  claim every verdict: Verdict { result.count_of(verdict) == verdicts.count_of(verdict) }

  Counts {
    used: verdicts.count(verdict => verdict is :used),
    incomplete: verdicts.count(verdict => verdict is :incomplete),
    failed_attention: verdicts.count(verdict => verdict is :failed_attention),
    too_fast: verdicts.count(verdict => verdict is :too_fast),
  }
}

pub fn Counts.excluded(self) -> Int { @incomplete + @failed_attention + @too_fast }

// Counts that may not all be known yet. One is none while it depends on sealed choices.
pub data KnownCounts {
  used: Int?,
  excluded: Int?,
  incomplete: Int,
  failed_attention: Int?,
  too_fast: Int?,
}

// The counts that these responses would get, as far as they can be told without their choices.
pub fn KnownCounts.of(rules: ExclusionRules, responses: [Sealed]) -> KnownCounts {
  counts = Counts.of(responses.map(response => rules.judge_sealed(response)))
  if not rules.failed_attention { return counts.all_known() }

  // Anyone who has finished may have failed the check, which would move them out of their count.
  KnownCounts {
    used: if counts.used == 0 { 0 } else { none },
    excluded: if counts.used == 0 { counts.excluded() } else { none },
    incomplete: counts.incomplete,
    failed_attention: if counts.incomplete == responses.size { 0 } else { none },
    too_fast: if counts.too_fast == 0 { 0 } else { none },
  }
}

pub fn Counts.all_known(self) -> KnownCounts {
  Counts { used, incomplete, failed_attention, too_fast } = self
  KnownCounts { used, excluded: @excluded(), incomplete, failed_attention, too_fast }
}
