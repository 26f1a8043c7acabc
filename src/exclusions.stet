// Decides whether a response is used or excluded, by the rules that the study opened with.
import json { Json }
import ./features { Feature }
import ./offers { Offer }
import ./questionnaire { Questionnaire }

pub type MinSeconds = Int where 0 <= it <= 86_400

// An unfinished response is always excluded.
pub data ExclusionRules is Json { failed_attention: Bool = true, min_seconds: MinSeconds = 0 }

// Every case but the first is a reason for exclusion. A response gets the first that applies.
pub type Verdict = used | incomplete | failed_attention | too_fast

// A response whose choices can be read. Each is the position of an offer in its set.
pub data Unsealed { questionnaire: Questionnaire, choices: List<u8>, time_taken: Duration }

// All that may be known of a response while its study is open.
pub data Sealed { is_finished: Bool, time_taken: Duration }

// A response is used unless it's unfinished, or breaks a rule that the study has.
pub spec fn ExclusionRules.accepts(self, response: Unsealed) -> Bool {
  response.choices.size >= response.questionnaire.sets.size
    and not (@failed_attention and response.changed_their_mind())
    and (@min_seconds == 0 or response.time_taken.micros() >= @min_seconds * 1_000_000)
}

pub fn ExclusionRules.judge(self, response: Unsealed) -> Verdict {
  claim (result is :used) == @accepts(response)

  // Nobody is excluded for a reason that isn't true of them.
  claim if result is :incomplete { response.choices.size < response.questionnaire.sets.size }
  claim if result is :failed_attention { @failed_attention and response.changed_their_mind() }
  claim if result is :too_fast { response.time_taken.micros() < @min_seconds * 1_000_000 }

  if response.choices.size < response.questionnaire.sets.size { return :incomplete }
  if @failed_attention and not response.is_consistent() { return :failed_attention }
  if @is_too_fast(response.time_taken) { :too_fast } else { :used }
}

// The verdict that a response will get, unless it turns out to have failed the attention check.
pub fn ExclusionRules.judge_sealed(self, response: Sealed) -> Verdict {
  if not response.is_finished { return :incomplete }
  if @is_too_fast(response.time_taken) { :too_fast } else { :used }
}

// A time can be negative if the clock was set back, which mustn't exclude anyone when there's no
// minimum.
fn ExclusionRules.is_too_fast(self, time_taken: Duration) -> Bool {
  @min_seconds > 0 and time_taken < Duration.from_seconds(@min_seconds)
}

spec fn Unsealed.chosen_offer(self, set: Int) -> Offer? {
  (try @questionnaire.sets.get(set)).get(try @choices.get(set))
}

// The rule on saved questionnaires sees to this.
pub spec fn Unsealed.has_whole_offers(self, features: [Feature]) -> Bool {
  every set in @questionnaire.sets {
    every offer in set { offers.is_whole(features, offer) }
  }
}

spec fn Unsealed.changed_their_mind(self) -> Bool {
  @chosen_offer(@questionnaire.repeated) != @chosen_offer(@questionnaire.sets.size - 1)
}

// Whether the panelist chose the same offer both times that they saw the repeated set.
fn Unsealed.is_consistent(self) -> Bool {
  Questionnaire { sets, repeated } = @questionnaire
  last = sets.size - 1
  sets[repeated][@choices[repeated]] == sets[last][@choices[last]]
}

// How many responses got each verdict.
pub data Counts { used: Int, incomplete: Int, failed_attention: Int, too_fast: Int }

pub spec fn Counts.count_of(self, verdict: Verdict) -> Int {
  match verdict {
    :used => @used
    :incomplete => @incomplete
    :failed_attention => @failed_attention
    :too_fast => @too_fast
  }
}

pub fn Counts.of(verdicts: [Verdict]) -> Counts {
  claim result.used + result.incomplete + result.failed_attention + result.too_fast == verdicts.size
  claim every verdict: Verdict { result.count_of(verdict) == verdicts.count_of(verdict) }

  Counts {
    used: verdicts.count(verdict => verdict is :used),
    incomplete: verdicts.count(verdict => verdict is :incomplete),
    failed_attention: verdicts.count(verdict => verdict is :failed_attention),
    too_fast: verdicts.count(verdict => verdict is :too_fast),
  }
}

pub fn Counts.excluded(self) -> Int { @incomplete + @failed_attention + @too_fast }

// Counts that may not all be known yet. One is none while it depends on sealed choices.
pub data KnownCounts {
  used: Int?,
  excluded: Int?,
  incomplete: Int,
  failed_attention: Int?,
  too_fast: Int?,
}

// The counts that these responses would get, as far as they can be told without their choices.
pub fn ExclusionRules.count_sealed(self, responses: [Sealed]) -> KnownCounts {
  counts = Counts.of(responses.map(response => @judge_sealed(response)))
  if not @failed_attention { return counts.all_known() }

  // Anyone who has finished may have failed the check, which would move them out of their count.
  KnownCounts {
    used: if counts.used == 0 { 0 } else { none },
    excluded: if counts.used == 0 { counts.excluded() } else { none },
    incomplete: counts.incomplete,
    failed_attention: if counts.incomplete == responses.size { 0 } else { none },
    too_fast: if counts.too_fast == 0 { 0 } else { none },
  }
}

pub fn Counts.all_known(self) -> KnownCounts {
  Counts { used, incomplete, failed_attention, too_fast } = self
  KnownCounts { used, excluded: @excluded(), incomplete, failed_attention, too_fast }
}

// Each count that's known is the true one.
pub spec fn KnownCounts.agree_with(self, counts: Counts) -> Bool {
  Counts { used, incomplete, failed_attention, too_fast } = counts
  (@used is none or @used == used)
    and (@excluded is none or @excluded == incomplete + failed_attention + too_fast)
    and @incomplete == incomplete
    and (@failed_attention is none or @failed_attention == failed_attention)
    and (@too_fast is none or @too_fast == too_fast)
}

// Whatever was chosen, unsealing the responses changes no count that was known.
pub proof fn known_counts_hold(rules: ExclusionRules, sealed: [Sealed], verdicts: [Verdict]) {
  require verdicts.size == sealed.size
  require every at, response in sealed {
    verdicts[at] == rules.judge_sealed(response)
      or (verdicts[at] is :failed_attention and rules.failed_attention and response.is_finished)
  }

  claim if rules.count_sealed(sealed) returns known { known.agree_with(Counts.of(verdicts)) }

  so_far = sealed.map(response => rules.judge_sealed(response))
  prove verdicts.count_of(:incomplete) == so_far.count_of(:incomplete)
  prove verdicts.count_of(:used) <= so_far.count_of(:used)
  prove verdicts.count_of(:too_fast) <= so_far.count_of(:too_fast)
}
