// Decides whether a response is used or excluded, by the rules that the study opened with.
import json { Json }
import ./response_views { Sealed, Unsealed }

pub type MinSeconds = Int where 0 <= it <= 86_400

// An unfinished response is always excluded.
pub data ExclusionRules is Json { failed_attention: Bool = true, min_seconds: MinSeconds = 0 }

// Every case but the first is a reason for exclusion. A response gets the first that applies.
pub type Verdict = used | incomplete | failed_attention | too_fast

// A response is used unless it's unfinished, or breaks a rule that the study has.
pub spec fn ExclusionRules.accepts(self, response: Unsealed) -> Bool {
  response.choices.size >= response.questionnaire.sets.size
    and not (@failed_attention and response.changed_their_mind())
    and (@min_seconds == 0 or response.time_taken.micros() >= @min_seconds * 1_000_000)
}

pub fn ExclusionRules.judge(self, response: Unsealed) -> Verdict {
  claim (result is :used) == @accepts(response)

  // Nobody is excluded for a reason that isn't true of them.
  claim if result is :incomplete { response.choices.size < response.questionnaire.sets.size }
  claim if result is :failed_attention { @failed_attention and response.changed_their_mind() }
  claim if result is :too_fast { response.time_taken.micros() < @min_seconds * 1_000_000 }

  if response.choices.size < response.questionnaire.sets.size { return :incomplete }
  if @failed_attention and not response.is_consistent() { return :failed_attention }
  if @is_too_fast(response.time_taken) { :too_fast } else { :used }
}

// The verdict that a response will get, unless it turns out to have failed the attention check.
pub fn ExclusionRules.judge_sealed(self, response: Sealed) -> Verdict {
  if not response.is_finished { return :incomplete }
  if @is_too_fast(response.time_taken) { :too_fast } else { :used }
}

// A time can be negative if the clock was set back, which mustn't exclude anyone when there's no
// minimum.
fn ExclusionRules.is_too_fast(self, time_taken: Duration) -> Bool {
  @min_seconds > 0 and time_taken < Duration.from_seconds(@min_seconds)
}
