// A study, as it's stored.
import error
import ./design { Design }
import ./exclusions { ExclusionRules }
import ./features { Name }
import ./fitted_choices { FittedChoices, RepeatedSet }
import ./response_views { Unsealed }
import ./ties { KnownTies, Ties }

// A study goes through these in order, and never goes back.
pub type Status = draft | open | closed

pub data Study {
  title: Name,
  design: Design,
  exclusions: ExclusionRules,
  status: Status = :draft,

  // Opening sets this. Earlier releases had no such field, and always fitted the repeated set once.
  // Their studies are read with this default, so it mustn't change.
  repeated_set: RepeatedSet = :fitted_once,
}

// Fails with 409 unless the study has this status.
pub fn Study.check_is(self, status: Status) {
  claim succeeds == (@status == status)

  if @status == status { return }
  fail match status {
    :draft => error.conflict("the study has already been opened", code: "not_draft")
    :open => error.conflict("the study isn't open", code: "not_open")
    :closed => error.conflict("the choices are sealed until the study closes", code: "not_closed")
  }
}

// The names and ties are checked again, since an earlier release may have saved the draft.
pub fn Study.open(edit self, known: KnownTies? = none) {
  claim if succeeds { old @status is :draft and @status is :open }

  @check_is(:draft)
  features.check_names(@design.features)
  Ties.recall(@design, known).check()
  @repeated_set = if @exclusions.failed_attention { :left_out } else { :fitted_once }
  @status = :open
}

pub fn Study.fitted_choices(self, response: Unsealed) -> FittedChoices {
  FittedChoices.of(response, @repeated_set)
}

// How many of a used response's choices are fitted.
pub fn Study.fitted_set_count(self) -> Int {
  if @repeated_set is :left_out { @design.set_count - 1 } else { @design.set_count }
}
