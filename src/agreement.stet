// Proves that a study's tally agrees with its results. Nothing calls this code.
import ./access { Analyst, ClosedStudy }
import ./analysis
import ./counts { Counts, KnownCounts }
import ./exclusions { ExclusionRules, Verdict }
import ./response_views { Sealed }
import ./results
import ./state { State }
import ./study { Study }
import ./tally { KnownReasons, TallyView }

// Each count that's known is the true one.
spec fn are_true(known: KnownCounts, counts: Counts) -> Bool {
  Counts { used, incomplete, failed_attention, too_fast } = counts
  (known.used is none or known.used == used)
    and (known.excluded is none or known.excluded == incomplete + failed_attention + too_fast)
    and known.incomplete == incomplete
    and (known.failed_attention is none or known.failed_attention == failed_attention)
    and (known.too_fast is none or known.too_fast == too_fast)
}

// Each count that the tally gives is the true one, and the true ones add up to its `responses`.
spec fn agrees(shown: TallyView, counts: Counts) -> Bool {
  KnownReasons { incomplete, failed_attention, too_fast } = shown.excluded_for
  known = KnownCounts {
    used: shown.used,
    excluded: shown.excluded,
    incomplete,
    failed_attention,
    too_fast,
  }

  are_true(known, counts)
    and shown.responses
      == counts.used + counts.incomplete + counts.failed_attention + counts.too_fast
}

spec fn has_no_nulls(shown: TallyView) -> Bool {
  KnownReasons { failed_attention, too_fast, .. } = shown.excluded_for
  shown.used is not none
    and shown.excluded is not none
    and failed_attention is not none
    and too_fast is not none
}

// Whatever was chosen, unsealing the responses changes no count that was known.
pub proof fn known_counts_hold(rules: ExclusionRules, sealed: [Sealed], verdicts: [Verdict]) {
  require verdicts.size == sealed.size
  require every at, response in sealed {
    verdicts[at] == rules.judge_sealed(response)
      or (verdicts[at] is :failed_attention and rules.failed_attention and response.is_finished)
  }

  claim if KnownCounts.of(rules, sealed) returns known { are_true(known, Counts.of(verdicts)) }

  so_far = sealed.map(response => rules.judge_sealed(response))
  prove verdicts.count_of(:incomplete) == so_far.count_of(:incomplete)
  prove verdicts.count_of(:used) <= so_far.count_of(:used)
  prove verdicts.count_of(:too_fast) <= so_far.count_of(:too_fast)
}

// `closed` is the state as it would be if the study closed now, and `fitted` is what the fit would
// then be given.
pub fn open_tally_foretells_the_results(
  state: State,
  closed: State,
  fitted: ClosedStudy,
  analyst: Analyst,
  id: Str,
) -> ProofOnly<Bool> {
  proved require identical(closed, State { ..state, studies: closed.studies })
  proved require identical(access.unseal(closed, analyst.key(id)), some(fitted))
  claim if succeeds { result }

  study = analyst.study(state, id)
  study.check_is(:open)
  shown = tally.view(state, analyst, id) catch _ { return proof_only(false) }
  rules = study.exclusions
  analyzed = analysis.analyze(Study { ..study, status: :closed }, fitted.responses)

  // The tally and the fit go through the same responses.
  sealed = analyst.sealed_responses(state, id)
  prove sealed.size == fitted.responses.size
  prove every at, response in fitted.responses {
    sealed[at].is_finished == (response.choices.size >= response.questionnaire.sets.size)
      and sealed[at].time_taken == response.time_taken
  }

  proof known_counts_hold(rules, sealed, analyzed.verdicts)
  proof_only(
    agrees(shown, analyzed.results.counts)
      and shown.invited == closed.invitations.count_in(:under(analyst.key(id)))
      and (rules.failed_attention or has_no_nulls(shown))
  )
}

pub proof fn closed_tally_is_from_the_results(state: State, analyst: Analyst, id: Str) {
  claim if results.view(state, analyst, id) returns full {
    tally.view(state, analyst, id) returns shown
      and shown.invited == full.invited
      and shown.responses == full.responses
      and shown.used == full.used
      and shown.excluded == full.excluded
      and shown.excluded_for.incomplete == full.excluded_for.incomplete
      and shown.excluded_for.failed_attention == full.excluded_for.failed_attention
      and shown.excluded_for.too_fast == full.excluded_for.too_fast
  }
}
