// Turns a closed study's responses into its results.
import ./counts { Counts }
import ./exclusions { Verdict }
import ./fitted_choices { FittedChoices }
import ./model { Model }
import ./offers { Offer }
import ./response_views { Unsealed }
import ./study { Study }

pub data Results { counts: Counts, model: Model }

// `verdicts` has one for each response, in their order.
pub data Analysis { verdicts: List<Verdict>, results: Results }

pub fn analyze(study: Study, responses: [Unsealed]) -> Analysis {
  claim result.verdicts.size == responses.size
  claim every at, response in responses { result.verdicts[at] == study.exclusions.judge(response) }

  claim result.results.counts.used == result.verdicts.count(verdict => verdict is :used)
  claim every verdict: Verdict {
    result.results.counts.count_of(verdict) == result.verdicts.count_of(verdict)
  }

  claim result.results.counts.used + result.results.counts.excluded() == responses.size

  // The model is made from the used responses' fitted choices, and no others.
  claim before Model.of(features, fitted) {
    features == study.design.features
      and fitted == responses
        .filter(response => study.exclusions.judge(response) is :used)
        .map(response => study.fitted_choices(response))
  }

  claim any Model.of(_, _) returned model { identical(result.results.model, model) }

  verdicts = responses.map(response => study.exclusions.judge(response))
  used = responses.filter_map(response => choices_to_fit(study, response))
  results = Results { counts: Counts.of(verdicts), model: Model.of(study.design.features, used) }
  Analysis { verdicts, results }
}

// Returns none if the response is excluded.
fn choices_to_fit(study: Study, response: Unsealed) -> FittedChoices? {
  if study.exclusions.judge(response) is :used { study.fitted_choices(response) } else { none }
}

// Nothing calls this. It proves that offers get a prediction exactly when each of their levels was
// in a set that's fitted, of a response that's used.
pub fn predicts_just_for_shown_levels(
  study: Study,
  responses: [Unsealed],
  competing: [Offer],
) -> ProofOnly<Bool> fails nothing {
  proved require every response in responses { response.has_whole_offers(study.design.features) }
  proved require every offer in competing { offers.is_whole(study.design.features, offer) }
  claim result

  spec were_shown = every offer in competing {
    every feature, level in offer {
      any response in responses {
        study.exclusions.accepts(response)
          and study.repeated_set.fits_level(response.questionnaire, feature, level)
      }
    }
  }

  // What `Model.of` claims of the fitted choices carries over to the responses.
  used = responses.filter_map(response => choices_to_fit(study, response))
  prove every fitted in used { fitted.has_whole_offers(study.design.features) }
  prove every feature: Int {
    every level: u8 {
      (any fitted in used { fitted.was_shown(feature, level) }) == any response in responses {
        study.exclusions.accepts(response)
          and study.repeated_set.fits_level(response.questionnaire, feature, level)
      }
    }
  }

  model = analyze(study, responses).results.model
  _ = model.predict(study.design.features, competing) catch _ { return proof_only(not were_shown) }
  proof_only(were_shown)
}

// They differ in nothing but their two answers to the repeated set.
spec fn differ_only_in_check(one: Unsealed, other: Unsealed) -> Bool {
  one.questionnaire == other.questionnaire and every set in 0..one.questionnaire.sets.size - 1 {
    set == one.questionnaire.repeated or one.choices.get(set) == other.choices.get(set)
  }
}

// Nothing calls this. It proves that in a study that's opened with the attention check on, the
// answers that decide the check do nothing to the model but decide who is used.
pub fn attention_check_shapes_no_score(
  draft: Study,
  responses: [Unsealed],
  others: [Unsealed],
) -> ProofOnly<Bool> {
  proved require draft.exclusions.failed_attention and others.size == responses.size
  proved require every at, response in responses {
    differ_only_in_check(response, others[at])
      and draft.exclusions.accepts(response) == draft.exclusions.accepts(others[at])
  }

  claim if succeeds { result }

  var study = copy draft
  study.open()

  // Each response gives the fit the same choices in both, so the two fits get the same list.
  own = responses.map(response => choices_to_fit(study, response))
  theirs = others.map(response => choices_to_fit(study, response))
  prove identical(own, theirs)
  fitted = responses.filter_map(response => choices_to_fit(study, response))
  other_fitted = others.filter_map(response => choices_to_fit(study, response))
  prove identical(fitted, own.filter_map(choices => choices))
  prove identical(other_fitted, theirs.filter_map(choices => choices))

  (one, other) = (analyze(study, responses), analyze(study, others))
  proof_only(identical(one.results.model, other.results.model))
}
