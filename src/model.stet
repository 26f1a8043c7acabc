// What the used responses say about each level of a study.
part observations

import json { Json }
import ./features { Feature, first_slots_of }
import ./fitted_choices { FittedChoice, FittedChoices }
import ./logit { Fit, Observation, Slots }
import ./matrix
import ./offers { Offer }

// `times_shown` goes by slot, and counts the offers behind the fit that had each level.
pub data Model { fit: Fit, choice_count: Int, times_shown: List<Size> }

pub fn Model.of(features: [Feature], used: [FittedChoices]) -> Model {
  // There's one fit, and it gets each choice once.
  claim logit.fit.calls.size == 1
  claim before logit.fit(_, observations) { are_choices_of(features, used, observations) }
  claim any logit.fit(_, _) returned fit { identical(result.fit, fit) }
  claim result.choice_count == fitted_count(used)

  // The model knows just the levels that were in these choices' sets.
  claim if every response in used { response.has_whole_offers(features) } {
    every feature in 0..features.size {
      every level: u8 {
        if level < features[feature].levels.size {
          result.has_shown(features, feature, level)
            == any response in used { response.was_shown(feature, level) }
        }
      }
    }
  }

  observations = observe(features, used)
  times_shown = count_showings(features.sum(feature => feature.levels.size), observations)
  fit = logit.fit(times_shown.size, observations)
  Model { fit, choice_count: observations.size, times_shown }
}

// The log of the chance of all of a response's fitted choices. The prior leaves a level that wasn't
// shown at 0, which is its feature's average.
pub fn Model.log_chance(self, features: [Feature], response: FittedChoices) -> F64 {
  logit.log_likelihood(@fit.scores, observe_one(features, response))
}

// The standard error of a weighted sum of the scores.
fn Model.standard_error(self, weights: [F64]) -> F64 {
  matrix.dot(weights, matrix.times(@fit.covariance, weights)).sqrt()
}

// A level that wasn't shown has no score.
pub data LevelReport { name: Text, times_shown: Int, score: F64?, standard_error: F64? }
pub LevelReport is Json { writes_null = true }

// A feature's importance is the range of its scores, as a fraction of all the features' ranges. It
// has none if there's nothing to compare: fewer than two of its levels were shown, or no level of
// any feature made a difference.
pub data FeatureReport { name: Text, importance: F64?, levels: List<LevelReport> }
pub FeatureReport is Json { writes_null = true }

// Ranges that add up to less than this are rounding error.
const least_total_range = 1e-6

pub fn Model.report(self, features: [Feature]) -> List<FeatureReport> {
  first_slots = first_slots_of(features)
  levels = List.filled_by(features.size, at => @report_levels(features[at], first_slots[at]))
  ranges = levels.map(reports => score_range(reports))
  total = ranges.filter_map(range => range).sum()
  List.filled_by(features.size, at => FeatureReport {
    name: features[at].name,
    importance: if total < least_total_range {
      none
    } else {
      ranges[at].map(range => range / total)
    },
    levels: levels[at],
  })
}

fn Model.report_levels(self, feature: Feature, first_slot: Int) -> List<LevelReport> {
  slots = List.filled_by(feature.levels.size, level => first_slot + level)
  shown = slots.filter(slot => @times_shown[slot] > 0)
  slots.map(slot => {
    name = feature.levels[slot - first_slot]
    if not shown.has(slot) {
      return LevelReport { name, times_shown: 0, score: none, standard_error: none }
    }

    // Choices only reveal differences, so a score is measured from its feature's average.
    var weights = List.filled(@times_shown.size, 0.0)
    for other in shown { weights[other] = -1.0 / F64(shown.size) }
    weights[slot] += 1.0
    LevelReport {
      name,
      times_shown: @times_shown[slot],
      score: matrix.dot(weights, @fit.scores),
      standard_error: @standard_error(weights),
    }
  })
}

fn score_range(levels: [LevelReport]) -> F64? {
  scores = levels.filter_map(level => level.score).sorted_by(score => score)
  if scores.size < 2 { none } else { scores[scores.size - 1] - scores[0] }
}

// The positions of an offer, and of the feature whose level it was.
pub data NotShown { offer: Size, feature: Size }

pub data Prediction { share: F64, standard_error: F64 }

pub spec fn Model.has_shown(self, features: [Feature], feature: Int, level: u8) -> Bool {
  0 <= feature < features.size
    and @times_shown.get(slot_of(features, feature, level)) is some(count)
    and count > 0
}

// Returns each offer's share of the choices, if these were all there was to choose from. Fails with
// NotShown if the model has no score for one of their levels.
pub fn Model.predict(self, features: [Feature], competing: [Offer]) -> List<Prediction> {
  claim succeeds == every offer in competing {
    every feature, level in offer { @has_shown(features, feature, level) }
  }

  first_slots = first_slots_of(features)
  for at, offer in competing {
    for feature, level in offer {
      if @times_shown[first_slots[feature] + level] == 0 { fail NotShown { offer: at, feature } }
    }
  }

  market = competing.map(offer => slots_of(first_slots, offer))
  shares = logit.shares(@fit.scores, market)
  List.filled_by(market.size, at => {
    // The delta method: the share's error follows from how fast it changes with each score.
    var slopes = List.filled(@times_shown.size, 0.0)
    for other, slots in market {
      slope = shares[at] * (if other == at { 1.0 - shares[other] } else { -shares[other] })
      for slot in slots { slopes[slot] += slope }
    }

    Prediction { share: shares[at], standard_error: @standard_error(slopes) }
  })
}
