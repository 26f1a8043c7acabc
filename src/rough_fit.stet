// A quick, approximate fit of the logit model, for a search that needs thousands of them. A step
// takes a few passes over the choices, where one of `logit.fit` goes over every pair of levels. No
// score from here is saved or shown.
import ./features { Feature, first_slots_of }
import ./logit { Observation, prior_precision }
import ./matrix

// A panel's choices, packed for quick passes. A row has the slots of all of one response's offers,
// with each set's chosen offer first.
pub type RoughFitter { features: List<Feature>, set_width: Int, rows: List<List<u8>> }

// There has to be a response, and all of the sets have to be the same size.
pub fn RoughFitter.new(features: [Feature], responses: [List<Observation>]) -> RoughFitter {
  rows = responses.map(observations => observations.flat_map(observation => {
    var offers = copy observation.offers
    offers.swap(0, observation.chosen)
    offers.flat_map(slots => slots)
  }))

  RoughFitter { features, set_width: responses[0][0].offers.size * features.size, rows }
}

pub fn RoughFitter.response_count(self) -> Size { @rows.size }

// How many slots one pass over the choices reads.
pub fn RoughFitter.volume(self) -> Int { @rows.sum(row => row.size) }

// `log_chances` has the log of the chance of each response's choices under the scores.
pub data RoughFit { scores: List<F64>, log_chances: List<F64> }

pub fn RoughFitter.indifference(self) -> RoughFit {
  @judge(List.filled(@features.sum(feature => feature.levels.size), 0.0))
}

fn RoughFitter.judge(self, take scores: List<F64>) -> RoughFit {
  factors = scores.map(score => score.exp())
  log_chances = @rows.map(row => {
    var log_chance = 0.0
    for set in row.chunks(@set_width) {
      var total = 0.0
      for offer in set.chunks(@features.size) { total += appeal(factors, offer) }
      log_chance += (appeal(factors, set[..@features.size]) / total).ln()
    }

    log_chance
  })

  RoughFit { scores, log_chances }
}

// This is exp(utility), given exp(score) for each slot.
fn appeal(factors: [F64], offer: [u8]) -> F64 {
  var product = 1.0
  for slot in offer { product *= factors[slot] }
  product
}

// Takes a step toward the best fit, with each response counted as much as its weight.
pub fn RoughFitter.improve(self, fit: RoughFit, weights: [F64]) -> RoughFit {
  step = @step(fit.scores, weights, prior_precision)
  start = fit.log_posterior(weights)
  for length in [1.0, 0.25, 0.0625] {
    next = @judge(logit.moved(fit.scores, step, length))
    if next.log_posterior(weights) >= start - 1e-6 { return next }
  }

  fit
}

// Like `improve`, but for when the weights pick out too few responses to be taken at their word.
pub fn RoughFitter.lean_toward(self, fit: RoughFit, weights: [F64]) -> RoughFit {
  @judge(logit.moved(fit.scores, @step(fit.scores, weights, caution: 1.0), 1.0))
}

fn RoughFit.log_posterior(self, weights: [F64]) -> F64 {
  matrix.dot(weights, @log_chances) - prior_precision * matrix.dot(@scores, @scores) / 2.0
}

const negligible_weight = 1e-4

// Each score moves as if the others stayed put, which can overshoot by up to double.
const damping = 2.0 / 3.0
const longest_step = 2.0

// A step of Newton's method for each score by itself. `caution` is added to its curvature.
fn RoughFitter.step(self, scores: [F64], weights: [F64], caution: F64) -> List<F64> {
  (slopes, curvatures) = @derivatives(scores, weights)
  var step = List.filled_by(scores.size, at => damping * slopes[at] / (curvatures[at] + caution))

  // The best scores of a feature add up to 0, so keep them that way.
  for at, first in first_slots_of(@features) {
    size = @features[at].levels.size
    mean = step[first..first + size].sum() / F64(size)
    for slot in first..first + size { step[slot] -= mean }
  }

  longest = step.map(each => each.abs()).max_by(each => each) else panic("there are levels")
  if longest > longest_step { step.map(each => each * longest_step / longest) } else { step }
}

fn RoughFitter.derivatives(self, scores: [F64], weights: [F64]) -> (List<F64>, List<F64>) {
  factors = scores.map(score => score.exp())
  var slopes = scores.map(score => -prior_precision * score)
  var curvatures = List.filled(scores.size, 0.0), appeals = List.filled(scores.size, 0.0)
  for at, weight in weights {
    if weight < negligible_weight { continue }
    for set in @rows[at].chunks(@set_width) {
      var total = 0.0
      for offer in set.chunks(@features.size) {
        own = appeal(factors, offer)
        total += own
        for slot in offer { appeals[slot] += own }
      }

      for slot in set[..@features.size] { slopes[slot] += weight }
      scale = 1.0 / total
      for slot in set {
        // A level that's in several offers is counted at the first, and is 0 after that.
        chance = replace(edit appeals[slot], 0.0) * scale
        slopes[slot] -= weight * chance
        curvatures[slot] += weight * chance * (1.0 - chance)
      }
    }
  }

  (slopes, curvatures)
}
