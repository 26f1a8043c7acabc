// Fits a multinomial logit model. Each level has a score, an offer's utility is the sum of its
// levels' scores, and an offer is chosen with a probability in proportion to exp(utility).
import ./matrix { Matrix }

// The slots of an offer's levels (see `features.first_slots_of`), in the features' order.
pub type Slots = List<u8>

// A set of offers, and the position of the one that was chosen.
pub data Observation { offers: List<Slots>, chosen: u8 }

// The scores and both sides of the covariance go by slot.
pub data Fit { scores: List<F64>, covariance: Matrix, log_likelihood: F64 }

// Each score has a normal prior around 0, with a standard deviation of 5. That barely moves a score
// that the choices have much to say about. But it keeps the score finite for a level that always
// wins, and makes the best fit unique: the one in which each feature's scores add up to 0.
pub const prior_precision = 1.0 / 25.0

// Newton's method ends with a step that's expected to gain less than this. It's far above the
// rounding error of the largest study's log posterior, so earlier steps can be compared by that.
const tolerance = 1e-5

// Finds the scores with the highest posterior. That's strictly concave, so Newton's method gets
// there from anywhere if it shortens each step that overshoots.
pub fn fit(slot_count: Size, observations: [Observation]) -> Fit {
  var scores = List.filled(slot_count, 0.0), is_converged = false
  for _ in 0..200 {
    (gradient, information) = derivatives(scores, observations)
    covariance = matrix.inverse(information)
    if is_converged {
      return Fit { scores, covariance, log_likelihood: log_likelihood(scores, observations) }
    }

    step = matrix.times(covariance, gradient)
    is_converged = matrix.dot(gradient, step) < tolerance
    length = if is_converged { 1.0 } else { uphill_length(scores, step, observations) }
    scores = moved(scores, step, length)
  }

  panic("the fit didn't converge")
}

// Returns the probability that each offer is chosen.
pub fn shares(scores: [F64], offers: [Slots]) -> List<F64> {
  log_shares(scores, offers).map(log_share => log_share.exp())
}

fn log_shares(scores: [F64], offers: [Slots]) -> List<F64> {
  utilities = offers.map(slots => slots.sum(slot => scores[slot]))

  // Measuring from the highest utility keeps exp from overflowing.
  highest = utilities.max_by(utility => utility) else panic("a set has offers")
  log_total = utilities.sum(utility => (utility - highest).exp()).ln()
  utilities.map(utility => utility - highest - log_total)
}

// Returns the log of the sum of the numbers that have these logs.
pub fn log_sum(logs: [F64]) -> F64 {
  highest = logs.max_by(log => log) else panic("there's something to add")
  highest + logs.sum(log => (log - highest).exp()).ln()
}

pub fn log_likelihood(scores: [F64], observations: [Observation]) -> F64 {
  observations.sum(observation => log_shares(scores, observation.offers)[observation.chosen])
}

fn log_posterior(scores: [F64], observations: [Observation]) -> F64 {
  log_likelihood(scores, observations) - prior_precision * matrix.dot(scores, scores) / 2.0
}

// Returns the log posterior's gradient, and the negative of its second derivatives. Only the lower
// triangle of those is complete.
fn derivatives(scores: [F64], observations: [Observation]) -> (List<F64>, Matrix) {
  var gradient = scores.map(score => -prior_precision * score)
  var information = matrix.zeros(scores.size)
  for slot in 0..scores.size { information[slot][slot] = prior_precision }

  for Observation { offers, chosen } in observations {
    chances = shares(scores, offers)
    for slot in offers[chosen] { gradient[slot] += 1.0 }
    for i, offer in offers {
      for slot in offer { gradient[slot] -= chances[i] }
      for j, other in offers {
        weight = chances[i] * (if i == j { 1.0 - chances[j] } else { -chances[j] })
        for feature, slot in offer {
          edit row = information[slot]
          for other_slot in other[..feature + 1] { row[other_slot] += weight }
        }
      }
    }
  }

  (gradient, information)
}

// Halves the step until it raises the posterior.
fn uphill_length(scores: [F64], step: [F64], observations: [Observation]) -> F64 {
  start = log_posterior(scores, observations)
  for halvings in 0..60 {
    length = 0.5.powi(halvings)
    if log_posterior(moved(scores, step, length), observations) > start { return length }
  }

  panic("no step improves the fit")
}

pub fn moved(scores: [F64], step: [F64], length: F64) -> List<F64> {
  List.filled_by(scores.size, slot => scores[slot] + length * step[slot])
}
