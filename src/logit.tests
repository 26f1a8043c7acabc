import random

fn is_near(value: F64, expected: F64, within: F64) -> Bool { (value - expected).abs() <= within }

// One feature, whose first level wins `wins` times and loses `losses` times.
fn duels(wins: Size, losses: Size) -> List<Observation> {
  List.filled_by(wins + losses, i => {
    Observation { offers: [[0], [1]], chosen: if i < wins { 0 } else { 1 } }
  })
}

test "two levels get the textbook log odds and standard error" {
  Fit { scores, covariance, log_likelihood: likelihood } = fit(2, duels(3_000, 1_000))
  expect is_near(scores[0] - scores[1], 3.0.ln(), 1e-4) and is_near(scores.sum(), 0.0, 1e-9)
  variance = covariance[0][0] + covariance[1][1] - 2.0 * covariance[0][1]
  expect is_near(variance, 1.0 / 3_000.0 + 1.0 / 1_000.0, 1e-6)
  expect is_near(likelihood, 3_000.0 * 0.75.ln() + 1_000.0 * 0.25.ln(), 1e-4)
}

test "a level that always wins gets a high but finite score" {
  scores = fit(2, duels(each(1, 10, 20_000), 0)).scores
  expect 1.0 < scores[0] < 10.0 and is_near(scores.sum(), 0.0, 1e-6)
}

test "with no choices, every score is 0" { expect fit(3, []).scores == [0.0, 0.0, 0.0] }

test "huge utilities don't overflow" { expect shares([900.0, -900.0], [[0], [1]]) == [1.0, 0.0] }

// The model's probabilities, straight from its definition.
fn plain_shares(scores: [F64], offers: [Slots]) -> List<F64> {
  weights = offers.map(slots => slots.sum(slot => scores[slot]).exp())
  weights.map(weight => weight / weights.sum())
}

fn plain_posterior(scores: [F64], observations: [Observation]) -> F64 {
  observations.sum(each => plain_shares(scores, each.offers)[each.chosen].ln())
    - scores.sum(score => score * score) / 50.0
}

// Three features, with 2, 3 and 3 levels.
const true_scores = [0.6, -0.6, -1.0, 0.2, 0.8, 0.5, 0.0, -0.5]

fn simulated(count: Size, seed: Int) -> List<Observation> {
  var rng = random.new(seed), observations = List<Observation>()
  for _ in 0..count {
    var offers = List<Slots>()
    for _ in 0..3 {
      offers.push([u8(rng.below(2)), u8(2 + rng.below(3)), u8(5 + rng.below(3))])
    }

    chosen = rng.weighted(plain_shares(true_scores, offers)) else panic("there are offers")
    observations.push(Observation { offers, chosen: u8(chosen) })
  }

  observations
}

test "the scores behind simulated choices are recovered" {
  scores = fit(8, simulated(20_000, 1)).scores
  for slot, expected in true_scores { expect is_near(scores[slot], expected, 0.05) }
}

test "however few the choices, no nearby scores explain them better" (count: u8, seed: Int) {
  observations = simulated(count, seed)
  scores = fit(8, observations).scores
  best = plain_posterior(scores, observations)
  for slot in 0..8 {
    for nudge in [-0.001, 0.001] {
      var nearby = copy scores
      nearby[slot] += nudge
      expect plain_posterior(nearby, observations) < best
    }
  }
}

test "the covariance matches how much the scores vary from one sample to another" {
  fits = List.filled_by(200, seed => fit(8, simulated(300, seed)))

  // A difference within the first feature, plus one within the second.
  weights = [1.0, -1.0, 1.0, 0.0, -1.0, 0.0, 0.0, 0.0]
  truth = matrix.dot(weights, true_scores)
  seen = fits.sum(each => (matrix.dot(weights, each.scores) - truth).powi(2))
  reported = fits.sum(each => matrix.dot(weights, matrix.times(each.covariance, weights)))
  expect is_near(seen / reported, 1.0, 0.25)
}
