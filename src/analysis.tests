import random { Rng }
import ./crowds { crowd, standard_errors, Taste, weights_of }
import ./design { Design, OffersPerSet }
import ./exclusions { ExclusionRules }
import ./fitted_choices { RepeatedSet }
import ./model { NotShown }
import ./offers { Combination, Pick }
import ./questionnaire { Questionnaire }
import ./samples { design_of, opened_study, pair }

const rules = ExclusionRules { failed_attention: true, min_seconds: 10 }

fn sample_study() -> Study {
  opened_study(design_of([2, 3, 3], 3, 10, [pair(1, 2, 2, 0)]), rules)
}

// The features' ranges are 1, 3 and 0.
const usual_tastes: List<List<F64>> = [[0.5, -0.5], [-1.5, 0.0, 1.5], [0.0, 0.0, 0.0]]

// A panelist who chooses as the model says, and stands by their choice in the repeated set.
fn attentive(study: Study, seed: Int, tastes: [List<F64>] = usual_tastes) -> Unsealed {
  var rng = random.new(seed)
  asked = questionnaire.build(study.design, edit rng)
  var response = Taste.scores(tastes).respond(asked, edit rng)
  (first, last) = (asked.repeated, study.design.set_count)
  favorite = asked.sets[first][response.choices[first]]
  response.choices[last] = u8(asked.sets[last].find(favorite) else panic("the set is repeated"))
  response
}

test "a panel's tastes are recovered from the questionnaires that it's given" {
  study = sample_study()
  model = analyze(study, List.filled_by(500, seed => attentive(study, seed))).results.model
  report = model.report(study.design.features)
  expect model.choice_count == 500 * 9
  for at, feature in report {
    expect feature.importance is some(importance)
      and (importance - [0.25, 0.75, 0.0][at]).abs() < 0.03
    for level, estimate in feature.levels {
      expect estimate.score is some(score)
        and estimate.standard_error is some(error)
        and error < 0.05
        and (score - usual_tastes[at][level]).abs() < 3.0 * error
    }
  }
}

test "delivery is told apart from warranty, though the best of both is forbidden" {
  study = opened_study(design_of([2, 2, 6], 2, 8, [pair(0, 0, 1, 0)]), rules)
  tastes: List<List<F64>> = [[0.25, -0.25], [1.0, -1.0], List.filled(6, 0.0)]
  model = analyze(study, List.filled_by(500, seed => attentive(study, seed, tastes))).results.model
  free_delivery = model.report(study.design.features)[0].levels[0]
  error = free_delivery.standard_error else panic("it was shown")
  expect error < 0.1
  expect free_delivery.score is some(score) and (score - 0.25).abs() < 3.0 * error
}

// Sets of allowed offers that are drawn with no thought for balance.
fn drawn_blindly(design: Design, edit rng: Rng) -> Questionnaire {
  var sets = List.filled(design.set_count + 1, List<Offer>())
  for edit set in sets {
    while set.size < design.offers_per_set {
      offer = design.features.map(feature => u8(rng.below(feature.levels.size)))
      if not design.forbidden.any(picks => offers.has_combination(offer, picks)) {
        set.push_unique(offer)
      }
    }
  }

  Questionnaire { sets, repeated: 0 }
}

test "whatever is forbidden, balance leaves no score much less certain than a blind draw would" (
  seed: Int,
  offers_per_set: OffersPerSet,
) {
  set_time_limit(120s)
  var rng = random.new(seed), forbidden = List<Combination>()
  level_counts = List.filled_by(3, _ => rng.between(2, 3)) + [8]
  for _ in 0..rng.between(1, 3) {
    forbidden.push(rng.sample([0, 1, 2], max(2, rng.between(0, 3))).map(feature => {
      Pick { feature, level: u8(rng.below(level_counts[feature])) }
    }))
  }

  design = design_of(level_counts, offers_per_set, rng.between(2, 10), forbidden) catch _ { return }

  // Leaving out the repeated set takes more people to fit as many choices.
  for repeated_set in RepeatedSet.all {
    fitted_sets = design.set_count - if repeated_set is :left_out { 1 } else { 0 }
    people = 80 * design.set_count / fitted_sets
    balanced = List.filled_by(people, _ => questionnaire.build(design, edit rng))
    blind = List.filled_by(people, _ => drawn_blindly(design, edit rng))
    blind_errors = standard_errors(design, repeated_set, blind)
    for slot, error in standard_errors(design, repeated_set, balanced) {
      expect error < 3.0 * blind_errors[slot]
    }
  }
}

type Conduct = careful | quits | hurries | always_picks_the_first

test "every response is counted, and the excluded ones leave the model alone" (panel: [Conduct]) {
  study = sample_study()
  var responses = List<Unsealed>(), careful = List<Unsealed>()
  for seed, conduct in panel {
    var response = attentive(study, seed)
    match conduct {
      :careful => careful.push(response)
      :quits => response.choices.truncate(seed % 11)
      :hurries => response.time_taken = 9s
      :always_picks_the_first => response.choices = List.filled(11, 0)
    }

    responses.push(response)
  }

  Analysis { verdicts, results } = analyze(study, responses)
  expect verdicts == panel.map(conduct => match conduct {
    :careful => Verdict.used
    :quits => :incomplete
    :hurries => :too_fast
    :always_picks_the_first => :failed_attention
  })

  expect results.counts.used == careful.size
  expect results.counts.excluded() == panel.size - careful.size
  expect results.model == analyze(study, careful).results.model
}

// How many standard errors each of many predictions is from the truth. They're from 30 panels of
// this size, each with its own tastes, whose scores have a standard deviation of `strength`.
fn misses(design: Design, people: Int, strength: F64) -> List<F64> {
  var rng = random.new(1), found = List<F64>()
  for seed in 0..30 {
    scores = design.features.map(feature => feature.levels.map(_ => strength * rng.normal()))
    panel = crowd(design, [(people, :scores(scores))], seed).panel
    model = Model.of(design.features, panel.values())
    for _ in 0..40 {
      market: List<Offer> = List.filled_by(2, _ => {
        design.features.map(feature => u8(rng.below(feature.levels.size)))
      })

      if market[0] == market[1] { continue }
      predicted = model.predict(design.features, market) catch NotShown(_) { continue }
      weights = weights_of(scores, market)
      found.push(
        (predicted[0].share - weights[0] / weights.sum()).abs() / predicted[0].standard_error
      )
    }
  }

  found
}

fn percent_over(limit: F64, values: [F64]) -> Int {
  100 * values.count(value => value > limit) / values.size
}

// README.md gives this rule.
test "a standard error can be trusted with 50 fitted choices for each level, and not with 2" {
  set_time_limit(120s)
  (design, strength) = (design_of([15, 3, 4], 3, 8), each(0.0, 1.0))
  enough = misses(design, (50 * 22).ceil_div(8), strength)
  expect percent_over(2.0, enough) < 9 and percent_over(4.0, enough) < 1
  expect percent_over(4.0, misses(design, 5, strength)) >= 5
}
