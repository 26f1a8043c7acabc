import random { Rng }
import ./design { Design, OffersPerSet }
import ./exclusions { ExclusionRules }
import ./fitted_choices { FittedChoices }
import ./offers { Combination, Pick }
import ./questionnaire { Questionnaire }
import ./samples { design_of, pair }

fn sample_study() -> Study {
  Study {
    title: "Kettles",
    design: design_of([2, 3, 3], 3, 10, [pair(1, 2, 2, 0)]),
    exclusions: ExclusionRules { min_seconds: 10 },
  }
}

// The features' ranges are 1, 3 and 0.
const usual_tastes: List<List<F64>> = [[0.5, -0.5], [-1.5, 0.0, 1.5], [0.0, 0.0, 0.0]]

// A panelist who chooses as the model says, and stands by their choice in the repeated set.
fn attentive(study: Study, seed: Int, tastes: [List<F64>] = usual_tastes) -> Unsealed {
  var rng = random.new(seed), choices = List<u8>()
  asked = questionnaire.build(study.design, edit rng)
  for set in asked.sets[..study.design.set_count] {
    weights = set.map(offer => [0, 1, 2].sum(feature => tastes[feature][offer[feature]]).exp())
    choices.push(u8(rng.weighted(weights) else panic("a set has offers")))
  }

  favorite = asked.sets[asked.repeated][choices[asked.repeated]]
  choices.push(u8(asked.sets[choices.size].find(favorite) else panic("the set is repeated")))
  Unsealed { questionnaire: asked, choices, time_taken: 1m }
}

test "a panel's tastes are recovered from the questionnaires that it's given" {
  study = sample_study()
  model = analyze(study, List.filled_by(500, seed => attentive(study, seed))).results.model
  report = model.report(study.design.features)
  expect model.choice_count == 5_000
  for at, feature in report {
    expect feature.importance is some(importance)
      and (importance - [0.25, 0.75, 0.0][at]).abs() < 0.03
    for level, estimate in feature.levels {
      expect estimate.score is some(score)
        and estimate.standard_error is some(error)
        and error < 0.05
        and (score - usual_tastes[at][level]).abs() < 3.0 * error
    }
  }
}

test "delivery is told apart from warranty, though the best of both is forbidden" {
  study = Study { ..sample_study(), design: design_of([2, 2, 6], 2, 8, [pair(0, 0, 1, 0)]) }
  tastes: List<List<F64>> = [[0.25, -0.25], [1.0, -1.0], List.filled(6, 0.0)]
  model = analyze(study, List.filled_by(500, seed => attentive(study, seed, tastes))).results.model
  free_delivery = model.report(study.design.features)[0].levels[0]
  error = free_delivery.standard_error else panic("it was shown")
  expect error < 0.1
  expect free_delivery.score is some(score) and (score - 0.25).abs() < 3.0 * error
}

// Sets of allowed offers that are drawn with no thought for balance.
fn drawn_blindly(design: Design, edit rng: Rng) -> Questionnaire {
  var sets = List.filled(design.set_count + 1, List<Offer>())
  for edit set in sets {
    while set.size < design.offers_per_set {
      offer = design.features.map(feature => u8(rng.below(feature.levels.size)))
      if not design.forbidden.any(picks => offers.has_combination(offer, picks)) {
        set.push_unique(offer)
      }
    }
  }

  Questionnaire { sets, repeated: 0 }
}

// Every level's, from a panel who always take the first offer.
fn standard_errors(design: Design, asked: [Questionnaire]) -> List<F64> {
  used = asked.map(questionnaire => {
    choices = List<u8>.filled(questionnaire.sets.size, 0)
    FittedChoices.of(Unsealed { questionnaire, choices, time_taken: 1m }, :fitted_once)
  })

  Model.of(design.features, used).report(design.features).flat_map(feature => {
    feature.levels.map(level => level.standard_error else F64.infinity())
  })
}

test "whatever is forbidden, balance leaves no score much less certain than a blind draw would" (
  seed: Int,
  offers_per_set: OffersPerSet,
) {
  set_time_limit(120s)
  var rng = random.new(seed), forbidden = List<Combination>()
  level_counts = List.filled_by(3, _ => rng.between(2, 3)) + [8]
  for _ in 0..rng.between(1, 3) {
    forbidden.push(rng.sample([0, 1, 2], max(2, rng.between(0, 3))).map(feature => {
      Pick { feature, level: u8(rng.below(level_counts[feature])) }
    }))
  }

  design = design_of(level_counts, offers_per_set, rng.between(2, 10), forbidden) catch _ { return }
  balanced = List.filled_by(80, _ => questionnaire.build(design, edit rng))
  blind = standard_errors(design, List.filled_by(80, _ => drawn_blindly(design, edit rng)))
  for slot, error in standard_errors(design, balanced) { expect error < 3.0 * blind[slot] }
}

type Conduct = careful | quits | hurries | always_picks_the_first

test "every response is counted, and the excluded ones leave the model alone" (panel: [Conduct]) {
  study = sample_study()
  var responses = List<Unsealed>(), careful = List<Unsealed>()
  for seed, conduct in panel {
    var response = attentive(study, seed)
    match conduct {
      :careful => careful.push(response)
      :quits => response.choices.truncate(seed % 11)
      :hurries => response.time_taken = 9s
      :always_picks_the_first => response.choices = List.filled(11, 0)
    }

    responses.push(response)
  }

  Analysis { verdicts, results } = analyze(study, responses)
  expect verdicts == panel.map(conduct => match conduct {
    :careful => Verdict.used
    :quits => :incomplete
    :hurries => :too_fast
    :always_picks_the_first => :failed_attention
  })

  expect results.counts.used == careful.size
  expect results.counts.excluded() == panel.size - careful.size
  expect results.model == analyze(study, careful).results.model
}
