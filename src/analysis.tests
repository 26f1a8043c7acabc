import random
import ./exclusions { ExclusionRules }
import ./questionnaire
import ./samples { design_of, pair }

fn sample_study() -> Study {
  Study {
    title: "Kettles",
    design: design_of([2, 3, 3], 3, 10, [pair(1, 2, 2, 0)]),
    exclusions: ExclusionRules { min_seconds: 10 },
  }
}

// The features' ranges are 1, 3 and 0.
const usual_tastes: List<List<F64>> = [[0.5, -0.5], [-1.5, 0.0, 1.5], [0.0, 0.0, 0.0]]

// A panelist who chooses as the model says, and stands by their choice in the repeated set.
fn attentive(study: Study, seed: Int, tastes: [List<F64>] = usual_tastes) -> Unsealed {
  var rng = random.new(seed), choices = List<u8>()
  asked = questionnaire.build(study.design, edit rng)
  for set in asked.sets[..study.design.set_count] {
    weights = set.map(offer => [0, 1, 2].sum(feature => tastes[feature][offer[feature]]).exp())
    choices.push(u8(rng.weighted(weights) else panic("a set has offers")))
  }

  favorite = asked.sets[asked.repeated][choices[asked.repeated]]
  choices.push(u8(asked.sets[choices.size].find(favorite) else panic("the set is repeated")))
  Unsealed { questionnaire: asked, choices, time_taken: 1m }
}

test "a panel's tastes are recovered from the questionnaires that it's given" {
  study = sample_study()
  model = analyze(study, List.filled_by(500, seed => attentive(study, seed))).results.model
  report = model.report(study.design.features)
  expect model.choice_count == 5_000
  for at, feature in report {
    expect feature.importance is some(importance)
      and (importance - [0.25, 0.75, 0.0][at]).abs() < 0.03
    for level, estimate in feature.levels {
      expect estimate.score is some(score)
        and estimate.standard_error is some(error)
        and error < 0.05
        and (score - usual_tastes[at][level]).abs() < 3.0 * error
    }
  }
}

test "delivery is told apart from warranty, though the best of both is forbidden" {
  study = Study { ..sample_study(), design: design_of([2, 2, 6], 2, 8, [pair(0, 0, 1, 0)]) }
  tastes: List<List<F64>> = [[0.25, -0.25], [1.0, -1.0], List.filled(6, 0.0)]
  model = analyze(study, List.filled_by(500, seed => attentive(study, seed, tastes))).results.model
  free_delivery = model.report(study.design.features)[0].levels[0]
  error = free_delivery.standard_error else panic("it was shown")
  expect error < 0.1
  expect free_delivery.score is some(score) and (score - 0.25).abs() < 3.0 * error
}

type Conduct = careful | quits | hurries | always_picks_the_first

test "every response is counted, and the excluded ones leave the model alone" (panel: [Conduct]) {
  study = sample_study()
  var responses = List<Unsealed>(), careful = List<Unsealed>()
  for seed, conduct in panel {
    var response = attentive(study, seed)
    match conduct {
      :careful => careful.push(response)
      :quits => response.choices.truncate(seed % 11)
      :hurries => response.time_taken = 9s
      :always_picks_the_first => response.choices = List.filled(11, 0)
    }

    responses.push(response)
  }

  Analysis { verdicts, results } = analyze(study, responses)
  expect verdicts == panel.map(conduct => match conduct {
    :careful => Verdict.used
    :quits => :incomplete
    :hurries => :too_fast
    :always_picks_the_first => :failed_attention
  })

  expect results.counts.used == careful.size
  expect results.counts.excluded() == panel.size - careful.size
  expect results.model == analyze(study, careful).results.model
}
