// Where an offer may have only one or two of several extras, the most even sets never show one with
// fewer, and those offers are all that measures the extras.
import random { Rng }
import ./analysis
import ./crowds { Taste }
import ./design { Design, OffersPerSet, SetCount }
import ./exclusions { ExclusionRules }
import ./model { Model }
import ./offers { Combination, Offer, Pick }
import ./questionnaire { Questionnaire }
import ./samples { design_of }
import ./study { Study }

// The extras are the first features, and level 0 of each is "no". Returns every way to have `count`
// of them.
fn ways_to_have(count: Int, level_counts: [Int]) -> List<Combination> {
  var ways: List<Combination> = [[]]
  for feature, level_count in level_counts {
    ways += ways.filter(picks => picks.size < count).flat_map(picks => {
      List.filled_by(level_count - 1, at => picks + [Pick { feature, level: u8(at + 1) }])
    })
  }

  ways.filter(picks => picks.size == count)
}

fn opened(design: Design, failed_attention: Bool) -> Study {
  var study = Study { title: "Extras", design, exclusions: ExclusionRules { failed_attention } }
  study.open()
  study
}

fn fitted_to(study: Study, asked: [Questionnaire], taste: Taste, edit rng: Rng) -> Model {
  analysis.analyze(study, asked.map(each => taste.respond(each, edit rng))).results.model
}

test "extras are measured, though an offer has at most one or two" {
  set_time_limit(120s)
  (count, most, limit) =
    each((11, 1, 0.125), (3, 1, 0.07), (5, 1, 0.085), (8, 1, 0.11), (11, 2, 0.09))
  extras = List.filled(count, 2)
  design = design_of(extras + [3], 3, 8, ways_to_have(most + 1, extras))
  var rng = random.new(1)
  asked = List.filled_by(400, _ => questionnaire.build(design, edit rng))
  for set in asked.flat_map(each => each.sets) {
    expect set.all(offer => offer[..count].count(level => level == 1) <= most)
  }

  taste = Taste.scores(List<List<F64>>.filled(count, [0.0, 1.0]) + [[0.5, 0.0, -0.5]])
  model = fitted_to(opened(design, false), asked, taste, edit rng)
  for feature in model.report(design.features)[..count] {
    error = feature.levels[1].standard_error else panic("it was shown")
    expect error <= limit
    expect feature.levels[1].score is some(score) and (score - 0.5).abs() < 4.0 * error
  }

  plain: Offer = List.filled(count, u8(0)) + [1]
  with_extra = model.predict(design.features, [[u8(1)] + plain[1..], plain])[0]
  expect (with_extra.share - 0.731).abs() < 4.0 * with_extra.standard_error
}
