// Where an offer may have only one or two of several extras, the most even sets never show one with
// fewer, and those offers are all that measures the extras.
import error
import random { Rng }
import ./analysis
import ./crowds { Taste, standard_errors }
import ./design { Design, OffersPerSet, SetCount }
import ./exclusions { ExclusionRules }
import ./model { Model }
import ./offers { Combination, Offer, Pick }
import ./questionnaire { Questionnaire }
import ./samples { design_of, opened_study }
import ./study { Study }

// The extras are the first features, and level 0 of each is "no". Returns every way to have `count`
// of them.
fn ways_to_have(count: Int, level_counts: [Int]) -> List<Combination> {
  var ways: List<Combination> = [[]]
  for feature, level_count in level_counts {
    ways += ways.filter(picks => picks.size < count).flat_map(picks => {
      List.filled_by(level_count - 1, at => picks + [Pick { feature, level: u8(at + 1) }])
    })
  }

  ways.filter(picks => picks.size == count)
}

fn fitted_to(study: Study, asked: [Questionnaire], taste: Taste, edit rng: Rng) -> Model {
  analysis.analyze(study, asked.map(each => taste.respond(each, edit rng))).results.model
}

test "extras are measured, though an offer has at most one or two" {
  set_time_limit(120s)
  (count, most, limit) =
    each((11, 1, 0.125), (3, 1, 0.07), (5, 1, 0.085), (8, 1, 0.11), (11, 2, 0.09))
  extras = List.filled(count, 2)
  design = design_of(extras + [3], 3, 8, ways_to_have(most + 1, extras))
  var rng = random.new(1)
  asked = List.filled_by(400, _ => questionnaire.build(design, edit rng))
  for set in asked.flat_map(each => each.sets) {
    expect set.all(offer => offer[..count].count(level => level == 1) <= most)
  }

  taste = Taste.scores(List<List<F64>>.filled(count, [0.0, 1.0]) + [[0.5, 0.0, -0.5]])
  study = opened_study(design, ExclusionRules { failed_attention: false })
  model = fitted_to(study, asked, taste, edit rng)
  for feature in model.report(design.features)[..count] {
    error = feature.levels[1].standard_error else panic("it was shown")
    expect error <= limit
    expect feature.levels[1].score is some(score) and (score - 0.5).abs() < 4.0 * error
  }

  plain: Offer = List.filled(count, u8(0)) + [1]
  with_extra = model.predict(design.features, [[u8(1)] + plain[1..], plain])[0]
  expect (with_extra.share - 0.731).abs() < 4.0 * with_extra.standard_error
}

// Up to eleven extras that have up to three kinds each, and often a price, which is last.
fn random_extras(most: Int, edit rng: Rng) -> (List<Int>, List<Combination>) {
  loop {
    kinds = [1, 1, 3][rng.below(3)]
    extras = List.filled_by(rng.between(most + 1, 11), _ => 1 + rng.between(1, kinds))
    forbidden = ways_to_have(most + 1, extras)
    prices: List<Int> = if rng.below(4) == 0 { [] } else { [rng.between(2, 5)] }
    if forbidden.size <= 1_000 { return (extras + prices, forbidden) }
  }
}

// This lists them, and uses none of the program's searches.
fn allowed_offers(design: Design) -> List<Offer> {
  var found: List<Offer> = [[]]
  for feature in design.features {
    found = found
      .flat_map(offer => List.filled_by(feature.levels.size, level => offer + [u8(level)]))
      .filter(offer => not design.forbidden.any(picks => offers.has_combination(offer, picks)))
  }

  found
}

fn drawn_at_random(design: Design, allowed: [Offer], edit rng: Rng) -> Questionnaire {
  sets = List.filled_by(design.set_count, _ => rng.sample(allowed, design.offers_per_set))
  Questionnaire { sets: sets + [sets[0].reversed()], repeated: 0 }
}

test "with at most one or two extras, no standard error is twice what random sets give" (
  seed: Int,
  offers_per_set: OffersPerSet,
  has_check: Bool,
) {
  set_time_limit(120s)
  var rng = random.new(seed)
  (level_counts, forbidden) = random_extras(rng.between(1, 2), edit rng)

  // The fewer sets there are, the more it matters which one the attention check leaves out.
  set_count = if rng.chance(0.5) { rng.between(2, 4) } else { rng.between(5, 30) }
  design = design_of(
    level_counts, offers_per_set, set_count, forbidden,
  ) catch error.Error { status: 422, .. } {
    return
  }

  study = opened_study(design, ExclusionRules { failed_attention: has_check })
  allowed = allowed_offers(design)
  people = 3_000 / (study.fitted_set_count() * offers_per_set)
  built = List.filled_by(people, _ => questionnaire.build(design, edit rng))
  drawn = List.filled_by(people, _ => drawn_at_random(design, allowed, edit rng))
  at_random = standard_errors(design, study.repeated_set, drawn)
  for slot, error in standard_errors(design, study.repeated_set, built) {
    expect error <= 2.0 * at_random[slot]
  }
}
