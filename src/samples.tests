// Small designs, studies and responses for tests.
import random { Rng }
import ./design { Design, OffersPerSet, SetCount }
import ./exclusions { ExclusionRules }
import ./features { Feature }
import ./offers { Combination, Pick }
import ./questionnaire { Questionnaire }
import ./response_views { Unsealed }
import ./study { Study }

// Features named f0, f1 and so on, whose levels are named l0, l1 and so on.
pub fn numbered_features(level_counts: [Int]) -> List<Feature> {
  List.filled_by(level_counts.size, feature => Feature {
    name: "f{feature}",
    levels: List.filled_by(level_counts[feature], level => "l{level}"),
  })
}

// The combination of two features' levels.
pub fn pair(feature: Size, level: u8, other_feature: Size, other_level: u8) -> Combination {
  [Pick { feature, level }, Pick { feature: other_feature, level: other_level }]
}

// Forbids every way to set these features but the ones in `products`, as an analyst does who only
// sells those. Each of the features has `level_count` levels.
pub fn all_but(products: [List<u8>], features: [Size], level_count: Int) -> List<Combination> {
  var combinations: List<Combination> = [[]]
  for feature in features {
    combinations = combinations.flat_map(picks => {
      List.filled_by(level_count, level => picks + [Pick { feature, level: u8(level) }])
    })
  }

  combinations.filter(picks => not products.has(picks.map(pick => pick.level)))
}

pub fn design_of(
  level_counts: [Int],
  offers_per_set: OffersPerSet,
  set_count: SetCount,
  forbidden: [Combination] = [],
) -> Design {
  Design(numbered_features(level_counts), forbidden, offers_per_set, set_count)
}

// Opening is what settles whether the repeated set is fitted.
pub fn opened_study(design: Design, exclusions: ExclusionRules) -> Study {
  var study = Study { title: "Sample", design, exclusions }
  study.open()
  study
}

// A response to three sets. The third repeats the first, with its offers swapped.
pub fn answered(choices: List<u8>, time_taken: Duration = 1m) -> Unsealed {
  questionnaire = Questionnaire { sets: [[[0], [1]], [[1], [2]], [[1], [0]]], repeated: 0 }
  Unsealed { questionnaire, choices, time_taken }
}

// Twelve features, of which some may only be set as in a few products. Those have each
// level equally often, so the design can be carried out, and balanced.
pub data Catalog { level_counts: List<Int>, forbidden: List<Combination> }

pub fn random_catalog(edit rng: Rng) -> Catalog {
  shapes = [(3, 3), (3, 10), (4, 3), (4, 5), (5, 3), (6, 3), (9, 2)]
  (listed_count, level_count) = shapes[rng.below(shapes.size)]
  var shuffled = List<Size>.filled_by(12, feature => feature)
  rng.shuffle(edit shuffled)
  (listed, others) = (shuffled[..listed_count], shuffled[listed_count..])

  shifts = listed.map(_ => rng.below(level_count))
  products = List.filled_by(level_count, at => shifts.map(shift => u8((at + shift) % level_count)))
  var forbidden = all_but(products, listed, level_count)

  // Some of the other features have a rule of their own, which is easy to keep.
  for other in others.first_items(rng.below(10)) {
    partner = rng.below(12)
    if partner != other { forbidden.push(pair(other, 2, partner, 0)) }
  }

  level_counts = List.filled_by(12, feature => if listed.has(feature) {
    level_count
  } else {
    rng.between(3, 15)
  })

  Catalog { level_counts, forbidden }
}

type FewLevels = Int where 2 <= it <= 4

// A design for tests to generate, which is small enough that all of its offers can be listed.
pub data Sketch {
  level_counts: [FewLevels; 3],
  forbidden_levels: List<[u8?; 3]>,
  offers_per_set: OffersPerSet,
  set_count: SetCount,
}

pub fn Sketch.forbidden(self) -> List<Combination> {
  @forbidden_levels
    .map(levels => [0, 1, 2].filter_map(feature => {
      Pick { feature, level: u8((try levels[feature]) % @level_counts[feature]) }
    }))
    .filter(combination => combination.size >= 2)
}

pub fn Sketch.design(self) -> Design {
  design_of(@level_counts.map(count => Int(count)), @offers_per_set, @set_count, @forbidden())
}

// Whether an offer is allowed, worked out with none of the program's code.
pub fn Sketch.allows(self, offer: [u8]) -> Bool {
  offer.size == 3
    and [0, 1, 2].all(feature => offer[feature] < @level_counts[feature])
    and @forbidden().all(combination => combination.any(pick => offer[pick.feature] != pick.level))
}
