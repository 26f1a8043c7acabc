import random
import ./offers { Combination, Pick }
import ./samples { all_but, design_of, pair, random_catalog, Catalog }

fn ties_of(level_counts: [Int], forbidden: [Combination]) -> Ties {
  Ties.of(design_of(level_counts, 3, 8, forbidden))
}

// Forbids the pairs of these two features' levels that `is_allowed` rejects.
fn pairs_unless(
  feature: Size,
  other: Size,
  level_count: u8,
  is_allowed: fn(u8, u8) -> Bool,
) -> List<Combination> {
  var forbidden = List<Combination>()
  for level in 0..level_count {
    for other_level in 0..level_count {
      if not is_allowed(level, other_level) {
        forbidden.push(pair(feature, level, other, other_level))
      }
    }
  }

  forbidden
}

fn random_pairs(count: Size, features: [Size], seed: Int) -> List<Combination> {
  var rng = random.new(seed)
  List.filled_by(count, _ => rng.sample(features, 2)
    .map(feature => Pick { feature, level: u8(rng.below(15)) }))
}

const twelve: List<Size> = [0, 1, 2, 3, 4, 5, 6, 7, 8, 9, 10, 11]

test "a feature that settles another is tied to it, until one more pair is allowed" {
  (free_with_long, paid_with_short) = (pair(1, 0, 2, 1), pair(1, 1, 2, 0))
  expect ties_of([3, 2, 2], [free_with_long, paid_with_short]) == :among([1, 2])
  expect ties_of([3, 2, 2], [free_with_long]) == :among([])
}

test "exactly one of three extras is a tie, though none settles another" {
  two_extras: List<Combination> = [pair(1, 0, 2, 0), pair(1, 0, 3, 0), pair(2, 0, 3, 0)]
  no_extra = twelve[1..4].map(feature => Pick { feature, level: 1 })
  expect ties_of([3, 2, 2, 2], two_extras + [no_extra]) == :among([1, 2, 3])
  expect ties_of([3, 2, 2, 2], two_extras) == :among([])
}

test "a tie can run through just some levels" {
  no_plan_has_no_length = pairs_unless(0, 1, 3, (plan, length) => (plan == 0) == (length == 0))
  expect ties_of([3, 3, 2], no_plan_has_no_length) == :among([0, 1])
}

test "a feature that two others settle isn't tied, if their scores can't mimic it" {
  even = all_but([[0, 0, 0], [0, 1, 1], [1, 0, 1], [1, 1, 0]], [0, 1, 2], 2)
  expect ties_of([2, 2, 2, 2], even) == :among([])
}

test "one offer in 4,096 is enough to break a tie" {
  // The first two features may differ only when the first and all the rest have their last level.
  var forbidden: List<Combination> = [pair(0, 0, 1, 1)]
  for feature in twelve[2..] {
    forbidden.push(pair(0, 1, 1, 0) + [Pick { feature, level: 0 }])
  }

  expect ties_of(List.filled(12, 2), forbidden) == :among([])
  expect ties_of(List.filled(12, 2), forbidden + [pair(0, 1, 11, 1)]) == :among([0, 1])
}

// A tenth of the usual steps, so that these are known to be quick and far from the limit.
fn quick_ties_of_largest(forbidden: [Combination]) -> Ties {
  Ties.of(design_of(List.filled(12, 15), 3, 8, forbidden), search_steps / 10)
}

test "the largest designs are settled, whatever else they forbid" (seed: Int) {
  others = random_pairs(790, twelve[..11], seed)
  same = pairs_unless(4, 11, 15, (one, other) => other == one)
  same_or_next = pairs_unless(4, 11, 15, (one, other) => other == one or other == one + 1)
  expect quick_ties_of_largest(same + others) == :among([4, 11])
  expect quick_ties_of_largest(same_or_next + others) == :among([])
  expect quick_ties_of_largest(random_pairs(1_000, twelve, seed)) == :among([])
}

test "a long chain of price ranges is settled" {
  chain = twelve[..8].flat_map(feature => {
    pairs_unless(feature, feature + 1, 15, (one, other) => (one < 7) == (other < 7))
  })

  expect quick_ties_of_largest(chain) == :among([0, 1, 2, 3, 4, 5, 6, 7, 8])
}

test "in any catalog of products, the tied features are the catalog's" (seed: Int) {
  var rng = random.new(seed)
  Catalog { level_counts, forbidden } = random_catalog(edit rng)
  listed = forbidden[0].map(pick => Int(pick.feature))
  expect ties_of(level_counts, forbidden) == :among(listed.sorted())
}

test "a design that takes too many steps is too tangled, and is never given a partial answer" {
  design = design_of([2, 2, 2, 2, 2], 3, 8, [0, 2].flat_map(feature => {
    pairs_unless(Size(feature), Size(feature + 1), 2, (one, other) => one == other)
  }))

  answers = List.filled_by(500, steps => Ties.of(design, steps))
  expect Set.of(answers) == Set.of<Ties>([:too_tangled, :among([0, 1, 2, 3])])
  expect Ties.too_tangled.check() fails error.Error { status: 422, .. }
}
