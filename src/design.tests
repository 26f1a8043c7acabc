// "Accepted" here means by `Design.new`, which doesn't look for ties. See ties.tests for those.
import random
import ./forms { binomial }
import ./samples { all_but, design_of, pair, random_catalog, Catalog, Sketch }

fn outcome(make: fn() -> Design fails error.Error) -> Text {
  _ = make() catch e { return e.client_code() }
  "accepted"
}

test "a design is accepted exactly when listing all of its offers shows that it can work" (
  sketch: Sketch,
) {
  var allowed = List<Offer>()
  for code in 0..64 {
    offer: Offer = [u8(code / 16), u8(code / 4 % 4), u8(code % 4)]
    if sketch.allows(offer) { allowed.push(offer) }
  }

  every_level_is_usable = [0, 1, 2].all(feature => {
    Set.of(allowed.map(offer => offer[feature])).size == sketch.level_counts[feature]
  })

  expected = if not every_level_is_usable {
    "unusable_level"
  } else if binomial(allowed.size, sketch.offers_per_set) < sketch.set_count {
    "too_few_offers"
  } else {
    "accepted"
  }

  expect outcome(() => sketch.design()) == expected
}

test "four offers make six pairs, and no more" {
  expect design_of([2, 2], 2, 6).spare_sets().size == 6
  expect outcome(() => design_of([2, 2], 2, 7)) == "too_few_offers"
  expect outcome(() => design_of([2, 2], 2, 4, [pair(0, 0, 1, 0)])) == "too_few_offers"
}

test "an empty combination forbids everything" {
  expect outcome(() => design_of([2, 2], 2, 2, [[]])) == "unusable_level"
}

test "a level that's only ruled out by way of two later features is found among many" {
  // Level 0 of the first feature leaves the last two with two levels each, which all clash.
  var forbidden: List<Combination> = [pair(0, 0, 10, 2), pair(0, 0, 11, 2)]
  for level in 0..4 { forbidden.push(pair(10, u8(level / 2), 11, u8(level % 2))) }
  level_counts = List.filled(10, 15) + [3, 3]
  expect outcome(() => design_of(level_counts, 3, 10, forbidden)) == "unusable_level"
}

test "three products are accepted, with other features listed in among theirs" {
  forbidden = all_but([[0, 0, 0, 0], [1, 1, 1, 1], [2, 2, 2, 2]], [0, 1, 10, 11], 3)
  level_counts: List<Int> = [3, 3, 5, 5, 5, 5, 5, 5, 5, 5, 3, 3]
  expect outcome(() => design_of(level_counts, 3, 8, forbidden)) == "accepted"
}

test "any catalog of products is accepted, wherever its features are listed" (seed: Int) {
  var rng = random.new(seed)
  Catalog { level_counts, forbidden } = random_catalog(edit rng)
  expect outcome(() => design_of(level_counts, 3, 8, forbidden)) == "accepted"
}

test "a search that would take too long is refused" {
  // Twelve features can't all have different levels out of eleven, but only a long search shows it.
  var forbidden = List<Combination>()
  for feature in 0..12 {
    for other in 0..feature {
      for level in 0..11 { forbidden.push(pair(feature, u8(level), other, u8(level))) }
    }
  }

  expect outcome(() => design_of(List.filled(12, 11), 2, 2, forbidden)) == "too_tangled"
}

test "a set is permitted only if its offers are whole, allowed and different" {
  design = design_of([2, 3], 2, 2, [pair(0, 1, 1, 2)])
  expect design.permits([[0, 2], [1, 1]])
  expect not design.permits([[0, 2], [1, 2]])
  expect not design.permits([[0, 2], [0, 2]])
  expect not design.permits([[0, 2], [0, 3]])
  expect not design.permits([[0, 2], [0]])
  expect not design.permits([[0, 2]])
}
