import codec
import sha256
import ./design { OffersPerSet }
import ./offers { Combination, Pick }
import ./samples { all_but, design_of, pair, random_catalog, Catalog, Sketch }

fn built(design: Design, seed: Int) -> Questionnaire {
  var rng = random.new(seed)
  build(design, edit rng)
}

// The offers that count toward balance, which leaves out the repeat.
fn Questionnaire.offers(self) -> List<Offer> { @sets[..@sets.size - 1].flat_map(set => set) }

fn level_counts(design: Design, shown: [Offer], feature: Int) -> List<Int> {
  List.filled_by(design.features[feature].levels.size, level => {
    shown.count(offer => offer[feature] == level)
  })
}

fn spread(counts: [Int]) -> Int { counts.sorted()[counts.size - 1] - counts.sorted()[0] }

// The most by which the counts of any one feature's levels differ.
fn worst_spread(design: Design, shown: [Offer]) -> Int {
  spreads = List.filled_by(design.features.size, f => spread(level_counts(design, shown, f)))
  spreads.sorted()[spreads.size - 1]
}

fn expect_well_formed(sketch: Sketch, questionnaire: Questionnaire) {
  Questionnaire { sets, repeated } = questionnaire
  expect sets.size == sketch.set_count + 1
  for set in sets {
    expect set.size == sketch.offers_per_set and Set.of(set).size == set.size
    expect set.all(offer => sketch.allows(offer))
  }

  // Just one set is repeated, not straight away, and with every offer moved.
  repeat = sets[sketch.set_count]
  expect Set.of(sets.map(set => set.sorted())).size == sketch.set_count
  expect repeated < sketch.set_count - 1 and sets[repeated].sorted() == repeat.sorted()
  for at, offer in repeat { expect sets[repeated][at] != offer }
}

test "any design that's accepted gives a well-formed questionnaire" (sketch: Sketch, seed: Int) {
  design = sketch.design() catch _ { return }
  expect_well_formed(sketch, built(design, seed))
}

test "a design that needs every possible set gets them all" {
  (offers_per_set, set_count) = each((2, 28), (6, 28))
  sketch = Sketch { level_counts: [2, 2, 2], forbidden_levels: [], offers_per_set, set_count }
  expect_well_formed(sketch, built(sketch.design(), each(0..10)))
}

test "a panelist sees a feature's levels equally often, to within one" {
  shape = each<List<Int>>([2, 3, 3], [4, 4, 4, 4], [2, 2, 2, 2, 2], [2, 5, 7, 15])
  design = design_of(shape, each(2, 3, 4), each(2, 7, 12))
  for seed in 0..20 {
    expect worst_spread(design, built(design, seed).offers()) <= 1
  }
}

test "a set doesn't repeat a level while the feature has others" {
  design = design_of([3, 4, 5, 7], 3, 12)
  for set in built(design, each(0..20)).sets {
    for feature in 0..4 { expect Set.of(set.map(offer => offer[feature])).size == 3 }
  }
}

test "a few forbidden combinations leave the levels balanced to within two" {
  design = design_of([2, 3, 4, 4], 3, 12, [pair(1, 2, 2, 0), pair(0, 0, 2, 0), pair(2, 3, 3, 3)])
  for seed in 0..200 {
    expect worst_spread(design, built(design, seed).offers()) <= 2
  }
}

test "across a panel, pairs of levels and positions are balanced too" {
  design = design_of([3, 3, 4], 3, 8)
  panel = List.filled_by(200, seed => built(design, seed))
  shown = panel.flat_map(questionnaire => questionnaire.offers())

  // Each of these nine pairs is due 533 times.
  expect spread(List.filled_by(9, code => {
    shown.count(offer => offer[0] == code / 3 and offer[1] == code % 3)
  })) <= 40

  // Each of these levels is due 450 times in the first position.
  firsts = panel.flat_map(questionnaire => questionnaire.sets.map(set => set[0]))
  expect spread(level_counts(design, firsts, 2)) <= 90
}

test "levels that only go together are still mixed" {
  design = design_of([2, 2, 4], 2, 8, [pair(0, 0, 1, 1), pair(0, 1, 1, 0)])
  expect worst_spread(design, built(design, each(0..20)).offers()) == 0
}

test "levels are balanced, though each of two products takes a long search to find" {
  listed = List<Size>.filled_by(9, feature => feature)
  forbidden = all_but([List.filled(9, u8(0)), List.filled(9, u8(1))], listed, 2)
  design = design_of(List.filled(9, 2) + [12, 12], 6, 8, forbidden)
  shown = List.filled_by(5, seed => built(design, seed)).flat_map(each => each.offers())
  expect level_counts(design, shown, 9) == List.filled(12, 20)
}

fn catalog_design(seed: Int, offers_per_set: OffersPerSet) -> Design {
  var rng = random.new(seed)
  Catalog { level_counts, forbidden } = random_catalog(edit rng)
  design_of(level_counts, offers_per_set, 6, forbidden)
}

// A catalog of nine two-level features has just two products, so a rule that pairs a level with one
// of those features confines it to a single product. The sets that are left to chance can use up
// that product's showings without the level, and the other sets then can't make them up.
fn is_confined(catalog: Design, pick: Pick) -> Bool {
  catalog.forbidden.any(combination => {
    [own, partner] = combination else return false
    own == pick and catalog.features[partner.feature].levels.size == 2
  })
}

// The levels that are over two showings behind another of their feature's.
fn lagging_levels(design: Design, shown: [Offer]) -> List<Pick> {
  var lagging = List<Pick>()
  for feature in 0..design.features.size {
    counts = level_counts(design, shown, feature)
    for level, count in counts {
      if counts.any(other => other > count + 2) { lagging.push(Pick { feature, level: u8(level) }) }
    }
  }

  lagging
}

test "any catalog is balanced to within two, apart from a level that just one product can have" (
  seed: Int,
  offers_per_set: OffersPerSet,
) {
  set_time_limit(120s)
  design = catalog_design(seed, offers_per_set)
  lagging = lagging_levels(design, built(design, seed).offers())
  expect lagging.all(pick => is_confined(design, pick))
}

test "a level that just one of two products can have may fall behind" {
  design = catalog_design(4_142, 4)
  lagging = lagging_levels(design, built(design, 4_142).offers())
  expect lagging == [Pick { feature: 6, level: 2 }] and is_confined(design, lagging[0])
}

test "a catalog of two products is seldom out of balance" {
  set_time_limit(120s)
  seeds = List.filled_by(1_000, seed => seed).filter(seed => {
    var rng = random.new(seed)
    random_catalog(edit rng).level_counts.has(2)
  })

  uneven = seeds[..100].count(seed => {
    design = catalog_design(seed, 2 + seed % 5)
    worst_spread(design, built(design, seed).offers()) > 2
  })

  expect uneven <= 2
}

fn fingerprint(design: Design) -> Text {
  questionnaires = List.filled_by(20, seed => built(design, seed))
  text = questionnaires.map(each => "{each.sets} {each.repeated}").join("\n")
  codec.hex(sha256.sha256(text))[..12]
}

// Only a change that's meant to give different sets should have to update these.
test "a seed gives the questionnaire that it always has" {
  one_extra = [pair(2, 1, 0, 1), pair(0, 1, 1, 1), pair(1, 1, 2, 1)]
  catalog = all_but([[0, 0, 0], [1, 1, 1], [2, 2, 2]], [3, 0, 2], 3)
  expect fingerprint(design_of([3, 2, 3, 4], 3, 8)) == "ca802e73c303"
  expect fingerprint(design_of([2, 2, 2], 2, 28)) == "b54b3055a351"
  expect fingerprint(design_of([3, 2, 3, 4], 3, 8, [pair(2, 2, 3, 0)])) == "05359220604e"
  expect fingerprint(design_of([2, 2, 2, 3], 3, 8, one_extra)) == "acefb4f6fb10"
  expect fingerprint(design_of([3, 5, 3, 3], 4, 6, catalog)) == "61859c11dd70"
}
