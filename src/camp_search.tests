import ./crowds { Crowd, Taste, crowd, shop_design, shopper }
import ./design { Design }
import ./samples { design_of }
import ./split { SplitPrediction }

fn fans(sizes: [Int]) -> List<(Int, Taste)> {
  List.filled_by(sizes.size, brand => (sizes[brand], Taste.fan(u8(brand))))
}

// The crowd's camps have to be listed largest first.
fn expect_own_camps(design: Design, people: Crowd, count: SegmentCount) {
  found = find_split(design.features, people.panel, count) else panic("no split was found")
  for at, id in people.panel.keys() { expect found.segments[people.camps[at]].members.has(id) }
}

test "camps of fans are found, however uneven they are" (seed: Int, count: SegmentCount) {
  set_time_limit(120s)
  var rng = random.new(seed)
  sizes = List.filled_by(count, _ => [10, 10, 11, 20, 60][rng.below(5)]).sorted().reversed()
  design = design_of([count, 2, 4], count, 8)
  expect_own_camps(design, crowd(design, fans(sizes), seed), count)
}

test "two camps of ten are found among five hundred" {
  expect_own_camps(shop_design(), crowd(shop_design(), fans([500, 10, 10])), 3)
}

test "camps are found though there are more levels than panelists" {
  design = design_of(List.filled(12, 15), 6, 30)
  var rng = random.new(1)
  camps = [30, 20, 15, 12, 10].map(people => {
    (people, Taste.scores(design.features.map(each => each.levels.map(_ => rng.normal() / 2.0))))
  })

  expect_own_camps(design, crowd(design, camps), 5)
}

test "nine odd responses don't hide two camps" {
  odd = shopper(price: [-9.0, -3.0, 3.0, 9.0])
  people = crowd(shop_design(), fans([30, 15]) + [(9, odd)], seed: each(0..5))
  found = find_split(shop_design().features, people.panel, 2) else panic("no split was found")
  for at, id in people.panel.keys()[..45] {
    expect found.segments[people.camps[at]].members.has(id)
  }
}

test "there's no split if a camp has nine, or there aren't ten for each" {
  (sizes, count) = each<(List<Int>, SegmentCount)>(([60, 9], 2), ([10, 10], 3), ([], 2))
  people = crowd(shop_design(), fans(sizes), seed: each(0..5))
  expect find_split(shop_design().features, people.panel, count) is none
}

test "two opposed camps give the true shares of a market that one model gets wrong" {
  features = shop_design().features
  camps = [(300, shopper(brand: [2.0, -2.0, 0.0])), (300, shopper(brand: [-2.0, 2.0, 0.0]))]
  panel = crowd(shop_design(), camps, seed: each(0..3)).panel
  found = find_split(features, panel, 2) else panic("no split was found")
  for at, prediction in found.predict(features, [[0, 0, 1, 1], [1, 0, 1, 1], [0, 1, 2, 1]]) {
    expect (prediction.overall.share - [0.29, 0.49, 0.22][at]).abs() < 0.03
  }
}

// Infinite if the split is refused. A count of 1 is the pooled model.
fn bic_for(panel: Panel, count: Int) -> F64 {
  features = shop_design().features
  log_likelihood = if count == 1 {
    Model.of(features, panel.values()).fit.log_likelihood
  } else {
    find_split(features, panel, count)?.log_likelihood else return F64.infinity()
  }

  split.bic(features, count, panel.size, log_likelihood)
}

test "three camps that overlap are found, and three is the count with the lowest criterion" {
  set_time_limit(120s)
  camps = [
    (300, shopper(brand: [2.0, -2.0, 0.0])),
    (180, shopper(brand: [-2.0, 2.0, 0.0])),
    (120, shopper(price: [3.0, 1.0, -1.0, -3.0])),
  ]

  panel = crowd(shop_design(), camps, seed: each(0..3)).panel
  found = find_split(shop_design().features, panel, 3) else panic("no split was found")
  for at, size in [0.5, 0.3, 0.2] { expect (found.segments[at].size(600) - size).abs() < 0.03 }

  three = bic_for(panel, 3)
  expect three < bic_for(panel, 2) < bic_for(panel, 1) and three < bic_for(panel, 4)
}

test "a panel that agrees is best left whole" {
  panel = crowd(shop_design(), [(600, shopper())], seed: each(0..3)).panel
  expect bic_for(panel, 1) < bic_for(panel, 2)
}

// README.md gives these limits.
test "camps that overlap a lot get wrong sizes and scores, but about the right overall shares" {
  set_time_limit(120s)
  features = shop_design().features
  camps = [(1_000, shopper(brand: [0.5, -0.5, 0.0])), (500, shopper(brand: [-0.5, 0.5, 0.0]))]
  panel = crowd(shop_design(), camps, seed: each(0..2)).panel
  found = find_split(features, panel, 2) else panic("no split was found")
  smaller = found.segments[1]
  expect 190 < smaller.members.size < 370
  expect smaller.model.report(features)[0].levels[0].score is some(score) and -1.15 < score < -0.7

  // The second brand should take 73% of the smaller camp against the first, and 42% of everyone.
  SplitPrediction { overall, by_segment } = found.predict(features, [[1, 0, 1, 1], [0, 0, 1, 1]])[0]
  expect 0.8 < by_segment[1] < 0.9 and (overall.share - 0.423).abs() < 0.02
}

// Only a change that's meant to find different splits should have to update these.
test "a panel gets the splits that it always has" {
  camps = [(180, shopper(brand: [2.0, -2.0, 0.0])), (120, shopper(brand: [-2.0, 2.0, 0.0]))]
  panel = crowd(shop_design(), camps).panel
  expect summary_of_split(panel, 2) == "[180, 120] -1620.004297"
  expect summary_of_split(panel, 3) == "[180, 70, 50] -1617.628469"
  expect summary_of_split(panel, 4) is none
  expect summary_of_split(panel, 5) == "[123, 67, 53, 33, 24] -1615.871761"
}

fn summary_of_split(panel: Panel, count: SegmentCount) -> Text? {
  found = try find_split(shop_design().features, panel, count)
  "{found.segments.map(segment => segment.members.size)} {found.log_likelihood.to_fixed(6)}"
}
