// Finds an offer that has no forbidden combination, by backtracking. That can take exponential time
// if the combinations are tangled enough, so a search has a limited number of steps.
import random { Rng }
import ./features { Feature }
import ./level_sets { bit, LevelSet }
import ./offers { Combination, Offer, Pick }

pub data OutOfSteps {}

// An offer that's being built. A feature's level is none until it's chosen.
pub type PartialOffer = List<u8?>

pub type Search {
  steps_left: Int,
  pub readonly steps_taken: Int = 0,
  level_counts: List<Int>,

  // A level is open while its feature could take it without completing a forbidden combination.
  open_at_first: List<LevelSet>,

  // The combinations that have each level of each feature, so that a step looks at only those.
  forbidden_with: List<List<List<Combination>>>,

  // For each two features, how many combinations name both.
  links: List<List<Int>>,
}

// Enough to get past a thousand forbidden ways of setting the same features.
const steps_per_offer = 1_000

// All of its calls to `find` share `steps`.
pub fn Search.new(
  features: [Feature],
  forbidden: [Combination],
  steps: Int = steps_per_offer,
) -> Search {
  level_counts = features.map(feature => feature.levels.size)
  var open = level_counts.map(count => level_sets.all_of(count))
  var forbidden_with = level_counts.map(count => List.filled(count, List<Combination>()))
  var links = List.filled(features.size, List.filled(features.size, 0))
  for combination in forbidden {
    for pick in combination {
      forbidden_with[pick.feature][pick.level].push(combination)
      for other in combination { links[pick.feature][other.feature] += 1 }
    }
  }

  // Every offer has the empty combination.
  if forbidden.any(combination => combination.is_empty()) { open = List.filled(open.size, 0) }
  narrow(edit open, List.filled(features.size, none), forbidden)
  Search { steps_left: steps, level_counts, open_at_first: open, forbidden_with, links }
}

// Returns an offer that has the picks in `wanted` and that `accepts` agrees to, or none if there
// isn't one. The features are filled in roughly as `order` lists them, and each tries its levels
// from the lowest `rank` up.
pub fn Search.find<R: Ordered + Copy + Owned>(
  edit self,
  wanted: [Pick],
  order: [Int],
  rank: fn(PartialOffer, Pick) -> R,
  accepts: fn(Offer) -> Bool,
) -> Offer? {
  var partial = List<u8?>.filled(order.size, none), open = copy @open_at_first
  for pick in wanted { open[pick.feature] &= bit(pick.level) }
  @complete(edit partial, open, order, rank, accepts)
}

// Like `find`, but the order of the features and any ties in `rank` are left to chance. Each call
// has its own steps, and returns none if they run out.
pub fn Search.find_shuffled<R: Ordered + Copy + Owned>(
  edit self,
  edit rng: Rng,
  rank: fn(PartialOffer, Pick) -> R,
  accepts: fn(Offer) -> Bool,
) -> Offer? {
  @steps_left = steps_per_offer
  order = shuffled_range(@level_counts.size, edit rng)
  tie_breakers = @level_counts.map(count => shuffled_range(count, edit rng))
  @find(
    [],
    order,
    (partial, pick) => (rank(partial, pick), tie_breakers[pick.feature][pick.level]),
    accepts,
  ) catch OutOfSteps(_) {
    none
  }
}

fn shuffled_range(size: Size, edit rng: Rng) -> List<Int> {
  var numbers = List.filled_by(size, number => number)
  rng.shuffle(edit numbers)
  numbers
}

// allow(may-not-terminate): each call fills in one more of at most twelve features.
fn Search.complete<R: Ordered + Copy + Owned>(
  edit self,
  edit partial: PartialOffer,
  open: [LevelSet],
  order: [Int],
  rank: fn(PartialOffer, Pick) -> R,
  accepts: fn(Offer) -> Bool,
) -> Offer? {
  if @steps_left <= 0 { fail OutOfSteps {} }
  @steps_left -= 1
  @steps_taken += 1

  feature = @next_feature(partial, open, order) else {
    offer = partial.filter_map(level => level)
    return if accepts(offer) { offer } else { none }
  }

  var ranked = List<(R, u8)>()
  for level in 0..u8(@level_counts[feature]) {
    if (open[feature] & bit(level)) != 0 {
      ranked.push((rank(partial, Pick { feature, level }), level))
    }
  }

  ranked.sort()
  for (_, level) in ranked {
    partial[feature] = level
    var narrowed = copy open
    narrow(edit narrowed, partial, @forbidden_with[feature][level])
    if @complete(edit partial, narrowed, order, rank, accepts) is some(offer) { return offer }
  }

  partial[feature] = none
  none
}

// So that a dead end shows up early, the next feature is the one with the fewest levels left for
// each link that it has to those already chosen. Returns none if the offer is whole.
fn Search.next_feature(self, partial: PartialOffer, open: [LevelSet], order: [Int]) -> Int? {
  order.filter(feature => partial[feature] is none).min_by(feature => {
    left = Int(open[feature].count_ones())
    links = order.sum(other => if partial[other] is none { 0 } else { @links[feature][other] })
    is_free = links == 0 and left == @level_counts[feature]
    if is_free { F64.infinity() } else { F64(left) / F64(links + 1) }
  })
}

// With "at most two of eleven extras", a few of these are enough to forget how many there were.
const changes_per_feature = 10

// Changes these features of an allowed offer at random, one at a time, skipping each change that's
// forbidden or that `may_take` refuses. Any change is as likely as the one that undoes it, so the
// offers that it can reach end up about equally likely. `find` is far from that, however its levels
// are ranked: it only finds the offer with no extras if it turns down every one in a row.
pub fn Search.wander(
  self,
  take offer: Offer,
  features: [Size],
  may_take: fn(Pick) -> Bool,
  edit rng: Rng,
) -> Offer {
  for _ in 0..changes_per_feature * features.size {
    feature = features[rng.below(features.size)]
    level = u8(rng.below(@level_counts[feature]))
    if level == offer[feature] or not may_take(Pick { feature, level }) { continue }

    before = replace(edit offer[feature], level)
    if @forbidden_with[feature][level].any(picks => offers.has_combination(offer, picks)) {
      offer[feature] = before
    }
  }

  offer
}

// Closes each level that's all that `partial` lacks of one of these combinations.
fn narrow(edit open: [LevelSet], partial: PartialOffer, combinations: [Combination]) {
  for combination in combinations {
    if combination.count(pick => partial[pick.feature] != pick.level) != 1 { continue }
    for pick in combination {
      if partial[pick.feature] is none { open[pick.feature] &= ~bit(pick.level) }
    }
  }
}
