// Finds an offer that has no forbidden combination, by backtracking. That can take exponential time
// if the combinations are tangled enough, so a search has a limited number of steps.
import ./features { Feature }
import ./offers { Combination, Offer, Pick }

pub data OutOfSteps {}

// An offer that's being built. A feature's level is none until it's chosen.
pub type PartialOffer = List<u8?>

pub data Search { features: [Feature], forbidden: [Combination], steps_left: Int }

// Returns an offer that has the picks in `start` and that `accepts` agrees to, or none if there
// isn't one. The features are filled in roughly as `order` lists them, and each tries its levels
// from the lowest `rank` up.
pub fn Search.find<R: Ordered + Copy + Owned>(
  edit self,
  start: [Pick],
  order: [Int],
  rank: fn(PartialOffer, Pick) -> R,
  accepts: fn(Offer) -> Bool,
) -> Offer? {
  var partial = List<u8?>.filled(@features.size, none)
  for pick in start { partial[pick.feature] = pick.level }
  @complete(edit partial, order, rank, accepts)
}

fn Search.complete<R: Ordered + Copy + Owned>(
  edit self,
  edit partial: PartialOffer,
  order: [Int],
  rank: fn(PartialOffer, Pick) -> R,
  accepts: fn(Offer) -> Bool,
) -> Offer? {
  if @steps_left <= 0 { fail OutOfSteps {} }
  @steps_left -= 1

  open = try @open_levels(partial)

  // A feature that has lost levels goes first, so that a dead end shows up early.
  unchosen = order.filter(feature => partial[feature] is none)
  next = unchosen.min_by(feature => {
    if open[feature].size < @features[feature].levels.size {
      open[feature].size
    } else {
      Int.max_value()
    }
  })

  feature = next else {
    offer = partial.filter_map(level => level)
    return if accepts(offer) { offer } else { none }
  }

  ranked = open[feature].map(level => (rank(partial, Pick { feature, level }), level)).sorted()
  for (_, level) in ranked {
    partial[feature] = level
    if @complete(edit partial, order, rank, accepts) is some(offer) { return offer }
  }

  partial[feature] = none
  none
}

// Returns the levels that each feature could take without completing a forbidden combination, or
// none if `partial` already has one.
fn Search.open_levels(self, partial: PartialOffer) -> List<List<u8>>? {
  var open = @features.map(feature => List.filled_by(feature.levels.size, level => u8(level)))
  for combination in @forbidden {
    if combination.any(pick => partial[pick.feature] is some(level) and level != pick.level) {
      continue
    }

    match combination.filter(pick => partial[pick.feature] is none) {
      [] => return none
      [last] => open[last.feature].retain(level => level != last.level)
      else => {}
    }
  }

  open
}
