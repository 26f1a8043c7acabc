// The sets that a panelist has been dealt so far, and how evenly those show the levels.
import random { Rng }
import ./features { Feature, first_slots_of }
import ./offer_search { PartialOffer }
import ./offers { Offer, Pick }

pub type Showings {
  pub readonly sets: List<List<Offer>> = [],
  level_counts: List<Int>,
  first_slots: List<Int>,

  // How many offers have had each pair of levels, by slot. A level that's paired with itself counts
  // the offers that had it.
  pairs: List<List<Int>>,
}

pub fn Showings.new(features: [Feature]) -> Showings {
  slot_count = features.sum(feature => feature.levels.size)
  Showings {
    level_counts: features.map(feature => feature.levels.size),
    first_slots: first_slots_of(features),
    pairs: List.filled(slot_count, List.filled(slot_count, 0)),
  }
}

fn Showings.slot(self, feature: Int, level: u8) -> Int { @first_slots[feature] + level }

pub fn Showings.add(edit self, take set: List<Offer>) {
  for offer in set {
    slots = List.filled_by(offer.size, feature => @slot(feature, offer[feature]))
    for slot in slots {
      for other in slots { @pairs[slot][other] += 1 }
    }
  }

  @sets.push(set)
}

// Adds a set with its offers in a random order, so that no level favors a position.
pub fn Showings.add_shuffled(edit self, take set: List<Offer>, edit rng: Rng) {
  rng.shuffle(edit set)
  @add(set)
}

// Whether a set with just these offers has been dealt, in any order.
pub fn Showings.has_set(self, set: [Offer]) -> Bool {
  @sets.any(other => other.size == set.size and set.all(offer => other.has(offer)))
}

// Whether the offer can be added to the next set, without repeating an offer or a whole set.
pub fn Showings.can_extend(self, set: [Offer], offer: Offer) -> Bool {
  not set.has(offer) and not @has_set(set + [offer])
}

// How many offers have had this level.
pub fn Showings.count(self, pick: Pick) -> Int {
  slot = @slot(pick.feature, pick.level)
  @pairs[slot][slot]
}

// The same, in a set that's still being built.
pub fn count_in(set: [Offer], pick: Pick) -> Int {
  set.count(offer => offer[pick.feature] == pick.level)
}

// The count for each of a feature's levels.
pub fn Showings.counts(self, feature: Size) -> List<Int> {
  List.filled_by(@level_counts[feature], level => @count(Pick { feature, level: u8(level) }))
}

// Adds up how often this level has come with each of those in `partial`.
pub fn Showings.count_with(self, pick: Pick, partial: PartialOffer) -> Int {
  pairs = @pairs[@slot(pick.feature, pick.level)]
  var total = 0
  for feature, chosen in partial {
    if chosen is some(level) { total += pairs[@slot(feature, level)] }
  }

  total
}

// Adds up how often each of the set's levels will have been shown before. The set for which that's
// lowest leaves the counts most even, by their sum of squares.
pub fn Showings.cost_of_adding(self, set: [Offer]) -> Int {
  var total = 0
  for at, offer in set {
    for feature, level in offer {
      pick = Pick { feature, level }
      total += @count(pick) + count_in(set[..at], pick)
    }
  }

  total
}

pub data Unevenness {
  // The sum of the squares of how far each level's count is from its fair share, which says which
  // of two attempts is better. It's 0 if each feature's counts are within one of each other.
  total: Int,

  // The most that two levels of one feature differ by, which says whether an attempt is good
  // enough.
  widest_gap: Int,
}

pub fn Showings.unevenness(self) -> Unevenness {
  var total = 0, widest_gap = 0
  for feature in 0..@level_counts.size {
    counts = @counts(feature).sorted()
    (low_share, high_share) = (counts.sum() / counts.size, counts.sum().ceil_div(counts.size))
    total += counts.sum(count => (count - count.clamp(low_share, high_share)).pow(2))
    widest_gap = max(widest_gap, counts[counts.size - 1] - counts[0])
  }

  Unevenness { total, widest_gap }
}
