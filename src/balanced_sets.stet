// Deals sets that show each feature's levels as evenly as they can.
import random { Rng }
import ./design { Design }
import ./offer_search { PartialOffer, Search }
import ./offers { Offer, Pick }
import ./showings { count_in, Showings }

const max_attempts = 8
const proposals_per_set = 3

// No more attempts are begun after this many steps. Eight of the largest usually take 60,000.
const steps_for_attempts = 100_000

// Adds sets after the `given` ones, until the design has them all. An attempt can end up uneven, if
// all of the sets that would even it out are forbidden or used. So this returns the first attempt
// that's even, or else the best of several.
pub fn complete(
  design: Design,
  given: [List<Offer>],
  edit search: Search,
  edit rng: Rng,
) -> Showings {
  require given.size <= design.set_count
  claim result.sets.size == design.set_count

  last_step = search.steps_taken + steps_for_attempts
  var best = attempt(design, given, edit search, edit rng)
  for _ in 1..max_attempts {
    to_beat = best.unevenness().total
    if to_beat == 0 or search.steps_taken >= last_step { break }
    other = attempt(design, given, edit search, edit rng)
    if other.unevenness().total < to_beat { best = other }
  }

  best
}

fn attempt(design: Design, given: [List<Offer>], edit search: Search, edit rng: Rng) -> Showings {
  require given.size <= design.set_count
  claim result.sets.size == design.set_count

  var shown = Showings(design.features)
  for set in given { shown.add(set) }
  while shown.sets.size < design.set_count {
    set = best_next_set(design, shown, edit search, edit rng)
    shown.add_shuffled(set, edit rng)
  }

  shown
}

// A quicker attempt, which takes the first proposal for each set, and stops short if there's none.
pub fn rough_attempt(design: Design, edit search: Search, edit rng: Rng) -> Showings {
  claim result.sets.size <= design.set_count

  var shown = Showings(design.features)
  while shown.sets.size < design.set_count {
    set = propose_set(design, shown, edit search, edit rng) else break
    shown.add_shuffled(set, edit rng)
  }

  shown
}

// Returns a set that differs from the earlier ones, and evens out the levels as well as it can.
fn best_next_set(
  design: Design,
  shown: Showings,
  edit search: Search,
  edit rng: Rng,
) -> List<Offer> {
  var candidates = List<List<Offer>>()
  for _ in 0..proposals_per_set {
    proposal = propose_set(design, shown, edit search, edit rng)
    if proposal is some(set) { candidates.push(set) }
  }

  if candidates.is_empty() {
    candidates = design.spare_sets().filter(set => not shown.has_set(set))
  }

  candidates.min_by(set => shown.cost_of_adding(set)) else panic("a design has enough spare sets")
}

// Returns none at a dead end, or if the search takes too long.
fn propose_set(
  design: Design,
  shown: Showings,
  edit search: Search,
  edit rng: Rng,
) -> List<Offer>? {
  var set = List<Offer>()
  while set.size < design.offers_per_set {
    offer = try search.find_shuffled(
      edit rng,
      (partial, pick) => rank(design, shown, set, partial, pick),
      found => shown.can_extend(set, found),
    )

    set.push(offer)
  }

  set
}

// Ranks a level for the next offer of `set`. The lowest is the one that the panelist has seen
// least, then one that doesn't have its share of this set yet, and then one that's been seen least
// with the offer's other levels.
pub fn rank(
  design: Design,
  shown: Showings,
  set: [Offer],
  partial: PartialOffer,
  pick: Pick,
) -> (Int, Bool, Int) {
  in_set = count_in(set, pick)
  share = design.offers_per_set.ceil_div(design.features[pick.feature].levels.size)
  (shown.count(pick) + in_set, in_set >= share, shown.count_with(pick, partial))
}
