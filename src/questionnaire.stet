// Builds the sets of offers that one panelist sees.
import random { Rng }
import ./design { Design }
import ./features { Feature }
import ./offer_search { OutOfSteps, PartialOffer, Search }
import ./offers { Offer, Pick }

// The last set has the same offers as the one at `repeated`, each in another position. So someone
// who always chooses the same position contradicts themselves.
pub data Questionnaire { sets: List<List<Offer>>, repeated: Size }

// Whether a panelist may be given this. The attention check relies on the repeat.
pub fn Questionnaire.suits(self, design: Design) -> Bool {
  claim if result {
    every set in @sets { design.permits(set) and design.is_safe_to_show(set) }
  }

  @sets.size == design.set_count + 1
    and @sets.all(set => design.permits(set))
    and @repeated < design.set_count
    and @sets[design.set_count].all(offer => @sets[@repeated].has(offer))
}

pub fn build(design: Design, edit rng: Rng) -> Questionnaire {
  claim result.sets.size == design.set_count + 1
  claim every set in result.sets {
    set.size == design.offers_per_set and design.is_safe_to_show(set)
  }

  // The last set has the offers of an earlier one, and none of them is where it was.
  claim result.repeated < design.set_count / 2
  claim every at, offer in result.sets[design.set_count] {
    result.sets[result.repeated].has(offer) and result.sets[result.repeated][at] != offer
  }

  var sets = choose_sets(design, edit rng)

  // It comes from the first half, so that it isn't fresh in the panelist's mind.
  repeated = rng.below(design.set_count / 2)
  sets.push(rotated(sets[repeated], rng.between(1, design.offers_per_set - 1)))
  if not sets.all(set => design.permits(set)) { panic("a set breaks the design's rules") }
  Questionnaire { sets, repeated }
}

fn rotated(set: [Offer], places: Size) -> List<Offer> {
  List.filled_by(set.size, at => set[(at + places) % set.size])
}

const max_drafts = 8
const proposals_per_set = 3

// Enough to get past a thousand forbidden ways of setting the same features.
const steps_per_offer = 1_000

// No more drafts are begun after this many steps. Eight of the largest usually take 60,000.
const steps_for_drafts = 100_000

// Strict balance can squeeze out offers that are allowed. If free delivery never comes with the
// long warranty, the only way to show each half the time is never to show an offer that has
// neither, and then no choice can tell the two features apart. So a third of the sets are left to
// chance, which alone gives standard errors about 1.7 times those of random sets. If the rest can't
// nearly even those out, balance is at odds with measuring, and half are, which gives 1.4.
fn choose_sets(design: Design, edit rng: Rng) -> List<List<Offer>> {
  claim result.size == design.set_count

  var search = Search(design.features, design.forbidden, steps_per_offer)
  half = chance_sets(design, edit search, edit rng)
  third = half.first_items(design.set_count.ceil_div(3))
  best = best_draft(design, third, edit search, edit rng)
  if is_nearly_even(design, best.sets) or third.size == half.size { return best.sets }
  best_draft(design, half, edit search, edit rng).sets
}

// Whether each feature's levels are shown equally often, to within two.
fn is_nearly_even(design: Design, sets: [List<Offer>]) -> Bool {
  every feature in 0..design.features.size {
    counts = times_shown(design, sets, feature).sorted()
    counts[counts.size - 1] - counts[0] <= 2
  }
}

fn times_shown(design: Design, sets: [List<Offer>], feature: Int) -> List<Int> {
  List.filled_by(design.features[feature].levels.size, level => {
    sets.sum(set => set.count(offer => offer[feature] == level))
  })
}

// Returns half of the sets, with the features that forbidden combinations name left to chance.
fn chance_sets(design: Design, edit search: Search, edit rng: Rng) -> List<List<Offer>> {
  claim result.size <= design.set_count

  if design.forbidden.is_empty() { return [] }

  balanced = propose_sets(design, design.set_count, Quotas(), edit search, edit rng)
  quotas = quotas_of(design, balanced)
  propose_sets(design, design.set_count.ceil_div(2), quotas, edit search, edit rng)
}

// For each feature that's left to chance, how many times a questionnaire has room for each level.
type Quotas = Map<Size, List<Int>>

// A level's quota is its even share, or more if even `balanced` sets have it more often, as they
// do the "no" of an extra. Holding that to its even share would squeeze out the plain offer again.
fn quotas_of(design: Design, balanced: [List<Offer>]) -> Quotas {
  named = Set.of(design.forbidden.flat_map(picks => picks.map(pick => pick.feature)))
  Map.of(named.keys(), feature => {
    level_count = design.features[feature].levels.size
    even_share = max(1, design.set_count * design.offers_per_set / level_count)
    (feature, times_shown(design, balanced, feature).map(count => max(count, even_share)))
  })
}

// Takes the first proposal for each set, and stops short if there's none.
fn propose_sets(
  design: Design,
  count: Size,
  left_to_chance: Quotas,
  edit search: Search,
  edit rng: Rng,
) -> List<List<Offer>> {
  claim result.size <= count

  var sets = List<List<Offer>>(), tally = Tally(design)
  while sets.size < count {
    var set = propose_set(design, sets, tally, edit search, edit rng, left_to_chance) else break
    rng.shuffle(edit set)
    tally.add(set)
    sets.push(set)
  }

  sets
}

// A draft can end up uneven, if all of the sets that would even it out are forbidden or used. So
// this returns the first draft that's even, or else the best of several.
fn best_draft(
  design: Design,
  by_chance: [List<Offer>],
  edit search: Search,
  edit rng: Rng,
) -> Draft {
  require by_chance.size <= design.set_count
  claim result.sets.size == design.set_count

  last_step = search.steps_taken + steps_for_drafts
  var best = draft(design, by_chance, edit search, edit rng)
  for _ in 1..max_drafts {
    if best.unevenness == 0 or search.steps_taken >= last_step { break }
    other = draft(design, by_chance, edit search, edit rng)
    if other.unevenness < best.unevenness { best = other }
  }

  best
}

data Draft { sets: List<List<Offer>>, unevenness: Int }

fn draft(design: Design, by_chance: [List<Offer>], edit search: Search, edit rng: Rng) -> Draft {
  require by_chance.size <= design.set_count
  claim result.sets.size == design.set_count

  var sets = copy by_chance, tally = Tally(design)
  for set in by_chance { tally.add(set) }
  while sets.size < design.set_count {
    set = next_set(design, sets, tally, edit search, edit rng)
    tally.add(set)
    sets.push(set)
  }

  // The sets that were left to chance go last, so that the repeated set is never one of them. With
  // the attention check on, that set isn't fitted.
  Draft { sets: sets[by_chance.size..] + by_chance, unevenness: tally.unevenness(design) }
}

// Returns a set that differs from the earlier ones, and evens out the levels as well as it can.
fn next_set(
  design: Design,
  earlier: [List<Offer>],
  tally: Tally,
  edit search: Search,
  edit rng: Rng,
) -> List<Offer> {
  var candidates = List<List<Offer>>()
  for _ in 0..proposals_per_set {
    proposal = propose_set(design, earlier, tally, edit search, edit rng)
    if proposal is some(set) { candidates.push(set) }
  }

  if candidates.is_empty() {
    candidates = design.spare_sets().filter(set => is_new(set, earlier))
  }

  var best = copy candidates.min_by(set => tally.imbalance_from(set))
    else panic("a design has enough spare sets")
  rng.shuffle(edit best)
  best
}

fn is_new(set: [Offer], earlier: [List<Offer>]) -> Bool {
  not earlier.any(other => other.size == set.size and set.all(offer => other.has(offer)))
}

// Gives each feature the level that the panelist has seen least. Among those, it prefers one that
// doesn't have its share of this set yet, and then one that's been seen least with the offer's
// other levels. A feature that's left to chance gets any level that hasn't had its quota. Returns
// none at a dead end, or if the search takes too long.
fn propose_set(
  design: Design,
  earlier: [List<Offer>],
  tally: Tally,
  edit search: Search,
  edit rng: Rng,
  left_to_chance: Quotas = Quotas(),
) -> List<Offer>? {
  var set = List<Offer>()
  while set.size < design.offers_per_set {
    search.steps_left = steps_per_offer
    order = shuffled_range(design.features.size, edit rng)
    tie_breakers = design.features.map(feature => shuffled_range(feature.levels.size, edit rng))
    found = search.find(
      [],
      order,
      (partial, pick) => {
        in_set = set.count(other => other[pick.feature] == pick.level)
        seen = tally.seen(pick) + in_set
        level_count = design.features[pick.feature].levels.size
        tie_breaker = tie_breakers[pick.feature][pick.level]
        if left_to_chance.get(pick.feature) is some(quotas) {
          return (seen / quotas[pick.level], false, 0, tie_breaker)
        }

        share = design.offers_per_set.ceil_div(level_count)
        (seen, in_set >= share, tally.seen_with(pick, partial), tie_breaker)
      },
      offer => can_join(offer, set, earlier),
    ) catch OutOfSteps(_) {
      none
    }

    offer = try found
    if left_to_chance.is_empty() {
      set.push(offer)
      continue
    }

    wandered = search.wander(offer, left_to_chance.keys(), pick => {
      seen = tally.seen(pick) + set.count(other => other[pick.feature] == pick.level)
      seen < left_to_chance[pick.feature][pick.level]
    }, edit rng)

    set.push(if can_join(wandered, set, earlier) { wandered } else { offer })
  }

  set
}

fn can_join(offer: Offer, set: [Offer], earlier: [List<Offer>]) -> Bool {
  not set.has(offer) and is_new(set + [offer], earlier)
}

fn shuffled_range(size: Size, edit rng: Rng) -> List<Int> {
  var numbers = List.filled_by(size, number => number)
  rng.shuffle(edit numbers)
  numbers
}

// How many offers so far have had each pair of levels. A level that's paired with itself counts the
// offers that had it.
type Tally { first_slots: List<Int>, pairs: List<List<Int>> }

fn Tally.new(design: Design) -> Tally {
  slot_count = design.features.sum(feature => feature.levels.size)
  Tally {
    first_slots: features.first_slots_of(design.features),
    pairs: List.filled(slot_count, List.filled(slot_count, 0)),
  }
}

fn Tally.slot(self, feature: Int, level: u8) -> Int { @first_slots[feature] + level }

fn Tally.add(edit self, set: [Offer]) {
  for offer in set {
    slots = List.filled_by(offer.size, feature => @slot(feature, offer[feature]))
    for slot in slots {
      for other in slots { @pairs[slot][other] += 1 }
    }
  }
}

fn Tally.seen(self, pick: Pick) -> Int {
  slot = @slot(pick.feature, pick.level)
  @pairs[slot][slot]
}

fn Tally.seen_with(self, pick: Pick, partial: PartialOffer) -> Int {
  pairs = @pairs[@slot(pick.feature, pick.level)]
  var total = 0
  for feature, chosen in partial {
    if chosen is some(level) { total += pairs[@slot(feature, level)] }
  }

  total
}

// How far the levels' counts are from their fair shares. It's 0 if each feature's counts are within
// one of each other.
fn Tally.unevenness(self, design: Design) -> Int {
  offer_count = design.set_count * design.offers_per_set
  var total = 0
  for feature, Feature { levels, .. } in design.features {
    for level in 0..levels.size {
      seen = @seen(Pick { feature, level: u8(level) })
      gap = seen - seen.clamp(offer_count / levels.size, offer_count.ceil_div(levels.size))
      total += gap * gap
    }
  }

  total
}

// Adds up how often each of the set's levels will have been seen before. The set for which that's
// lowest leaves the counts most even, by their sum of squares.
fn Tally.imbalance_from(self, set: [Offer]) -> Int {
  var total = 0
  for at, offer in set {
    for feature, level in offer {
      total += @seen(Pick { feature, level }) + set[..at].count(other => other[feature] == level)
    }
  }

  total
}
