// Builds the sets of offers that one panelist sees.
import random { Rng }
import ./design { Design }
import ./offer_search { OutOfSteps, Search }
import ./offers { Offer }
import ./showings { count_in, Showings }

// The last set has the same offers as the one at `repeated`, each in another position. So someone
// who always chooses the same position contradicts themselves.
pub data Questionnaire { sets: List<List<Offer>>, repeated: Size }

// Whether a panelist may be given this. The attention check relies on the repeat.
pub fn Questionnaire.suits(self, design: Design) -> Bool {
  claim if result {
    every set in @sets { design.permits(set) and design.is_safe_to_show(set) }
  }

  @sets.size == design.set_count + 1
    and @sets.all(set => design.permits(set))
    and @repeated < design.set_count
    and @sets[design.set_count].all(offer => @sets[@repeated].has(offer))
}

pub fn build(design: Design, edit rng: Rng) -> Questionnaire {
  claim result.sets.size == design.set_count + 1
  claim every set in result.sets {
    set.size == design.offers_per_set and design.is_safe_to_show(set)
  }

  // The last set has the offers of an earlier one, and none of them is where it was.
  claim result.repeated < design.set_count / 2
  claim every at, offer in result.sets[design.set_count] {
    result.sets[result.repeated].has(offer) and result.sets[result.repeated][at] != offer
  }

  var sets = choose_sets(design, edit rng)

  // It comes from the first half, so that it isn't fresh in the panelist's mind.
  repeated = rng.below(design.set_count / 2)
  sets.push(rotated(sets[repeated], rng.between(1, design.offers_per_set - 1)))
  if not sets.all(set => design.permits(set)) { panic("a set breaks the design's rules") }
  Questionnaire { sets, repeated }
}

fn rotated(set: [Offer], places: Size) -> List<Offer> {
  List.filled_by(set.size, at => set[(at + places) % set.size])
}

const max_attempts = 8
const proposals_per_set = 3

// Enough to get past a thousand forbidden ways of setting the same features.
const steps_per_offer = 1_000

// No more attempts are begun after this many steps. Eight of the largest usually take 60,000.
const steps_for_attempts = 100_000

// Strict balance can squeeze out offers that are allowed. If free delivery never comes with the
// long warranty, the only way to show each half the time is never to show an offer that has
// neither, and then no choice can tell the two features apart. So a third of the sets are left to
// chance, which alone gives standard errors about 1.7 times those of random sets. If the rest can't
// nearly even those out, balance is at odds with measuring, and half are, which gives 1.4.
fn choose_sets(design: Design, edit rng: Rng) -> List<List<Offer>> {
  claim result.size == design.set_count

  var search = Search(design.features, design.forbidden, steps_per_offer)
  half = chance_sets(design, edit search, edit rng)
  third = half.first_items(design.set_count.ceil_div(3))
  best = best_attempt(design, third, edit search, edit rng)
  if best.unevenness().widest_gap <= 2 or third.size == half.size {
    return moved_to_end(best.sets, third.size)
  }

  moved_to_end(best_attempt(design, half, edit search, edit rng).sets, half.size)
}

// The sets that were left to chance are dealt first but go last, so that the repeated set is never
// one of them. With the attention check on, that set isn't fitted.
fn moved_to_end(sets: [List<Offer>], chance_count: Size) -> List<List<Offer>> {
  sets[chance_count..] + sets[..chance_count]
}

// Returns half of the sets, with the features that forbidden combinations name left to chance.
fn chance_sets(design: Design, edit search: Search, edit rng: Rng) -> List<List<Offer>> {
  claim result.size <= design.set_count

  if design.forbidden.is_empty() { return [] }

  balanced = propose_sets(design, design.set_count, Quotas(), edit search, edit rng)
  quotas = quotas_of(design, balanced)
  propose_sets(design, design.set_count.ceil_div(2), quotas, edit search, edit rng).sets
}

// For each feature that's left to chance, how many times a questionnaire has room for each level.
type Quotas = Map<Size, List<Int>>

// A level's quota is its even share, or more if even `balanced` sets have it more often, as they
// do the "no" of an extra. Holding that to its even share would squeeze out the plain offer again.
fn quotas_of(design: Design, balanced: Showings) -> Quotas {
  named = Set.of(design.forbidden.flat_map(picks => picks.map(pick => pick.feature)))
  Map.of(named.keys(), feature => {
    level_count = design.features[feature].levels.size
    even_share = max(1, design.set_count * design.offers_per_set / level_count)
    (feature, balanced.counts(feature).map(count => max(count, even_share)))
  })
}

// Takes the first proposal for each set, and stops short if there's none.
fn propose_sets(
  design: Design,
  count: Size,
  left_to_chance: Quotas,
  edit search: Search,
  edit rng: Rng,
) -> Showings {
  claim result.sets.size <= count

  var shown = Showings(design.features)
  while shown.sets.size < count {
    var set = propose_set(design, shown, edit search, edit rng, left_to_chance) else break
    rng.shuffle(edit set)
    shown.add(set)
  }

  shown
}

// An attempt can end up uneven, if all of the sets that would even it out are forbidden or used. So
// this returns the first attempt that's even, or else the best of several.
fn best_attempt(
  design: Design,
  by_chance: [List<Offer>],
  edit search: Search,
  edit rng: Rng,
) -> Showings {
  require by_chance.size <= design.set_count
  claim result.sets.size == design.set_count

  last_step = search.steps_taken + steps_for_attempts
  var best = attempt(design, by_chance, edit search, edit rng)
  for _ in 1..max_attempts {
    if best.unevenness().total == 0 or search.steps_taken >= last_step { break }
    other = attempt(design, by_chance, edit search, edit rng)
    if other.unevenness().total < best.unevenness().total { best = other }
  }

  best
}

fn attempt(
  design: Design,
  by_chance: [List<Offer>],
  edit search: Search,
  edit rng: Rng,
) -> Showings {
  require by_chance.size <= design.set_count
  claim result.sets.size == design.set_count

  var shown = Showings(design.features)
  for set in by_chance { shown.add(set) }
  while shown.sets.size < design.set_count {
    shown.add(next_set(design, shown, edit search, edit rng))
  }

  shown
}

// Returns a set that differs from the earlier ones, and evens out the levels as well as it can.
fn next_set(design: Design, shown: Showings, edit search: Search, edit rng: Rng) -> List<Offer> {
  var candidates = List<List<Offer>>()
  for _ in 0..proposals_per_set {
    proposal = propose_set(design, shown, edit search, edit rng)
    if proposal is some(set) { candidates.push(set) }
  }

  if candidates.is_empty() {
    candidates = design.spare_sets().filter(set => not shown.has_set(set))
  }

  var best = copy candidates.min_by(set => shown.cost_of_adding(set))
    else panic("a design has enough spare sets")
  rng.shuffle(edit best)
  best
}

// Gives each feature the level that the panelist has seen least. Among those, it prefers one that
// doesn't have its share of this set yet, and then one that's been seen least with the offer's
// other levels. A feature that's left to chance gets any level that hasn't had its quota. Returns
// none at a dead end, or if the search takes too long.
fn propose_set(
  design: Design,
  shown: Showings,
  edit search: Search,
  edit rng: Rng,
  left_to_chance: Quotas = Quotas(),
) -> List<Offer>? {
  var set = List<Offer>()
  while set.size < design.offers_per_set {
    search.steps_left = steps_per_offer
    order = shuffled_range(design.features.size, edit rng)
    tie_breakers = design.features.map(feature => shuffled_range(feature.levels.size, edit rng))
    found = search.find(
      [],
      order,
      (partial, pick) => {
        in_set = count_in(set, pick)
        seen = shown.count(pick) + in_set
        level_count = design.features[pick.feature].levels.size
        tie_breaker = tie_breakers[pick.feature][pick.level]
        if left_to_chance.get(pick.feature) is some(quotas) {
          return (seen / quotas[pick.level], false, 0, tie_breaker)
        }

        share = design.offers_per_set.ceil_div(level_count)
        (seen, in_set >= share, shown.count_with(pick, partial), tie_breaker)
      },
      offer => shown.can_extend(set, offer),
    ) catch OutOfSteps(_) {
      none
    }

    offer = try found
    if left_to_chance.is_empty() {
      set.push(offer)
      continue
    }

    wandered = search.wander(offer, left_to_chance.keys(), pick => {
      seen = shown.count(pick) + count_in(set, pick)
      seen < left_to_chance[pick.feature][pick.level]
    }, edit rng)

    set.push(if shown.can_extend(set, wandered) { wandered } else { offer })
  }

  set
}

fn shuffled_range(size: Size, edit rng: Rng) -> List<Int> {
  var numbers = List.filled_by(size, number => number)
  rng.shuffle(edit numbers)
  numbers
}
