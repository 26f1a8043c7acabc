// Deals sets in which the features that forbidden combinations name are left to chance, so that
// the offers which balance would squeeze out are shown too.
import random { Rng }
import ./balanced_sets
import ./design { Design }
import ./offer_search { Search }
import ./offers { Offer, Pick }
import ./showings { count_in, Showings }

// Stops short of `count` if it can't find another set.
pub fn deal(design: Design, count: Size, edit search: Search, edit rng: Rng) -> List<List<Offer>> {
  claim result.size <= count

  quotas = quotas_of(design, balanced_sets.rough_attempt(design, edit search, edit rng))
  var shown = Showings(design.features)
  while shown.sets.size < count {
    set = draw_set(design, quotas, shown, edit search, edit rng) else break
    shown.add_shuffled(set, edit rng)
  }

  shown.sets
}

// For each feature that's left to chance, how many times a questionnaire has room for each level.
// Keeping within those lets the other sets even the levels out.
type Quotas = Map<Size, List<Int>>

// A level's quota is its even share, or more if even `balanced` sets have it more often, as they
// do the "no" of an extra. Holding that to its even share would squeeze out the plain offer again.
fn quotas_of(design: Design, balanced: Showings) -> Quotas {
  named = Set.of(design.forbidden.flat_map(picks => picks.map(pick => pick.feature)))
  Map.of(named.keys(), feature => {
    level_count = design.features[feature].levels.size
    even_share = max(1, design.set_count * design.offers_per_set / level_count)
    (feature, balanced.counts(feature).map(count => max(count, even_share)))
  })
}

// Each offer is drawn in two steps, since neither would do alone. A search can land on any allowed
// offer, and keeps within the quotas if it can, but finds some offers far more often than others.
// Wandering evens out those odds, but has to start from an allowed offer, and only reaches the ones
// that a chain of single changes leads to.
fn draw_set(
  design: Design,
  quotas: Quotas,
  shown: Showings,
  edit search: Search,
  edit rng: Rng,
) -> List<Offer>? {
  var set = List<Offer>()
  while set.size < design.offers_per_set {
    start = try search.find_shuffled(
      edit rng,
      (partial, pick) => {
        // A feature with no quotas is balanced as usual.
        filled = times_filled(quotas, shown, set, pick)
          else return balanced_sets.rank(design, shown, set, partial, pick)
        (filled, false, 0)
      },
      found => shown.can_extend(set, found),
    )

    wandered = search.wander(
      start,
      quotas.keys(),
      pick => times_filled(quotas, shown, set, pick) == 0,
      edit rng,
    )
    set.push(if shown.can_extend(set, wandered) { wandered } else { start })
  }

  set
}

// How many times over a level has had its quota, so 0 means that it has room. Returns none if its
// feature isn't left to chance.
fn times_filled(quotas: Quotas, shown: Showings, set: [Offer], pick: Pick) -> Int? {
  quota = (try quotas.get(pick.feature))[pick.level]
  (shown.count(pick) + count_in(set, pick)) / quota
}
