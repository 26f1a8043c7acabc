// A design says which sets of offers a study may show, and how many.
import error
import server/store
import ./features { Features }
import ./offer_search { OutOfSteps, Search }
import ./offers { Combination, Named, Offer, Pick }

pub type OffersPerSet = Int where 2 <= it <= 6

// This doesn't count the set that's repeated.
pub type SetCount = Int where 2 <= it <= 30

// Only `new` makes one, so every design can be carried out. It may still have tied features, since
// a study that opened before those were refused has to go on.
pub type Design {
  pub readonly features: Features,
  pub readonly forbidden: List<Combination>,
  pub readonly offers_per_set: OffersPerSet,
  pub readonly set_count: SetCount,
  spare_offers: List<Offer>,  // These are allowed, and are enough for `set_count` different sets.
}

pub Design is store.Row

const search_steps = 100_000

// Fails with 422 if the forbidden combinations leave a level unusable, or leave too few offers.
pub fn Design.new(
  features: Features,
  forbidden: [Combination],
  offers_per_set: OffersPerSet,
  set_count: SetCount,
) -> Design {
  var search = Search(features, forbidden, search_steps)
  spare_offers = {
    check_levels_are_usable(edit search, features)
    find_spare_offers(edit search, features, offers_per_set, set_count)
  } catch OutOfSteps(_) {
    fail too_tangled()
  }

  Design { features, forbidden, offers_per_set, set_count, spare_offers }
}

pub fn too_tangled() -> error.Error {
  error.new(422, "the forbidden combinations are too tangled to work out", code: "too_tangled")
}

fn check_levels_are_usable(edit search: Search, features: Features) {
  order = List.filled_by(features.size, feature => feature)
  for feature in order {
    for level in 0..features[feature].levels.size {
      wanted = [Pick { feature, level: u8(level) }]
      if search.find(wanted, order, (_, _) => 0, _ => true) is none {
        refusal = error.new(422, "every offer with this level is forbidden", code: "unusable_level")
        fail error.with_field(refusal, "features[{feature}].levels[{level}]")
      }
    }
  }
}

fn find_spare_offers(
  edit search: Search,
  features: Features,
  per_set: OffersPerSet,
  set_count: SetCount,
) -> List<Offer> {
  order = List.filled_by(features.size, feature => feature)
  var found = List<Offer>()
  while subsets(found, per_set).size < set_count {
    offer = search.find([], order, (_, _) => 0, offer => not found.has(offer)) else fail error.new(
      422,
      "only {found.size} offers are allowed, which can't make {set_count} different sets of {per_set}",
      code: "too_few_offers",
    )
    found.push(offer)
  }

  found
}

// Returns every way to choose `size` of a few offers. Nine offers make enough for any design.
fn subsets(offers: [Offer], size: Int) -> List<List<Offer>> {
  var chosen: List<List<Offer>> = [[]]
  for offer in offers { chosen += chosen.map(subset => subset + [offer]) }
  chosen.filter(subset => subset.size == size)
}

// Returns `set_count` or more different sets, for when a search finds no better one.
pub fn Design.spare_sets(self) -> List<List<Offer>> { subsets(@spare_offers, @offers_per_set) }

// Returns an offer that's allowed.
pub fn Design.example_offer(self) -> Offer { @spare_offers[0] }

// No offer in the set has all the levels of a forbidden combination, and no two are identical.
pub spec fn Design.is_safe_to_show(self, set: [Offer]) -> Bool {
  (every offer in set {
    every combination in @forbidden {
      any pick in combination { offer.get(pick.feature) != pick.level }
    }
  })
    and every i in 0..set.size {
      every j in 0..i { set[i] != set[j] }
    }
}

// The design has a combination for each of these, with no pick that the analyst didn't name.
pub spec fn Design.encodes(self, forbidden: [Named]) -> Bool {
  @forbidden.size == forbidden.size and every at, named in forbidden {
    every pick in @forbidden[at] {
      offers.names_level(@features, named, pick.feature, pick.level)
    }
  }
}

// Whether a panelist may be shown this set.
pub fn Design.permits(self, set: [Offer]) -> Bool {
  claim result
    == (set.size == @offers_per_set
      and @is_safe_to_show(set)
      and every offer in set { offers.is_whole(@features, offer) })

  set.size == @offers_per_set
    and every at, offer in set { @allows(offer) and not set[..at].has(offer) }
}

fn Design.allows(self, offer: [u8]) -> Bool {
  offer.size == @features.size
    and (every feature, level in offer { level < @features[feature].levels.size })
    and not @forbidden.any(combination => offers.has_combination(offer, combination))
}

// Safety in the names that people read. `forbidden` is what the analyst sent, and `shown` is a
// permitted set as the panelist gets it.
pub proof fn reads_safely(design: Design, forbidden: [Named], set: [Offer], shown: [Named]) {
  require features.have_distinct_names(design.features), design.encodes(forbidden)
  require design.permits(set), shown.size == set.size
  require every at, offer in set { offers.names_offer(design.features, shown[at], offer) }

  claim every offer in shown {
    every combination in forbidden {
      any feature, level in combination { offer.get(feature) != level }
    }
  }

  claim every i in 0..shown.size {
    every j in 0..i { shown[i] != shown[j] }
  }
}
