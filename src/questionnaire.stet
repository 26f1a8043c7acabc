// Builds the sets of offers that one panelist sees.
import random { Rng }
import ./balanced_sets
import ./chance_sets
import ./design { Design }
import ./offer_search { Search }
import ./offers { Offer }

// The last set has the same offers as the one at `repeated`, each in another position. So someone
// who always chooses the same position contradicts themselves.
pub data Questionnaire { sets: List<List<Offer>>, repeated: Size }

// Whether a panelist may be given this. The attention check relies on the repeat.
pub fn Questionnaire.suits(self, design: Design) -> Bool {
  claim if result {
    every set in @sets { design.permits(set) and design.is_safe_to_show(set) }
  }

  @sets.size == design.set_count + 1
    and @sets.all(set => design.permits(set))
    and @repeated < design.set_count
    and @sets[design.set_count].all(offer => @sets[@repeated].has(offer))
}

pub fn build(design: Design, edit rng: Rng) -> Questionnaire {
  claim result.sets.size == design.set_count + 1
  claim every set in result.sets {
    set.size == design.offers_per_set and design.is_safe_to_show(set)
  }

  // The last set has the offers of an earlier one, and none of them is where it was.
  claim result.repeated < design.set_count / 2
  claim every at, offer in result.sets[design.set_count] {
    result.sets[result.repeated].has(offer) and result.sets[result.repeated][at] != offer
  }

  var sets = choose_sets(design, edit rng)

  // It comes from the first half, so that it isn't fresh in the panelist's mind.
  repeated = rng.below(design.set_count / 2)
  sets.push(rotated(sets[repeated], rng.between(1, design.offers_per_set - 1)))
  if not sets.all(set => design.permits(set)) { panic("a set breaks the design's rules") }
  Questionnaire { sets, repeated }
}

fn rotated(set: [Offer], places: Size) -> List<Offer> {
  List.filled_by(set.size, at => set[(at + places) % set.size])
}

// Strict balance can squeeze out offers that are allowed. If free delivery never comes with the
// long warranty, the only way to show each half the time is never to show an offer that has
// neither, and then no choice can tell the two features apart. So a third of the sets are left to
// chance, which alone gives standard errors about 1.7 times those of random sets. If the rest can't
// nearly even those out, balance is at odds with measuring, and half are, which gives 1.4.
fn choose_sets(design: Design, edit rng: Rng) -> List<List<Offer>> {
  claim result.size == design.set_count

  var search = Search(design.features, design.forbidden)
  if design.forbidden.is_empty() {
    return balanced_sets.complete(design, [], edit search, edit rng).sets
  }

  half = chance_sets.deal(design, design.set_count.ceil_div(2), edit search, edit rng)
  third = half.first_items(design.set_count.ceil_div(3))
  with_third = balanced_sets.complete(design, third, edit search, edit rng)
  if third.size == half.size or with_third.unevenness().widest_gap <= 2 {
    return moved_to_end(with_third.sets, third.size)
  }

  with_half = balanced_sets.complete(design, half, edit search, edit rng)
  moved_to_end(with_half.sets, half.size)
}

// The sets that were left to chance are dealt first but go last, so that the repeated set is never
// one of them. With the attention check on, that set isn't fitted.
fn moved_to_end(sets: [List<Offer>], chance_count: Size) -> List<List<Offer>> {
  sets[chance_count..] + sets[..chance_count]
}
