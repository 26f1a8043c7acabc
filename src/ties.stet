// Finds the features that no panel could measure. A feature is tied if the scores could be changed
// so that the gap between two of its levels changes, while the gap between the totals of every two
// allowed offers stays the same.
import big { Integer }
import error
import ./design { Design }
import ./features { Feature }
import ./offer_search { OutOfSteps }
import ./offers { Offer }
import ./total_search { Scores, TotalSearch, total }

// `among` has the position of every tied feature, in order, and is empty if there's none.
pub type Ties = among(List<Int>) | too_tangled

const search_steps = 100_000_000

// This can take a second, which is too long for a change to the store.
pub fn Ties.of(design: Design, steps: Int = search_steps) -> Ties {
  :among(tied_features(design, steps) catch OutOfSteps(_) { return :too_tangled })
}

pub spec fn Ties.are_absent(self) -> Bool { self is :among(tied) and tied.size == 0 }

// Fails with 422 unless it's certain that no feature is tied.
pub fn Ties.check(self) {
  claim succeeds == @are_absent()

  :among(tied) = self else fail design.too_tangled()
  first = tied.first() else return

  // The reply's message begins with the field, which names the first.
  var names: error.Sentence = "this feature"
  for feature in tied[1..] { names = "{names} or features[{feature}]" }
  refusal = error.new(
    422,
    "no panel could measure {names}, so allow more combinations of them, or merge them into one feature",
    code: "tied_features",
  )

  fail error.with_field(refusal, "features[{first}]")
}

// Ties that were worked out ahead of a change to the store, and the design that they're for.
pub type KnownTies { design: Design, ties: Ties }
  claim @ties == Ties.of(@design)

pub fn KnownTies.new(design: Design) -> KnownTies { KnownTies { design, ties: Ties.of(design) } }

// Works them out only if `known` is for some other design.
pub fn Ties.recall(design: Design, known: KnownTies?) -> Ties {
  claim result == Ties.of(design)

  if known is some(kept) and kept.design == design { kept.ties } else { Ties.of(design) }
}

// Adding the same amount to all of a feature's scores changes no gap, so only changes that leave
// one example's levels alone need be tried. Such a change is hidden if it adds 0 to every allowed
// offer's total, and then each feature that it touches is tied.
//
// Every hidden change is a sum of multiples of the `suspects`. A suspect is either shown to be
// hidden, or is cleared by an offer whose total it changes.
fn tied_features(design: Design, steps: Int) -> List<Int> {
  example = design.example_offer()
  var search = TotalSearch(design.features, design.forbidden, example, steps)
  var suspects = single_changes(design.features, example), tied = Set<Int>()
  loop {
    at = suspects.find_where(suspect => not tied.has_all(touched_by(suspect))) else break
    if search.find_nonzero(suspects[at]) is some(offer) {
      cleared = suspects.remove(at)
      for edit suspect in suspects { cancel(edit suspect, cleared, offer) }
    } else {
      tied.add_all(touched_by(suspects[at]))
    }
  }

  tied.keys().sorted()
}

// For each level that `example` doesn't have, the change that adds 1 to its score alone.
fn single_changes(features: [Feature], example: Offer) -> List<Scores> {
  no_change = features.map(feature => List.filled(feature.levels.size, Integer.from_int(0)))
  var changes = List<Scores>()
  for feature, scores in no_change {
    for level in 0..scores.size {
      if level == example[feature] { continue }
      var change = copy no_change
      change[feature][level] = Integer.from_int(1)
      changes.push(change)
    }
  }

  changes
}

fn touched_by(change: Scores) -> Set<Int> {
  features = List.filled_by(change.size, feature => feature)
  Set.of(features.filter(feature => change[feature].any(score => not score.is_zero())))
}

// Mixes enough of `other` into `change` that it adds 0 to this offer's total. The numbers are
// exact, since rounding could make up a tie or hide one, and they're kept in their lowest terms.
fn cancel(edit change: Scores, other: Scores, offer: Offer) {
  (own_total, other_total) = (total(change, offer), total(other, offer))
  if own_total.is_zero() { return }

  var divisor = Integer.from_int(0).magnitude
  for feature, edit scores in change {
    for level, edit score in scores {
      score = score.mul(other_total).sub(other[feature][level].mul(own_total))
      divisor = divisor.gcd(score.magnitude)
    }
  }

  for edit scores in change {
    for edit score in scores {
      division = score.magnitude.div_rem(divisor) else panic("no suspect is a multiple of another")
      score = Integer.from_sign_and_magnitude(score.negative, division.quotient)
    }
  }
}
