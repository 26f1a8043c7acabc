// Finds an allowed offer whose total isn't 0, or shows that there's none.
//
// offer_search.stet is built to find offers that are plentiful. Showing that there's none takes a
// search that follows each choice through all of the features, and that learns where the dead ends
// are.
import big { Integer }
import ./features { Feature }
import ./level_sets { bit, LevelSet }
import ./offer_search { OutOfSteps }
import ./offers { Combination, Offer }

// A score for each level of each feature.
pub type Scores = List<List<Integer>>

pub fn total(scores: Scores, offer: [u8]) -> Integer {
  var sum = Integer.from_int(0)
  for feature, level in offer { sum = sum.add(scores[feature][level]) }
  sum
}

// Forbids every offer that has one of these levels for each of these features.
type Ban = List<(Size, LevelSet)>

pub type TotalSearch {
  steps_left: Int,
  all_levels: List<LevelSet>,
  bans: List<Ban>,
  example: Offer,        // It's allowed, so its levels are tried first.
  dead_ends: List<Int>,  // How many each feature has had a part in.
}

pub fn TotalSearch.new(
  features: [Feature],
  forbidden: [Combination],
  example: Offer,
  steps: Int,
) -> TotalSearch {
  TotalSearch {
    steps_left: steps,
    all_levels: features.map(feature => level_sets.all_of(feature.levels.size)),
    bans: bans_of(forbidden),
    example,
    dead_ends: List.filled(features.size, 0),
  }
}

// Merges the combinations that differ in just one feature's level. A ban can then take effect while
// that feature still has several levels open.
fn bans_of(forbidden: [Combination]) -> List<Ban> {
  var merged = Map<(Ban, Size), LevelSet>()
  for combination in forbidden {
    ban: Ban = combination.map(pick => (pick.feature, bit(pick.level))).sorted()
    for (feature, level) in ban {
      others = ban.filter(((other, _)) => other != feature)
      merged.get_or_insert((others, feature), 0) |= level
    }
  }

  Set.of(merged.map(((others, feature), levels) => (others + [(feature, levels)]).sorted())).keys()
}

// Fails with OutOfSteps once this search and the earlier ones have used up their steps.
pub fn TotalSearch.find_nonzero(edit self, scores: Scores) -> Offer? {
  @find_among(@all_levels, List.filled_by(@bans.size, at => at), scores)
}

// `live` has the positions of the bans that an offer of `open` levels could still break.
// allow(may-not-terminate): each call has fewer levels open, of at most 180.
fn TotalSearch.find_among(
  edit self,
  take open: List<LevelSet>,
  take live: List<Int>,
  scores: Scores,
) -> Offer? {
  @spend(open.sum(levels => levels.count_ones()))
  if not @narrow(edit open, edit live) { return none }

  // The total is settled first, so that offers whose total is 0 are never filled in.
  offer = List.filled_by(open.size, feature => @first_choice(feature, open[feature]))
  var wanted = List.filled_by(open.size, feature => {
    open[feature] & with_same_score(scores[feature], offer[feature])
  })

  if wanted == open {
    if total(scores, offer).is_zero() { return none }
    wanted = offer.map(level => bit(level))
  }

  feature = @next_feature(open, wanted) else return offer
  for levels in [wanted[feature], open[feature] & ~wanted[feature]] {
    open[feature] = levels
    if @find_among(copy open, copy live, scores) is some(found) { return found }
  }

  none
}

fn TotalSearch.first_choice(self, feature: Int, open: LevelSet) -> u8 {
  if (open & bit(@example[feature])) != 0 { @example[feature] } else { u8(open.trailing_zeros()) }
}

fn with_same_score(scores: [Integer], level: u8) -> LevelSet {
  var levels: LevelSet = 0
  for other, score in scores {
    if score == scores[level] { levels |= bit(u8(other)) }
  }

  levels
}

// Of the features that have more levels open than are wanted, returns the one with the fewest for
// each dead end. So a knot among a few features isn't met again for every way to set the rest.
fn TotalSearch.next_feature(self, open: [LevelSet], wanted: [LevelSet]) -> Int? {
  List
    .filled_by(open.size, feature => feature)
    .filter(feature => open[feature] != wanted[feature])
    .min_by(feature => F64(open[feature].count_ones()) / F64(@dead_ends[feature] + 1))
}

// Closes the levels that would break a ban whatever else was chosen, until there are no more.
// Returns false at a dead end.
fn TotalSearch.narrow(edit self, edit open: List<LevelSet>, edit live: List<Int>) -> Bool {
  loop {
    @spend(live.size)
    live.retain(at => @bans[at].all(((feature, levels)) => (open[feature] & levels) != 0))
    var has_narrowed = false
    for at in live {
      ban = @bans[at]
      ways_out = ban.count(((feature, levels)) => (open[feature] & ~levels) != 0)
      if ways_out == 0 {
        for (feature, _) in ban { @dead_ends[feature] += 1 }
        return false
      }

      if ways_out > 1 or ban.any(((feature, levels)) => (open[feature] & levels) == 0) { continue }
      for (feature, levels) in ban {
        if (open[feature] & ~levels) != 0 { open[feature] &= ~levels }
      }

      has_narrowed = true
    }

    if not has_narrowed { return true }
  }
}

// A step looks at one level or one ban.
fn TotalSearch.spend(edit self, steps: Int) {
  if @steps_left < steps { fail OutOfSteps {} }
  @steps_left -= steps
}
