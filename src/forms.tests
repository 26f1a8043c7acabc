// Studies as an analyst would send them, and random ones. Everything here goes by names, and uses
// none of the program's code, so that tests can check its positions against them.
import json { Json }
import random { Rng }

pub type Named = Map<Text, Text>

// An offer or a combination, from pairs of a feature and its level.
pub fn named(picks: [(Text, Text)]) -> Named { Map.of_pairs(picks) }

pub data FeatureForm is Json { name: Text, levels: List<Text> }
pub data RulesForm { failed_attention: Bool = true, min_seconds: Int = 0 }

pub data Form is Json {
  title: Text = "Random",
  features: List<FeatureForm>,
  forbidden: List<Named> = [],
  offers_per_set: Int = 2,
  sets: Int = 2,
  exclusions: RulesForm = RulesForm {},
}

pub fn Form.forbidding(self, picks: [(Text, Text)]) -> Form {
  Form { ..self, forbidden: @forbidden + [named(picks)] }
}

// This leaves the forbidden combinations as they are.
pub fn Form.with_feature(self, at: Int, name: Str, levels: List<Text>) -> Form {
  var form = copy self
  form.features[at] = FeatureForm { name, levels }
  form
}

// Features and levels all take their names from these, each in its own order. So a name that's
// looked up in the wrong place is still found, and gives a wrong answer.
const words: List<Text> = ["yes", "no", "10", "1", "größe", "a \"b\"", " padded "]

fn some_words(count: Int, edit rng: Rng) -> List<Text> {
  var shuffled = copy words
  rng.shuffle(edit shuffled)
  copy shuffled[..count]
}

// Returns a study of 1 to 5 features that's accepted, though sometimes only just.
pub fn random_form(edit rng: Rng) -> Form {
  var form = Form { features: random_features(edit rng) }
  for _ in 0..rng.below(12) {
    form.forbidden.push(random_combination(form.features, edit rng))
    if not form.can_work() or not form.tied_features().is_empty() { _ = form.forbidden.pop() }
  }

  larger = Form { ..form, offers_per_set: rng.between(2, 6), sets: rng.between(2, 6) }
  if larger.can_work() { larger } else { form }
}

fn random_features(edit rng: Rng) -> List<FeatureForm> {
  var features = List<FeatureForm>()
  for name in some_words(rng.between(1, 5), edit rng) {
    fewest = if features.is_empty() { 3 } else { 2 }
    features.push(FeatureForm { name, levels: some_words(rng.between(fewest, 4), edit rng) })
  }

  features
}

// Returns a study that can be carried out, but that forbids so much that it often has a tie, or
// escapes one by a single combination.
pub fn random_tight_form(edit rng: Rng) -> Form {
  loop {
    var form = Form { features: random_features(edit rng) }
    for _ in 0..rng.between(1, 2) {
      form.forbidden += random_restriction(
        rng.sample(form.features, min(rng.between(2, 4), form.features.size)),
        edit rng,
      )
    }

    for _ in 0..rng.below(3) {
      form.forbidden.push(random_combination(form.features, edit rng))
    }

    rng.shuffle(edit form.forbidden)
    if rng.below(3) == 0 { _ = form.forbidden.pop() }
    if form.can_work() { return form }
  }
}

// Gives these features' levels random costs. Then it forbids all but a few products, or all but
// those that cost exactly as much as the first, or those that differ from it by an odd amount.
fn random_restriction(features: List<FeatureForm>, edit rng: Rng) -> List<Named> {
  costs = features.map(feature => Map.of(feature.levels, level => (level, rng.below(3))))
  var products = Form { features }.all_offers()
  rng.shuffle(edit products)
  totals = products.map(product => {
    List.filled_by(features.size, at => costs[at][product[features[at].name]]).sum()
  })

  (kind, few) = (rng.below(3), rng.between(3, 12))
  var forbidden = List<Named>()
  for at, product in products {
    is_forbidden = match kind {
      0 => at >= few
      1 => totals[at] != totals[0]
      else => (totals[at] - totals[0]) % 2 != 0
    }

    if is_forbidden { forbidden.push(product) }
  }

  forbidden
}

// Usually names two features, but may name more, and not in the study's order.
fn random_combination(features: [FeatureForm], edit rng: Rng) -> Named {
  var shuffled = copy features, combination = Named()
  rng.shuffle(edit shuffled)
  for feature in shuffled.first_items(max(2, rng.between(0, 4))) {
    combination[feature.name] = feature.levels[rng.below(feature.levels.size)]
  }

  combination
}

fn Form.can_work(self) -> Bool {
  allowed = @all_offers().filter(offer => not @forbids(offer))
  binomial(allowed.size, @offers_per_set) >= @sets and @features.all(feature => {
    Set.of(allowed.map(offer => offer[feature.name])).size == feature.levels.size
  })
}

// How many ways there are to choose k things out of n.
pub fn binomial(n: Int, k: Int) -> Int {
  if k == 0 { 1 } else { binomial(n - 1, k - 1) * n / k }
}

pub fn Form.all_offers(self) -> List<Named> {
  var offers: List<Named> = [Named()]
  for feature in @features {
    offers = offers.flat_map(offer => feature.levels.map(level => {
      var longer = copy offer
      longer[feature.name] = level
      longer
    }))
  }

  offers
}

pub fn Form.forbids(self, offer: Named) -> Bool {
  @forbidden.any(combination => combination.all((feature, level) => offer[feature] == level))
}

// The positions of the tied features, from a list of every allowed offer. A gap between two levels
// is pinned down exactly when it's a sum of multiples of the gaps between allowed offers.
pub fn Form.tied_features(self) -> List<Int> {
  allowed = @all_offers().filter(offer => not @forbids(offer))
  var known = List<Gap>()
  for offer in allowed {
    rest = unexplained(@gap(offer, allowed[0]), known)
    if rest.any(count => count != 0) { known.push(rest) }
  }

  List.filled_by(@features.size, at => at).filter(at => {
    FeatureForm { name, levels } = @features[at]
    levels.any(level => {
      gap = @gap(Map.of_pairs([(name, level)]), Map.of_pairs([(name, levels[0])]))
      unexplained(gap, known).any(count => count != 0)
    })
  })
}

// How many times each level's score counts toward a gap.
type Gap = List<Int>

fn Form.gap(self, one: Named, other: Named) -> Gap {
  @features.flat_map(feature => feature.levels.map(level => {
    count_in = [one, other].map(named => if named.get(feature.name) == level { 1 } else { 0 })
    count_in[0] - count_in[1]
  }))
}

// What's left of a multiple of `gap`, once each of the known ones has canceled its own first level.
fn unexplained(gap: Gap, known: [Gap]) -> Gap {
  var rest = copy gap
  for other in known {
    first = other.find_where(count => count != 0) else panic("a known gap has a level")
    mixed = List.filled_by(rest.size, at => rest[at] * other[first] - other[at] * rest[first])
    var divisor = 0
    for count in mixed { divisor = divisor.gcd(count) }
    if divisor == 0 { return mixed }
    rest = mixed.map(count => count / divisor)
  }

  rest
}

test "tight forms have ties of every size, and often none" {
  var rng = random.new(1)
  sizes = List.filled_by(400, _ => random_tight_form(edit rng).tied_features().size)
  expect Set.of(sizes) == Set.of([0, 2, 3, 4, 5]) and sizes.count(size => size == 0) > 100
}
