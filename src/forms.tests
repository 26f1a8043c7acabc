// Random studies, as an analyst would send them. Everything here goes by names, and uses none of
// the program's code, so that tests can check its positions against them.
import json { Json }
import random { Rng }

pub type Named = Map<Text, Text>

pub data FeatureForm { name: Text, levels: List<Text> }
pub data RulesForm { failed_attention: Bool = true, min_seconds: Int = 0 }

pub data Form is Json {
  title: Text = "Random",
  features: List<FeatureForm>,
  forbidden: List<Named> = [],
  offers_per_set: Int = 2,
  sets: Int = 2,
  exclusions: RulesForm = RulesForm {},
}

// Features and levels all take their names from these, each in its own order. So a name that's
// looked up in the wrong place is still found, and gives a wrong answer.
const words: List<Text> = ["yes", "no", "10", "1", "größe", "a \"b\"", " padded "]

fn some_words(count: Int, edit rng: Rng) -> List<Text> {
  var shuffled = copy words
  rng.shuffle(edit shuffled)
  copy shuffled[..count]
}

// Returns a study of 1 to 5 features that can be carried out, though sometimes only just.
pub fn random_form(edit rng: Rng) -> Form {
  var form = Form { features: [] }
  for name in some_words(rng.between(1, 5), edit rng) {
    fewest = if form.features.is_empty() { 3 } else { 2 }
    form.features.push(FeatureForm { name, levels: some_words(rng.between(fewest, 4), edit rng) })
  }

  for _ in 0..rng.below(12) {
    form.forbidden.push(random_combination(form.features, edit rng))
    if not form.can_work() { _ = form.forbidden.pop() }
  }

  larger = Form { ..form, offers_per_set: rng.between(2, 6), sets: rng.between(2, 6) }
  if larger.can_work() { larger } else { form }
}

// Usually names two features, but may name more, and not in the study's order.
fn random_combination(features: [FeatureForm], edit rng: Rng) -> Named {
  var shuffled = copy features, combination = Named()
  rng.shuffle(edit shuffled)
  for feature in shuffled.first_items(max(2, rng.between(0, 4))) {
    combination[feature.name] = feature.levels[rng.below(feature.levels.size)]
  }

  combination
}

fn Form.can_work(self) -> Bool {
  allowed = @all_offers().filter(offer => not @forbids(offer))
  binomial(allowed.size, @offers_per_set) >= @sets and @features.all(feature => {
    Set.of(allowed.map(offer => offer[feature.name])).size == feature.levels.size
  })
}

// How many ways there are to choose k things out of n.
pub fn binomial(n: Int, k: Int) -> Int {
  if k == 0 { 1 } else { binomial(n - 1, k - 1) * n / k }
}

pub fn Form.all_offers(self) -> List<Named> {
  var offers: List<Named> = [Named()]
  for feature in @features {
    offers = offers.flat_map(offer => feature.levels.map(level => {
      var longer = copy offer
      longer[feature.name] = level
      longer
    }))
  }

  offers
}

pub fn Form.forbids(self, offer: Named) -> Bool {
  @forbidden.any(combination => combination.all((feature, level) => offer[feature] == level))
}
