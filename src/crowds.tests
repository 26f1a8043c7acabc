// Simulated panels whose camps are known.
import random { Rng }
import ./design { Design }
import ./fitted_choices { FittedChoices, RepeatedSet }
import ./model { Model }
import ./offers { Offer }
import ./questionnaire { Questionnaire }
import ./response_views { Unsealed }
import ./samples { design_of }
import ./split { Panel }

// A fan takes the first offer that has their level of the first feature, or else the first offer.
// Anyone else chooses by the logit model, with a score for each level of each feature.
pub type Taste = fan(u8) | scores(List<List<F64>>)

fn Taste.choose(self, set: [Offer], edit rng: Rng) -> Int {
  match self {
    :fan(brand) => set.find_where(offer => offer[0] == brand) else 0
    :scores(scores) => rng.weighted(weights_of(scores, set)) else panic("a set has offers")
  }
}

// An offer's chance is in proportion to its weight.
pub fn weights_of(scores: [List<F64>], set: [Offer]) -> List<F64> {
  set.map(offer => List.filled_by(offer.size, at => scores[at][offer[at]]).sum().exp())
}

// Every level's, from a panel who always take the first offer.
pub fn standard_errors(
  design: Design,
  repeated_set: RepeatedSet,
  asked: [Questionnaire],
) -> List<F64> {
  used = asked.map(questionnaire => {
    choices = List<u8>.filled(questionnaire.sets.size, 0)
    FittedChoices.of(Unsealed { questionnaire, choices, time_taken: 1m }, repeated_set)
  })

  Model.of(design.features, used).report(design.features).flat_map(feature => {
    feature.levels.map(level => level.standard_error else F64.infinity())
  })
}

// Brand, delivery, warranty and price, in 10 sets of 3.
pub fn shop_design() -> Design { design_of([3, 2, 3, 4], 3, 10) }

pub fn shopper(
  brand: List<F64> = [0.0, 0.0, 0.0],
  price: List<F64> = [0.9, 0.3, -0.3, -0.9],
) -> Taste {
  :scores([brand, [0.4, -0.4], [-0.5, 0.0, 0.5], price])
}

// A finished response, in which the repeated set was answered afresh.
pub fn Taste.respond(self, take asked: Questionnaire, edit rng: Rng) -> Unsealed {
  choices = asked.sets.map(set => u8(@choose(set, edit rng)))
  Unsealed { questionnaire: asked, choices, time_taken: 1m }
}

// The panel of a study with no attention check. `camps` has the position of each response's camp.
pub data Crowd { panel: Panel, camps: List<Int> }

// Each camp has a number of people and their taste. They're listed one camp after another.
pub fn crowd(design: Design, camps: [(Int, Taste)], seed: Int = 1) -> Crowd {
  var rng = random.new(seed), made = Crowd { panel: Panel(), camps: [] }
  for camp, (people, taste) in camps {
    for _ in 0..people {
      asked = questionnaire.build(design, edit rng)
      id = made.camps.size.zero_pad(4)
      made.panel[id] = FittedChoices.of(taste.respond(asked, edit rng), :fitted_once)
      made.camps.push(camp)
    }
  }

  made
}
