// What may be known of a response: all of it once its study has closed, and very little before.
import ./features { Feature }
import ./offers { Offer }
import ./questionnaire { Questionnaire }

// A response whose choices can be read. Each is the position of an offer in its set.
pub data Unsealed { questionnaire: Questionnaire, choices: List<u8>, time_taken: Duration }

// All that may be known of a response while its study is open.
pub data Sealed { is_finished: Bool, time_taken: Duration }

spec fn Unsealed.chosen_offer(self, set: Int) -> Offer? {
  (try @questionnaire.sets.get(set)).get(try @choices.get(set))
}

// The rule on saved questionnaires sees to this.
pub spec fn Unsealed.has_whole_offers(self, features: [Feature]) -> Bool {
  every set in @questionnaire.sets {
    every offer in set { offers.is_whole(features, offer) }
  }
}

pub spec fn Unsealed.changed_their_mind(self) -> Bool {
  @chosen_offer(@questionnaire.repeated) != @chosen_offer(@questionnaire.sets.size - 1)
}

// Whether the panelist chose the same offer both times that they saw the repeated set.
pub fn Unsealed.is_consistent(self) -> Bool {
  Questionnaire { sets, repeated } = @questionnaire
  last = sets.size - 1
  sets[repeated][@choices[repeated]] == sets[last][@choices[last]]
}
