// Picks out the choices of a used response that shape the scores. The fit and the split are given
// only these, and never a whole response.
import ./features { Feature }
import ./offers { Offer }
import ./questionnaire { Questionnaire }
import ./response_views { Unsealed }

// The second answer to the repeated set is never fitted, or that set would count twice. Where the
// two answers decide who is used, the first has to be left out too. People who chose the same offer
// twice have mostly chosen the set's best, so fitting it would exaggerate their tastes.
pub type RepeatedSet = fitted_once | left_out

pub spec fn RepeatedSet.fits(self, questionnaire: Questionnaire, set: Int) -> Bool {
  0 <= set < questionnaire.sets.size - 1 and (self is :fitted_once or set != questionnaire.repeated)
}

// Whether an offer in a set that's fitted has this level.
pub spec fn RepeatedSet.fits_level(
  self,
  questionnaire: Questionnaire,
  feature: Int,
  level: u8,
) -> Bool {
  any set, shown in questionnaire.sets {
    @fits(questionnaire, set) and any offer in shown { offer.get(feature) == level }
  }
}

// `chosen` is a position in `shown`.
pub data FittedChoice { shown: List<Offer>, chosen: u8 }

pub type FittedChoices { pub readonly choices: List<FittedChoice> }

// The response has to be complete.
pub fn FittedChoices.of(response: Unsealed, repeated_set: RepeatedSet) -> FittedChoices {
  // It has the choice from each set that's fitted, once and in order, and no other.
  claim result.choices.size
    == response.questionnaire.sets.size - if repeated_set is :left_out { 2 } else { 1 }
  claim every at, choice in result.choices {
    set = if repeated_set is :left_out and at >= response.questionnaire.repeated {
      at + 1
    } else {
      at
    }

    repeated_set.fits(response.questionnaire, set)
      and response.questionnaire.sets[set] == choice.shown
      and response.choices.get(set) == choice.chosen
  }

  claim every feature: Int {
    every level: u8 {
      result.was_shown(feature, level)
        == repeated_set.fits_level(response.questionnaire, feature, level)
    }
  }

  Questionnaire { sets, repeated } = response.questionnaire
  var choices = List.filled_by(sets.size - 1, at => FittedChoice {
    shown: sets[at],
    chosen: response.choices[at],
  })

  if repeated_set is :left_out { _ = choices.remove(repeated) }
  FittedChoices { choices }
}

// Whether an offer in one of these sets had this level.
pub spec fn FittedChoices.was_shown(self, feature: Int, level: u8) -> Bool {
  any choice in @choices {
    any offer in choice.shown { offer.get(feature) == level }
  }
}

pub spec fn FittedChoices.has_whole_offers(self, features: [Feature]) -> Bool {
  every choice in @choices {
    every offer in choice.shown { offers.is_whole(features, offer) }
  }
}
