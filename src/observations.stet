// Turns the fitted choices into what the fit takes, and says what it means to do that faithfully.
part of model

spec fn slot_of(features: [Feature], feature: Int, level: u8) -> Int {
  features[..feature].sum(each => each.levels.size) + level
}

spec fn fitted_count(used: [FittedChoices]) -> Int { used.sum(response => response.choices.size) }

// The observations are the responses' choices in order, each with the set that it was made from.
spec fn are_choices_of(
  features: [Feature],
  used: [FittedChoices],
  observations: [Observation],
) -> Bool {
  observations.size == fitted_count(used) and every index, response in used {
    every set, choice in response.choices {
      observations.get(fitted_count(used[..index]) + set) is some(observation)
        and is_choice(features, choice, observation)
    }
  }
}

spec fn is_choice(features: [Feature], choice: FittedChoice, observation: Observation) -> Bool {
  choice.chosen == observation.chosen
    and choice.shown.size == observation.offers.size
    and every at, offer in choice.shown { are_slots_of(features, offer, observation.offers[at]) }
}

spec fn are_slots_of(features: [Feature], offer: [u8], slots: [u8]) -> Bool {
  slots.size == offer.size <= features.size
    and every feature, level in offer { slots[feature] == slot_of(features, feature, level) }
}

fn observe(features: [Feature], used: [FittedChoices]) -> List<Observation> {
  claim are_choices_of(features, used, result)
  claim has_levels_of(features, used, result)

  var observations = List<Observation>()
  for index, response in used {
    // Both claims hold of the responses so far.
    invariant are_choices_of(features, used[..index], observations)
    invariant has_levels_of(features, used[..index], observations)

    observations.append(observe_one(features, response))
  }

  observations
}

pub fn observe_one(features: [Feature], response: FittedChoices) -> List<Observation> {
  claim result.size == response.choices.size
  claim every set, observation in result { is_choice(features, response.choices[set], observation) }
  claim has_levels_of(features, [response], result) by { slots_are_in_order(features) }

  first_slots = first_slots_of(features)
  response.choices.map(choice => Observation {
    offers: choice.shown.map(offer => slots_of(first_slots, offer)),
    chosen: choice.chosen,
  })
}

// So no two levels share a slot.
proof fn slots_are_in_order(features: [Feature]) {
  claim every later in 0..=features.size {
    every feature in 0..later {
      slot_of(features, feature, 0) + features[feature].levels.size <= slot_of(features, later, 0)
    }
  }
}

spec fn has_slot(observations: [Observation], slot: Int) -> Bool {
  any observation in observations {
    any slots in observation.offers { slots.any(each => each == slot) }
  }
}

// The observations have a level's slot exactly when one of these choices' sets had that level.
spec fn has_levels_of(
  features: [Feature],
  used: [FittedChoices],
  observations: [Observation],
) -> Bool {
  if every response in used { response.has_whole_offers(features) } {
    every feature in 0..features.size {
      every level: u8 {
        if level < features[feature].levels.size {
          has_slot(observations, slot_of(features, feature, level))
            == any response in used { response.was_shown(feature, level) }
        }
      }
    }
  }
}

fn count_showings(slot_count: Size, observations: [Observation]) -> List<Size> {
  claim result.size == slot_count
  claim every slot, count in result { (count > 0) == has_slot(observations, slot) }

  var counts = List<Size>.filled(slot_count, 0)
  for index, observation in observations {
    // The prover can find this itself, but saying it keeps the proof quick and steady.
    invariant every slot, count in counts { (count > 0) == has_slot(observations[..index], slot) }

    count_set(edit counts, observation.offers)
  }

  counts
}

fn count_set(edit counts: List<Size>, offers: [Slots]) {
  claim counts.size == (old counts).size
  claim every slot, count in counts {
    count == (old counts)[slot] + offers.sum(slots => slots.count(each => each == slot))
  }

  for slots in offers {
    for slot in slots { counts[slot] += 1 }
  }
}

fn slots_of(first_slots: [Int], offer: [u8]) -> Slots {
  List.filled_by(offer.size, feature => u8(first_slots[feature] + offer[feature]))
}
