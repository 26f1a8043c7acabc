import ./offers { Offer }
import ./questionnaire { Questionnaire }
import ./samples { numbered_features }

// A response that chose the first offer from each of these sets, and from the repeat of the first.
fn preferring(sets: List<List<Offer>>) -> Unsealed {
  questionnaire = Questionnaire { sets: sets + [sets[0].reversed()], repeated: 0 }
  Unsealed { questionnaire, choices: List.filled(sets.size, u8(0)) + [1], time_taken: 1m }
}

test "a level that wasn't shown has no score, and the repeat isn't counted" {
  features = numbered_features([3, 2])
  report = Model.of(features, [preferring([[[2, 0], [0, 0]]])]).report(features)
  expect report[0].levels.map(level => level.times_shown) == [1, 0, 1]
  expect report[0].levels.map(level => level.score.map(score => score > 0.0)) == [false, none, true]
  expect report.map(feature => feature.importance) == [1.0, none]
}

test "if no level makes a difference, no feature has an importance" {
  features = numbered_features([2])
  used = each<List<Unsealed>>([], [preferring([[[0], [1]]]), preferring([[[1], [0]]])])
  expect Model.of(features, used).report(features)[0].importance is none
}

test "levels that always came together have large standard errors, however many chose" {
  features = numbered_features([2, 2])
  (for_one, for_other) = (preferring([[[0, 0], [1, 1]]]), preferring([[[1, 1], [0, 0]]]))
  report =
    Model.of(features, List.filled(900, for_one) + List.filled(100, for_other)).report(features)
  expect report[0].levels[0].standard_error is some(error) and error > 2.0
}
