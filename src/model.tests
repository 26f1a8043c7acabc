import ./questionnaire { Questionnaire }
import ./response_views { Unsealed }
import ./samples { numbered_features }

// A response that chose the first offer from each of these sets, and from the repeat of the first.
fn preferring(sets: List<List<Offer>>) -> FittedChoices {
  questionnaire = Questionnaire { sets: sets + [sets[0].reversed()], repeated: 0 }
  choices = List.filled(sets.size, u8(0)) + [1]
  FittedChoices.of(Unsealed { questionnaire, choices, time_taken: 1m }, :fitted_once)
}

test "a level that wasn't shown has no score, and the repeat isn't counted" {
  features = numbered_features([3, 2])
  report = Model.of(features, [preferring([[[2, 0], [0, 0]]])]).report(features)
  expect report[0].levels.map(level => level.times_shown) == [1, 0, 1]
  expect report[0].levels.map(level => level.score.map(score => score > 0.0)) == [false, none, true]
  expect report.map(feature => feature.importance) == [1.0, none]
}

test "if no level makes a difference, no feature has an importance" {
  features = numbered_features([2])
  used = each<List<FittedChoices>>([], [preferring([[[0], [1]]]), preferring([[[1], [0]]])])
  expect Model.of(features, used).report(features)[0].importance is none
}

test "levels that always came together have large standard errors, however many chose" {
  features = numbered_features([2, 2])
  (for_one, for_other) = (preferring([[[0, 0], [1, 1]]]), preferring([[[1, 1], [0, 0]]]))
  report =
    Model.of(features, List.filled(900, for_one) + List.filled(100, for_other)).report(features)
  expect report[0].levels[0].standard_error is some(error) and error > 2.0
}

test "two offers get the shares that they won, with the textbook standard error" {
  features = numbered_features([2])
  (for_one, for_other) = (preferring([[[0], [1]]]), preferring([[[1], [0]]]))
  model = Model.of(features, List.filled(750, for_one) + List.filled(250, for_other))
  for at, prediction in model.predict(features, [[0], [1]]) {
    expect (prediction.share - [0.75, 0.25][at]).abs() < 1e-4
    expect (prediction.standard_error - (0.75 * 0.25 / 1_000.0).sqrt()).abs() < 1e-5
  }
}

type Level = u8 where it < 3
type Market = List<[Level; 2]> where it.size >= 2

test "shares add up to one, and are given exactly when every level was shown" (
  seen: Market,
  competing: Market,
) {
  features = numbered_features([3, 3])
  model = Model.of(features, [preferring([seen.map(offer => copy offer[..])])])
  predictions = model.predict(features, competing.map(offer => copy offer[..])) catch NotShown(at) {
    expect not seen.any(offer => offer[at.feature] == competing[at.offer][at.feature])
    return
  }

  for at, offer in competing {
    for feature in 0..2 { expect seen.any(other => other[feature] == offer[feature]) }
    expect predictions[at].share > 0.0 and predictions[at].standard_error >= 0.0
  }

  expect (predictions.sum(prediction => prediction.share) - 1.0).abs() < 1e-9
}
