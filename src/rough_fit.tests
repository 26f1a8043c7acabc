import ./crowds { crowd, shop_design, shopper, Taste }
import ./model { Model }
import ./samples { design_of, pair }

test "rough steps lead to the exact fit of the responses that have weight" {
  forbidden = [pair(0, 0, 3, 0), pair(0, 0, 3, 1), pair(0, 1, 3, 3), pair(1, 0, 2, 2)]
  design = each(shop_design(), design_of([3, 2, 3, 4], 2, 6, forbidden))
  responses = crowd(design, [(30, each(shopper(), Taste.fan(0))), (10, :fan(1))]).panel.values()
  fitter =
    RoughFitter(design.features, responses.map(one => model.observe_one(design.features, one)))

  weights = List.filled(30, 1.0) + List.filled(10, 0.0)
  var fit = fitter.indifference()
  for _ in 0..200 { fit = fitter.improve(fit, weights) }

  exact = Model.of(design.features, responses[..30])
  for slot, score in exact.fit.scores { expect (fit.scores[slot] - score).abs() < 1e-3 }
  for at, response in responses {
    expect (fit.log_chances[at] - exact.log_chance(design.features, response)).abs() < 0.01
  }
}
