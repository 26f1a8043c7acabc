import ./crowds { crowd, shop_design }

test "responses that start in the wrong segment move to their own" {
  design = shop_design()
  fans = crowd(design, [(12, :fan(1)), (18, :fan(0))])
  var proposed = copy fans.camps
  proposed.swap(0, 29)
  settled = Split.settle(design.features, fans.panel, 2, proposed) else panic("both are large")

  ids = fans.panel.keys()
  expect settled.segments[0].members == ids[12..] and settled.segments[1].members == ids[..12]
  expect settled.segments[1].model == Model.of(design.features, fans.panel.values()[..12])

  // A fan's choices are all but certain in their own segment, so only its size counts.
  expect (settled.log_likelihood - (18.0 * 0.6.ln() + 12.0 * 0.4.ln())).abs() < 0.5
}

test "of equal segments, the first has the earliest member" {
  design = shop_design()
  fans = crowd(design, [(10, :fan(1)), (10, :fan(0))])
  proposed = each(fans.camps, fans.camps.reversed())
  settled = Split.settle(design.features, fans.panel, 2, proposed) else panic("ten are enough")
  expect settled.segments[0].members == fans.panel.keys()[..10]
}

test "a segment of nine is refused, even if it starts with a tenth who doesn't belong" {
  design = shop_design()
  fans = crowd(design, [(20, :fan(0)), (9, :fan(1))])
  var proposed = copy fans.camps
  proposed[0] = each(0, 1)
  expect Split.settle(design.features, fans.panel, 2, proposed) is none
}

test "the criterion charges for each free score and size" {
  features = shop_design().features
  expect (bic(features, 1, 100, -50.0) - (100.0 + 8.0 * 100.0.ln())).abs() < 1e-9
  expect (bic(features, 3, 100, -50.0) - (100.0 + 26.0 * 100.0.ln())).abs() < 1e-9
}
