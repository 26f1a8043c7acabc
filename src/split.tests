import ./crowds { crowd, shop_design }
import ./samples { numbered_features }

test "responses that start in the wrong segment move to their own" {
  design = shop_design()
  fans = crowd(design, [(12, :fan(1)), (18, :fan(0))])
  var proposed = copy fans.camps
  proposed.swap(0, 29)
  settled = Split.settle(design.features, fans.panel, 2, proposed) else panic("both are large")

  ids = fans.panel.keys()
  expect settled.segments[0].members == ids[12..] and settled.segments[1].members == ids[..12]
  expect settled.segments[1].model == Model.of(design.features, fans.panel.values()[..12])

  // A fan's choices are all but certain in their own segment, so only its size counts.
  expect (settled.log_likelihood - (18.0 * 0.6.ln() + 12.0 * 0.4.ln())).abs() < 0.5
}

test "of equal segments, the first has the earliest member" {
  design = shop_design()
  fans = crowd(design, [(10, :fan(1)), (10, :fan(0))])
  proposed = each(fans.camps, fans.camps.reversed())
  settled = Split.settle(design.features, fans.panel, 2, proposed) else panic("ten are enough")
  expect settled.segments[0].members == fans.panel.keys()[..10]
}

test "a segment of nine is refused, even if it starts with a tenth who doesn't belong" {
  design = shop_design()
  fans = crowd(design, [(20, :fan(0)), (9, :fan(1))])
  var proposed = copy fans.camps
  proposed[0] = each(0, 1)
  expect Split.settle(design.features, fans.panel, 2, proposed) is none
}

test "the criterion charges for each free score and size" {
  features = shop_design().features
  expect (bic(features, 1, 100, -50.0) - (100.0 + 8.0 * 100.0.ln())).abs() < 1e-9
  expect (bic(features, 3, 100, -50.0) - (100.0 + 26.0 * 100.0.ln())).abs() < 1e-9
}

// A segment of a study with two features of two levels. Only its first score is other than 0, or is
// uncertain.
fn made_up(members: Size, score: F64 = 0.0, variance: F64 = 0.0, unshown: [Int] = []) -> Segment {
  var model = Model.of(numbered_features([2, 2]), [])
  model.times_shown = List.filled_by(4, slot => if unshown.has(slot) { 0 } else { 1 })
  model.fit.scores[0] = score
  model.fit.covariance = matrix.zeros(4)
  model.fit.covariance[0][0] = variance
  Segment { members: List.filled_by(members, at => "{at}"), model }
}

test "a share is the segments' average, and its error is from their scores and their sizes" {
  segments = [made_up(30, variance: 0.16), made_up(10, score: 9.0.ln(), variance: 4.0)]
  SplitPrediction { overall, by_segment } =
    Split { segments, log_likelihood: 0.0 }.predict(numbered_features([2, 2]), [[0, 0], [1, 0]])[0]
  expect (by_segment[0] - 0.5).abs() < 1e-12 and (by_segment[1] - 0.9).abs() < 1e-12
  expect (overall.share - 0.6).abs() < 1e-12

  // The segments' own errors are 0.1 and 0.18.
  variance = 0.075 * 0.075 + 0.045 * 0.045 + (0.75 * 0.01 + 0.25 * 0.09) / 40.0
  expect (overall.standard_error - variance.sqrt()).abs() < 1e-12
}

test "a refusal has the first level that any segment lacks, and the first segment that lacks it" (
  lacks: [[Bool; 4]; 3],
) {
  segments = lacks.map(slots => made_up(10, unshown: [0, 1, 2, 3].filter(slot => slots[slot])))
  found = Split { segments, log_likelihood: 0.0 }
  competing: List<Offer> = [[1, 0], [0, 1]]
  for (offer, feature, slot) in [(0, 0, 1), (0, 1, 2), (1, 0, 0), (1, 1, 3)] {
    segment = 1 + (lacks.find_where(slots => slots[slot]) else continue)
    _ = found.predict(numbered_features([2, 2]), competing) catch refusal {
      expect refusal == NotShownTo { offer, feature, segment }
      return
    }

    panic("it should have been refused")
  }

  expect found.predict(numbered_features([2, 2]), competing).size == 2
}
