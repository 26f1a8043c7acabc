// A study's used responses, divided into segments that each have their own model.
import ./features { Feature }
import ./fitted_choices { FittedChoices }
import ./logit
import ./matrix
import ./model { Model, NotShown, Prediction }
import ./offers { Offer }

pub type SegmentCount = Int where 2 <= it <= 5

pub const min_members = 10

// Panelists' ids, in the order of the list of panelists.
pub type Members = List<Text> where it.size >= min_members

pub data Segment { members: Members, model: Model }

// The segments are in the order of their numbers.
pub data Split { segments: List<Segment>, log_likelihood: F64 }

// The used responses by their panelists' ids, in the order of the list of panelists.
pub type Panel = Map<Text, FittedChoices>

// Each of the panel's responses is in one segment, once, and no other response is in any.
pub spec fn Split.divides(self, panel: Panel) -> Bool {
  every id: Text {
    @segments.sum(segment => segment.members.count_of(id)) == if panel.has(id) { 1 } else { 0 }
  }
}

// Logs of matches that are closer than this differ only by rounding.
const rounding = 1e-9

// Fits each segment and moves each response to its best match, until none moves. That has to
// happen, since both steps raise the posterior. `proposed` has the position of the segment that
// each response starts in. Returns none if a segment gets too small.
pub fn Split.settle(
  features: [Feature],
  panel: Panel,
  count: SegmentCount,
  proposed: [Int],
) -> Split? {
  claim if result is some(found) { found.segments.size == count and found.divides(panel) }
  claim if result is some(found) {
    every segment in found.segments {
      segment.members.size >= 10
        and identical(segment.model, Model.of(features, segment.members.map(id => panel[id])))
    }
  }

  var homes = Map<Text, Int>()
  for at, id in panel.keys() { homes[id] = proposed[at] }

  loop {
    segments = (try group(panel, homes, count)).map(members => Segment.of(features, panel, members))
    var log_likelihood = 0.0, is_settled = true
    for home, segment in segments {
      for id in segment.members {
        matches = segments.map(each => each.log_match(features, panel[id], panel.size))
        best = matches.find_max_by(each => each) else panic("there are segments")
        stays = matches[best] - matches[home] <= rounding
        homes[id] = if stays { home } else { best }
        is_settled = is_settled and stays
        log_likelihood += logit.log_sum(matches)
      }
    }

    if is_settled { return Split { segments, log_likelihood } }
  }
}

// Returns each segment's members, largest first, and then by their earliest member.
fn group(panel: Panel, homes: Map<Text, Int>, count: SegmentCount) -> List<Members>? {
  require every id, _ in panel { homes.get(id) is some(home) and 0 <= home < count }
  claim if result is some(groups) {
    groups.size == count and every id: Text {
      groups.sum(members => members.count_of(id)) == if panel.has(id) { 1 } else { 0 }
    }
  }

  var groups = List<Members>()
  for home in 0..count {
    invariant every id: Text {
      groups.sum(members => members.count_of(id))
        == if panel.has(id) and homes.get(id) is some(own) and own < home { 1 } else { 0 }
    }

    groups.push(try Members.of(ids_at(home, panel, homes)))
  }

  // The list of panelists is in the order of their ids.
  groups.sorted_by(members => (-members.size, members[0][..]))
}

fn ids_at(home: Int, panel: Panel, homes: Map<Text, Int>) -> List<Text> {
  claim every id: Text {
    result.count_of(id) == if panel.has(id) and homes.get(id) == home { 1 } else { 0 }
  }

  panel.keys().filter(id => homes.get(id) == home)
}

fn Segment.of(features: [Feature], panel: Panel, members: Members) -> Segment {
  claim result.members == members

  Segment { members, model: Model.of(features, members.map(id => panel[id])) }
}

pub fn Segment.size(self, used: Int) -> F64 { F64(@members.size) / F64(used) }

fn Segment.log_match(self, features: [Feature], response: FittedChoices, used: Int) -> F64 {
  @size(used).ln() + @model.log_chance(features, response)
}

pub fn Split.used(self) -> Int { @segments.sum(segment => segment.members.size) }

// Returns the number of a panelist's segment, or none if they have no used response.
pub fn Split.number_of(self, panelist: Str) -> Int? {
  1 + (try @segments.find_where(segment => segment.members.any(id => id == panelist)))
}

// The positions of an offer and a feature, and the number of a segment that wasn't shown that
// level.
pub data NotShownTo { offer: Size, feature: Size, segment: Int }

pub data SplitPrediction { overall: Prediction, by_segment: List<F64> }

// Returns each offer's share of the whole panel, and of each segment. Fails with the first level
// that any segment has no score for, and the first such segment.
pub fn Split.predict(self, features: [Feature], competing: [Offer]) -> List<SplitPrediction> {
  claim succeeds == every segment in @segments {
    every offer in competing {
      every feature, level in offer { segment.model.has_shown(features, feature, level) }
    }
  }

  var predicted = List<List<Prediction>>(), gaps = List<NotShownTo>()
  for at, segment in @segments {
    predictions = segment.model.predict(features, competing) catch NotShown(first) {
      gaps.push(NotShownTo { offer: first.offer, feature: first.feature, segment: at + 1 })
      continue
    }

    predicted.push(predictions)
  }

  if gaps.min_by(gap => (gap.offer, gap.feature, gap.segment)) is some(first) { fail first }

  List.filled_by(competing.size, offer => @blend(predicted.map(each => each[offer])))
}

// Combines one offer's predictions from each segment. The share is uncertain both because the
// segments' scores are, and because their sizes are.
fn Split.blend(self, parts: [Prediction]) -> SplitPrediction {
  used = @used()
  (sizes, by_segment) = (@segments.map(each => each.size(used)), parts.map(part => part.share))
  share = matrix.dot(sizes, by_segment)
  variances = List.filled_by(parts.size, at => {
    (sizes[at] * parts[at].standard_error).powi(2)
      + sizes[at] * (parts[at].share - share).powi(2) / F64(used)
  })

  SplitPrediction {
    overall: Prediction { share, standard_error: variances.sum().sqrt() },
    by_segment,
  }
}

// The Bayesian information criterion, which weighs a better fit against the number of scores and
// sizes that it took. The lower it is, the better.
pub fn bic(features: [Feature], count: Int, used: Int, log_likelihood: F64) -> F64 {
  free_scores = features.sum(feature => feature.levels.size - 1)
  -2.0 * log_likelihood + F64(count * (free_scores + 1) - 1) * F64(used).ln()
}
