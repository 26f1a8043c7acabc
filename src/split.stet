// A study's used responses, divided into segments that each have their own model.
import ./exclusions { Unsealed }
import ./features { Feature }
import ./logit
import ./model { Model }

pub type SegmentCount = Int where 2 <= it <= 5

pub const min_members = 10

// Panelists' ids, in the order of the list of panelists.
pub type Members = List<Text> where it.size >= min_members

pub data Segment { members: Members, model: Model }

// The segments are in the order of their numbers.
pub data Split { segments: List<Segment>, log_likelihood: F64 }

// The used responses by their panelists' ids, in the order of the list of panelists.
pub type Panel = Map<Text, Unsealed>

// Logs of matches that are closer than this differ only by rounding.
const rounding = 1e-9

// Fits each segment and moves each response to its best match, until none moves. That has to
// happen, since both steps raise the posterior. `proposed` has the position of the segment that
// each response starts in. Returns none if a segment gets too small.
pub fn Split.settle(
  features: [Feature],
  panel: Panel,
  count: SegmentCount,
  proposed: [Int],
) -> Split? {
  var homes = Map<Text, Int>()
  for at, id in panel.keys() { homes[id] = proposed[at] }

  loop {
    segments = (try group(homes, count)).map(members => Segment.of(features, panel, members))
    var log_likelihood = 0.0, is_settled = true
    for home, segment in segments {
      for id in segment.members {
        matches = segments.map(each => each.log_match(features, panel[id], panel.size))
        best = matches.find_max_by(each => each) else panic("there are segments")
        stays = matches[best] - matches[home] <= rounding
        homes[id] = if stays { home } else { best }
        is_settled = is_settled and stays
        log_likelihood += logit.log_sum(matches)
      }
    }

    if is_settled { return Split { segments, log_likelihood } }
  }
}

// Returns each segment's members, largest first, and then by their earliest member.
fn group(homes: Map<Text, Int>, count: SegmentCount) -> List<Members>? {
  require homes.all((_, home) => 0 <= home < count)

  var groups = List<Members>()
  for home in 0..count {
    groups.push(try Members.of(homes.keys().filter(id => homes[id] == home)))
  }

  // The list of panelists is in the order of their ids.
  groups.sorted_by(members => (-members.size, members[0][..]))
}

fn Segment.of(features: [Feature], panel: Panel, members: Members) -> Segment {
  Segment { members, model: Model.of(features, members.map(id => panel[id])) }
}

pub fn Segment.size(self, used: Int) -> F64 { F64(@members.size) / F64(used) }

fn Segment.log_match(self, features: [Feature], response: Unsealed, used: Int) -> F64 {
  @size(used).ln() + @model.log_chance(features, response)
}

pub fn Split.used(self) -> Int { @segments.sum(segment => segment.members.size) }

// Returns the number of a panelist's segment, or none if they have no used response.
pub fn Split.number_of(self, panelist: Str) -> Int? {
  1 + (try @segments.find_where(segment => segment.members.any(id => id == panelist)))
}

// The Bayesian information criterion, which weighs a better fit against the number of scores and
// sizes that it took. The lower it is, the better.
pub fn bic(features: [Feature], count: Int, used: Int, log_likelihood: F64) -> F64 {
  free_scores = features.sum(feature => feature.levels.size - 1)
  -2.0 * log_likelihood + F64(count * (free_scores + 1) - 1) * F64(used).ln()
}
