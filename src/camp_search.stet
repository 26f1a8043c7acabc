// Looks for the camps in a panel, by the EM algorithm from many starts. It only proposes splits,
// which `Split.settle` then fits exactly, so a slip here can't break a rule about segments.
import random { Rng }
import ./features { Feature }
import ./logit
import ./model { Model }
import ./rough_fit { RoughFit, RoughFitter }
import ./split { min_members, Panel, SegmentCount, Split }

// Returns none if it finds no split whose segments are all large enough. The same panel always gets
// the same answer.
pub fn find_split(features: [Feature], panel: Panel, count: SegmentCount) -> Split? {
  claim if result is some(found) { found.segments.size == count and found.divides(panel) }

  // Each segment is fitted as a whole study is, to just its members.
  claim if result is some(found) {
    every segment in found.segments {
      segment.members.size >= 10
        and identical(segment.model, Model.of(features, segment.members.map(id => panel[id])))
    }
  }

  if panel.size < count * min_members { return none }

  fitter = RoughFitter(features, panel.map((_, response) => model.observe_one(features, response)))
  for proposal in propose(fitter, count) {
    settled = Split.settle(features, panel, count, proposal.homes)
    if settled is not none { return settled }
  }

  none
}

// `homes` has the position of each response's camp.
data Proposal { homes: List<Int>, camps: List<Camp>, log_likelihood: F64 }

// `size` is a fraction of the panel.
data Camp { size: F64, fit: RoughFit }

// A small study gets more rounds of the search, since they cost it little.
fn round_count(fitter: RoughFitter) -> Int { (10_000_000 / fitter.volume()).clamp(4, 10) }

// Returns splits whose camps are all large enough, likeliest first.
fn propose(fitter: RoughFitter, count: Int) -> List<Proposal> {
  var rng = random.new(0), found = List<Proposal>()
  pooled = soften(fitter, [Camp { size: 1.0, fit: fitter.indifference() }])[0]
  for _ in 0..round_count(fitter) {
    // Softening draws out large camps that differ only a little. But it can also spend a camp on a
    // few odd responses, so a start is tried without it too.
    scattered = scatter(fitter, pooled, count, edit rng)
    keep(edit found, harden(fitter, soften(fitter, scattered)))
    keep(edit found, harden(fitter, scattered))

    // A random start seldom finds a small camp, so trade one of the best split's for a new one.
    for drops_at_random in [false, true] {
      var camps: List<Camp> = [pooled]
      if found.first() is some(best) {
        dropped = if drops_at_random { rng.below(count) } else { least_needed(best.camps) }
        camps = without(best.camps, dropped)
      }

      while camps.size < count { camps.push(new_camp(fitter, camps, pooled, edit rng)) }
      keep(edit found, harden(fitter, soften(fitter, camps)))
    }
  }

  found
}

fn keep(edit found: List<Proposal>, take proposal: Proposal?) {
  found.push(proposal else return)
  found.sort_by(each => -each.log_likelihood)
}

// Deals the responses out at random.
fn scatter(fitter: RoughFitter, pooled: Camp, count: Int, edit rng: Rng) -> List<Camp> {
  var homes = List.filled_by(fitter.response_count(), response => response % count)
  rng.shuffle(edit homes)
  List.filled_by(count, camp => {
    Camp { size: 1.0 / F64(count), fit: fitter.lean_toward(pooled.fit, membership(homes, camp)) }
  })
}

fn least_needed(camps: [Camp]) -> Int {
  highest(List.filled_by(camps.size, at => log_likelihood(without(camps, at))))
}

fn without(camps: [Camp], at: Int) -> List<Camp> { camps[..at] + camps[at + 1..] }

const founders_tried = 6

// Builds a camp around one response and those most like it. Of several, it returns the one that
// adds most to `camps`.
fn new_camp(fitter: RoughFitter, camps: [Camp], pooled: Camp, edit rng: Rng) -> Camp {
  totals = log_totals(camps)
  worst_first = List.filled_by(totals.size, response => response).sorted_by(at => totals[at])
  candidates = List.filled_by(founders_tried, _ => {
    // This favors the responses that are explained worst, but can be any.
    founder = worst_first[F64(totals.size).pow(rng.float()).to_int_clamped(1, totals.size) - 1]
    var weights = List.filled(totals.size, 0.0)
    weights[founder] = 1.0
    parent = if rng.chance(0.5) { pooled } else { camps[highest(log_matches(camps, founder))] }
    leaning = fitter.lean_toward(parent.fit, weights)

    most_alike = worst_first.sorted_by(at => totals[at] - leaning.log_chances[at])
    for response in most_alike.first_items(min_members) { weights[response] = 1.0 }
    Camp { size: mean(weights), fit: fitter.lean_toward(leaning, weights) }
  })

  candidates[highest(candidates.map(camp => log_likelihood(camps + [camp])))]
}

const min_soft_steps = 5
const max_soft_steps = 30
const least_gain = 0.05

// Improves the camps, with each response shared among them in proportion to its matches.
fn soften(fitter: RoughFitter, take camps: List<Camp>) -> List<Camp> {
  for step in 1..=max_soft_steps {
    (before, totals) = (log_likelihood(camps), log_totals(camps))
    for edit camp in camps {
      camp.learn(fitter, List.filled_by(totals.size, at => (camp.log_match(at) - totals[at]).exp()))
    }

    // Camps that start out alike gain little until they've drifted apart.
    if step >= min_soft_steps and log_likelihood(camps) - before < least_gain { break }
  }

  camps
}

const max_hard_steps = 200
const steps_without_a_move = 3

// Improves the camps, with each response wholly in its best match, until the responses stay put.
// Returns none if a camp gets too small.
fn harden(fitter: RoughFitter, take camps: List<Camp>) -> Proposal? {
  var homes = List<Int>(), last_move = 0
  for step in 0..max_hard_steps {
    best = List.filled_by(fitter.response_count(), at => highest(log_matches(camps, at)))
    if best != homes { last_move = step }
    if step - last_move == steps_without_a_move { break }

    homes = best
    for at, edit camp in camps {
      if homes.count(home => home == at) < min_members { return none }
      camp.learn(fitter, membership(homes, at))
    }
  }

  Proposal { homes, log_likelihood: log_likelihood(camps), camps }
}

fn membership(homes: [Int], camp: Int) -> List<F64> {
  homes.map(home => if home == camp { 1.0 } else { 0.0 })
}

fn Camp.learn(edit self, fitter: RoughFitter, weights: [F64]) {
  @size = mean(weights)
  @fit = fitter.improve(@fit, weights)
}

fn Camp.log_match(self, response: Int) -> F64 { @size.ln() + @fit.log_chances[response] }

fn log_matches(camps: [Camp], response: Int) -> List<F64> {
  camps.map(camp => camp.log_match(response))
}

// The log of the sum of each response's matches.
fn log_totals(camps: [Camp]) -> List<F64> {
  List.filled_by(camps[0].fit.log_chances.size, at => logit.log_sum(log_matches(camps, at)))
}

// This scales the sizes to add up to 1, as they don't just after a camp is added or dropped.
fn log_likelihood(camps: [Camp]) -> F64 {
  log_whole = camps.sum(camp => camp.size).ln()
  log_totals(camps).sum(total => total - log_whole)
}

fn mean(values: [F64]) -> F64 { values.sum() / F64(values.size) }

fn highest(values: [F64]) -> Int {
  values.find_max_by(value => value) else panic("there's a value")
}
