// A value with a very small part of the fresh search's random start can hide behind a close
// neighbor, which converges without it. So once the last pair is locked, the same iteration goes on
// for a while, to look for a better one. Until it's over, that pair counts as missing.
//
// Asking more of the last pair itself would find the same values, but among near ties it might
// never converge. A locked pair is safe, so the lookout can stop at any step.

import ./basis { Basis, Ritz }
import ./ranking { Ranking }

// The lookout ends when its doubt is below this many tolerances. A value that's g tolerances better
// then has a chance of about this over g to be hidden, if the start favors no direction.
const negligible_doubt = 1e-5

// It also ends when it has added this many calls for every hundred that the search's steps took.
const allowance_percent = 45

// Nothing here depends on the tolerance, so a tighter one simply takes the lookout further.
pub type Lookout {
  // The allowance is a share of the search's steps from this one on.
  first_counted_step: Int = 0,
  calls_left: Int = 0,
  // The Ritz values that would tie with the last pair.
  edges: List<F64> = [],
  // The most that a hidden value beyond an edge can have added to the last pair's estimate.
  doubt: F64 = 0.0,
  // The distance that a Ritz pair has to beat.
  last_distance: F64 = 0.0,
  // How much better than the last pair the best Ritz pair seems to be. If that's by more than the
  // tolerance, it's a rival for the last place.
  lead: F64 = 0.0,
}

// It's over until it's posted.
pub fn Lookout.new() -> Lookout { Lookout {} }

// Leaves the steps so far out of later allowances.
pub fn Lookout.count_from(edit self, steps: Int) { @first_counted_step = steps }

// Begins a lookout behind the pair that was just locked. Its allowance goes by the search's steps
// and their usual price, since pauses and failures add to the real count of calls.
pub fn Lookout.post(
  edit self,
  take edges: List<F64>,
  last_distance: F64,
  estimate: F64,
  steps: Int,
  step_calls: Int,
) {
  @calls_left = step_calls * (steps - @first_counted_step) * allowance_percent / 100
  @edges = edges
  @doubt = estimate
  @last_distance = last_distance
  @lead = 0.0
}

pub fn Lookout.is_over(self, tolerance: F64) -> Bool {
  not @needs_steps(tolerance) and not @has_rival(tolerance)
}

pub fn Lookout.needs_steps(self, tolerance: F64) -> Bool {
  @calls_left > 0 and @doubt > negligible_doubt * tolerance
}

pub fn Lookout.has_rival(self, tolerance: F64) -> Bool { @lead > tolerance }

// Replaces the lead that the rival seemed to have by the one that was measured.
pub fn Lookout.set_lead(edit self, lead: F64) { @lead = lead }

// Pays for a step, and says whether that used up the allowance.
pub fn Lookout.spend(edit self, calls: Int) -> Bool {
  @calls_left -= calls
  @calls_left <= 0
}

// The steps that added the last few active vectors have magnified any hidden value by a known
// factor, and its part of the next vector is still at most 1. `ranked` has to be all of the Ritz
// pairs, best first.
pub fn Lookout.review(edit self, searched: Basis, ranking: Ranking, ranked: [Ritz], added: Size) {
  @lead = @last_distance - ranking.ritz_distance(ranked[0])
  if added == 0 { return }
  ratios = @edges.map(edge => searched.part_ratio(ranked, edge, ranked.size - added))
  @doubt *= ratios.max() else panic("a lookout that takes steps has an edge")
}
