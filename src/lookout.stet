// A value with a very small part of the fresh search's random start can hide behind a close
// neighbor, which converges without it. So once the last pair is locked, the same iteration goes on
// for a while, to look for a better one. Until it's over, that pair counts as missing.
//
// Asking more of the last pair itself would find the same values, but among near ties it might
// never converge. A locked pair is safe, so the lookout can stop at any step.

import ./basis { Basis, Ritz }

// The lookout ends when its doubt is below this many tolerances. A value that's g tolerances better
// then has a chance of about this over g to be hidden, if the start favors no direction.
const negligible_doubt = 1e-5

// It also ends when it has added this many calls for every hundred that the search's steps took.
const allowance_percent = 45

// Nothing here depends on the tolerance, so a tighter one simply takes the lookout further.
pub type Lookout {
  // The Ritz values that would tie with the last pair.
  edges: List<F64>,
  // The most that a hidden value beyond an edge can have added to the last pair's estimate.
  doubt: F64,
  calls_left: Int,
  // How many of the active vectors have been added since the last review.
  unreviewed: Size = 0,
  // How much better than the last pair its best rival seems to be.
  lead: F64 = 0.0,
}

// `calls` is how many the search's steps have taken. Pauses and failures mustn't count.
pub fn Lookout.new(take edges: List<F64>, estimate: F64, calls: Int) -> Lookout {
  Lookout { edges, doubt: estimate, calls_left: calls * allowance_percent / 100 }
}

pub fn Lookout.over() -> Lookout { Lookout { edges: [], doubt: 0.0, calls_left: 0 } }

pub fn Lookout.is_over(self, tolerance: F64) -> Bool {
  not @needs_steps(tolerance) and not @has_rival(tolerance)
}

pub fn Lookout.needs_steps(self, tolerance: F64) -> Bool {
  @calls_left > 0 and @doubt > negligible_doubt * tolerance
}

pub fn Lookout.has_rival(self, tolerance: F64) -> Bool { @lead > tolerance }

pub fn Lookout.set_lead(edit self, lead: F64) { @lead = lead }

// Counts a step that added some active vectors, and says whether it used up the allowance.
pub fn Lookout.count_step(edit self, added: Size, calls: Int) -> Bool {
  @unreviewed += added
  @calls_left -= calls
  @calls_left <= 0
}

// The steps since the last review have magnified any hidden value by a known factor, and its part
// of the next vector is still at most 1. `ritz_pairs` has to be all of them.
pub fn Lookout.narrow_doubt(edit self, searched: Basis, ritz_pairs: [Ritz]) {
  if @unreviewed == 0 { return }
  ratios = @edges.map(edge => searched.part_ratio(ritz_pairs, edge, ritz_pairs.size - @unreviewed))
  @doubt *= ratios.max() else panic("a lookout that takes steps has an edge")
  @unreviewed = 0
}
