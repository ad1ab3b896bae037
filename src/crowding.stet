// A locked pair's error leaks into the residuals of later pairs, which can't correct it. So a pair
// that meets the tolerance may still be too rough to lock.

import ./goal { Goal }
import ./pair { LockedPair }
import ./vectors

// With fewer pairs than this, a polish throws away so little that it's the safer choice.
const large_count = 10

// What leaks into a pair is perpendicular to its own error, so their squares add. With this share
// of the tolerance, the leaks take about half of its square, and leave the pair the other half.
const most_leaked_share = 0.7

// The residual up to which a pair with this estimate is no threat to later ones.
//
// The errors that estimates show may all point one way, so the threshold shrinks with the count.
// Rounding errors point every way, and however many there are, a later pair gets about one's worth.
pub fn harmless_residual(goal: Goal, estimate: F64) -> F64 {
  is_scattered = estimate <= goal.locking_threshold()
  if is_scattered and goal.count >= large_count {
    goal.tolerance / 2.0
  } else {
    goal.locking_threshold()
  }
}

// Whether a pair's error, with those of the pairs before it, could use up most of a later pair's
// tolerance.
pub fn crowds_later_pairs(goal: Goal, earlier: [LockedPair], residual: F64, harmless: F64) -> Bool {
  if earlier.size + 1 >= goal.count or residual <= harmless { return false }
  together = vectors.length(earlier.map(held => held.pair.residual) + [residual])
  together > most_leaked_share * goal.tolerance
}

// How many of the pairs, from the first, meet the tolerance and leave later ones room to meet it.
pub fn count_lockable(goal: Goal, locked: [LockedPair], harmless_for: pure fn(F64) -> F64) -> Size {
  claim result <= locked.size
  claim every i in 0..result { locked[i].pair.residual <= goal.tolerance }

  for at, held in locked {
    if not (held.pair.residual <= goal.tolerance) { return at }
    if crowds_later_pairs(goal, locked[..at], held.pair.residual, harmless_for(held.estimate)) {
      return at
    }
  }

  locked.size
}
