// What a tighter tolerance takes back: whatever it wouldn't have let the search do. A looser one
// undoes nothing, and the next review acts on it.

part of search

// How many of the locked pairs a tolerance would keep. Those after one that's unlocked go with it,
// so that the fresh search still comes last.
//
// Each search has its own measure of what's harmless for a given estimate, and of how well the last
// pair has converged.
fn Plan.kept_at(
  self,
  tolerance: F64,
  harmless_for: pure fn(F64) -> F64,
  error_of: pure fn(LockedPair) -> F64,
) -> Size {
  claim result <= @basis.locked.size
  claim if not (tolerance >= @goal.tolerance) {
    can_stay_locked(@basis.locked[..result], @goal.at(tolerance))
  }

  locked = @basis.locked[..]
  if tolerance >= @goal.tolerance { return locked.size }

  tighter = @goal.at(tolerance)
  kept = crowding.count_lockable(tighter, locked, harmless_for)
  if kept < tighter.count { return kept }

  // The last pair rules out hidden ones only as far as it has converged, and it may now beat a pair
  // that it was tied with.
  last = locked[kept - 1]
  is_settled = error_of(last) <= tighter.locking_threshold() and not locked.any(held => {
    tighter.distance(last.pair.value) < tighter.distance(held.pair.value) - tighter.tie_margin()
  })

  if is_settled { kept } else { kept - 1 }
}

// The pairs that would count as converged at a tolerance, which keeps this many.
pub fn Plan.converged_at(self, tolerance: F64, kept: Size) -> [LockedPair] {
  is_held_back = kept == @goal.count and not @lookout.is_over(tolerance)
  @basis.locked[..if is_held_back { kept - 1 } else { kept }]
}

// Unlocks all but the first few pairs, and returns a blend of them and the guesses to start from.
fn Plan.reopen(edit self, kept: Size, guesses: [Ritz], threshold: F64) -> List<F64> {
  claim identical(@goal, old @goal) and identical(@basis.locked, (old @basis.locked)[..kept])

  // The fresh search will be made again, so the lookout only gets a share of what's still to come.
  if kept + 1 < @goal.count { @lookout.count_from(@steps) }
  @polishing.forget_residual()
  @basis.unlock_from(kept, guesses, threshold, @goal.ranking)
}

fn Plan.recheck_candidates(edit self, threshold: F64) {
  @candidates = @count_converged(@ranked()[..@candidates], threshold)
}

// Whether the pairs meet a goal's tolerance, and if they're all that it asks for, the last one
// beats none of the others.
spec fn can_stay_locked(locked: [LockedPair], goal: Goal) -> Bool {
  (every held in locked { held.pair.residual <= goal.tolerance })
    and (locked.size != goal.count or every i in 0..locked.size - 1 {
      not beats(goal, locked[locked.size - 1].pair.value, locked[i].pair.value)
    })
}
