// Finds a few of the largest or smallest eigenpairs of a huge symmetric operator, by restarted
// Lanczos iteration with locking.

pub module

import ./src/pair
import ./src/request
import ./src/search { Search }

pub type Request = request.Request
pub type End = request.End
pub type Pair = pair.Pair
pub type BadRequest = request.BadRequest
pub type BadProduct = pair.BadProduct

// The pairs that have been found so far, and the state for continuing.
pub type Solution {
  // The converged pairs, and the best approximations of the others that the budget let it measure.
  // The most extreme comes first.
  pub readonly pairs: List<Pair>,
  // How many of the requested pairs haven't converged.
  pub readonly missing: Size,
  state: Search,
}

// Searches until it has the requested pairs, or has called `multiply` `budget` times.
//
// `multiply(x, edit y)` has to set y to A * x, for a symmetric A. y arrives filled with zeros, and
// has the size of `start`.
pub fn find<E>(
  multiply: fn([F64], edit [F64]) fails E,
  start: [F64],
  wanted: Request,
  budget: Size,
) -> Solution fails E | BadProduct | BadRequest {
  state = Search.new(start, wanted)
  var solution = Solution { pairs: [], missing: state.missing(), state }
  solution.resume(multiply, budget)
  solution
}

// Goes on with the same operator, for up to `budget` more calls of it. If this fails, `pairs` and
// `missing` stay as they were, but the work that was done is kept for the next try.
pub fn Solution.resume<E>(edit self, multiply: fn([F64], edit [F64]) fails E, budget: Size)
    fails E | BadProduct {
  // The last products measure the unfinished pairs. That never takes more than half of the budget,
  // so even the smallest one makes progress.
  var left = budget
  while @state.missing() > 0 and left > min(@state.guess_count(), budget / 2) {
    @state.step(multiply)
    left -= 1
  }

  var pairs = @state.measure_guesses(multiply, min(@state.guess_count(), left))
  pairs.extend(@state.basis.locked)
  pairs.sort_by(found => -@state.request.end.extremity(found.value))
  @pairs = pairs
  @missing = @state.missing()
}

// How many times the operator has been called, by `find` and every `resume` since.
pub fn Solution.products(self) -> Int { @state.products }

// How many vectors the basis holds now.
pub fn Solution.basis_size(self) -> Int { @state.basis.size() }
