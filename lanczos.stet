// Finds a few of the largest or smallest eigenpairs of a huge symmetric operator, by restarted
// Lanczos iteration with locking.

pub module

import ./src/pair
import ./src/request
import ./src/search { Search }

pub type Request = request.Request
pub type End = request.End
pub type Pair = pair.Pair
pub type BadRequest = request.BadRequest
pub type BadProduct = pair.BadProduct

pub type Solution {
  // The most extreme comes first.
  pub readonly pairs: List<Pair>,
  // How many of the requested pairs haven't converged.
  pub readonly missing: Size,
  // How many products have been made.
  pub readonly products: Size,
}

// Searches until it has the requested pairs, or has called `multiply` `budget` times.
//
// `multiply(x, edit y)` has to set y to A * x, for a symmetric A. y arrives filled with zeros, and
// has the size of `start`.
pub fn find<E>(
  multiply: fn([F64], edit [F64]) fails E,
  start: [F64],
  wanted: Request,
  budget: Size,
) -> Solution fails E | pair.BadProduct | request.BadRequest {
  var state = Search.new(start, wanted), products = 0
  while state.missing() > 0 and products < budget {
    state.step(multiply)
    products += 1
  }

  pairs = state.basis.locked.sorted_by(found => -wanted.end.extremity(found.value))
  Solution { pairs, missing: state.missing(), products }
}
