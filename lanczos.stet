// Finds a few of the largest or smallest eigenpairs of a huge symmetric operator, by restarted
// Lanczos iteration with locking. modes.stet finds a structure's modes near a target the same way.

pub module

part modes

import ./src/basis
import ./src/goal { Goal }
import ./src/pair
import ./src/request
import ./src/search { ExtremeSearch, ModeSearch }
import ./src/structure

pub type Request = request.Request
pub type End = request.End
pub type Pair = pair.Pair
pub type BadRequest = request.BadRequest
pub type BadProduct = pair.BadProduct

// The pairs that have been found so far, and the state for continuing.
pub type Solution {
  // The converged pairs, and the best approximations of the others that the budget let it measure.
  // The most extreme comes first.
  pub readonly pairs: List<Pair>,
  // How many of the requested pairs haven't converged.
  pub readonly missing: Size,
  // The request's, or the last one that `set_tolerance` accepted.
  pub readonly tolerance: F64,
  state: ExtremeSearch,
  product_count: Int = 0,
}
  claim every found in @pairs {
    if found.is_converged { found.residual <= @tolerance }
  }
  claim @missing == @state.plan.goal.count - @pairs.count(found => found.is_converged)
  claim @pairs.size <= @state.plan.goal.count
  claim if @state.plan.goal.ranking is :from_end(end) { is_sorted_from(end, @pairs) }

// Searches until it has the requested pairs, or has called `multiply` `budget` times.
//
// `multiply(x, edit y)` has to set y to A * x, for a symmetric A. y arrives filled with zeros, and
// has the size of `start`.
pub fn find<E>(
  multiply: fn([F64], edit [F64]) fails E,
  start: [F64],
  wanted: Request,
  budget: Size,
) -> Solution fails E | BadProduct | BadRequest {
  claim (fails BadRequest) == not can_be_met(wanted, start)
  claim can_be_met(wanted, start) or pair.apply never called
  claim if succeeds {
    identical(result.state.plan.goal, Goal {
      count: wanted.count,
      ranking: :from_end(wanted.end),
      tolerance: wanted.tolerance,
      basis_limit: wanted.basis_limit,
      trusts_start: wanted.trusts_start,
    })
  }

  claim pair.apply.calls.size <= budget
  claim if succeeds {
    result.products() <= budget and result.products() == pair.apply.calls.size
  }

  claim if succeeds and result.missing > 0 { result.products() == budget }
  claim if succeeds {
    every found in result.pairs { pair.was_measured(found) }
  }

  state = ExtremeSearch.new(start, wanted)
  var solution = Solution {
    pairs: [],
    missing: state.plan.missing(),
    tolerance: wanted.tolerance,
    state,
  }

  solution.resume(multiply, budget)
  solution
}

// Goes on with the same operator, for up to `budget` more calls of it. If this fails, `pairs` and
// `missing` stay as they were, but the work that was done is kept for the next try.
pub fn Solution.resume<E>(edit self, multiply: fn([F64], edit [F64]) fails E, budget: Size)
    fails E | BadProduct {
  claim identical(@tolerance, old @tolerance)
  claim identical(@state.plan.goal, Goal { ..old @state.plan.goal, tolerance: @tolerance })
  claim @products() <= old @products() + budget
  claim @products() == old @products() + pair.apply.calls.size
  claim if succeeds and @missing > 0 { @products() == old @products() + budget }
  claim if fails { identical(@pairs, old @pairs) and @missing == old @missing }
  claim pair.are_measured(@locked(), old @locked())
  claim if succeeds { pair.are_measured(@pairs, old @locked()) }

  // The search only hears of a new tolerance now, so a change that was taken back costs nothing.
  @state.set_tolerance(@tolerance)

  // The last products measure the unfinished pairs. That never takes more than half of the budget,
  // so even the smallest one makes progress.
  var left = budget
  while @state.plan.missing() > 0 and left > min(@state.plan.guess_count(), budget / 2) {
    // Each step spends exactly one product.
    invariant left >= 0 and @products() + left == old @products() + budget
    invariant pair.apply.calls.size + left == budget
    invariant pair.are_measured(@locked(), old @locked())
    decreases left

    @product_count += 1
    @state.step(multiply)
    left -= 1
  }

  guesses =
    @state.measure_guesses(multiply, edit @product_count, min(@state.plan.guess_count(), left))
  prove guesses.count(found => found.is_converged) == 0
  converged = @state.plan.converged().map(held => held.pair)
  prove converged.count(found => found.is_converged) == converged.size
  @pairs = in_order(converged, guesses, @state.plan.goal.ranking.order())
  @missing = @state.plan.missing()
}

// Gives the search another tolerance, for `resume` to go on with. A tighter one may put converged
// pairs back among the missing. It's refused if `find` would refuse it, and then nothing changes.
pub fn Solution.set_tolerance(edit self, tolerance: F64) fails BadRequest {
  claim fails == not (tolerance.is_finite() and tolerance > 0.0)
  claim if fails or tolerance == old @tolerance { identical(self, old self) }
  claim if succeeds { identical(@tolerance, tolerance) }
  claim identical(@state, old @state) and @products() == old @products()
  claim pair.apply never called
  claim if tolerance >= old @tolerance {
    identical(@pairs, old @pairs) and @missing == old @missing
  }

  claim pair.differ_only_in_marks(@pairs, old @pairs)

  request.check_tolerance(tolerance)
  if tolerance < @tolerance {
    pair.unmark_all_but(edit @pairs, @state.plan.converged_at(tolerance, @state.kept_at(tolerance)))
    @missing = @state.plan.goal.count - @pairs.count(found => found.is_converged)
  }

  @tolerance = tolerance
}

fn in_order(take locked: List<Pair>, take guesses: List<Pair>, end: End) -> List<Pair> {
  claim is_permutation(result, old guesses + old locked)
  claim is_sorted_from(end, result)
  claim result.count(found => found.is_converged)
    == (old guesses).count(found => found.is_converged)
      + (old locked).count(found => found.is_converged)

  guesses.append(locked)
  guesses.sort_by(found => -end.extremity(found.value))
  guesses
}

spec fn can_be_met(wanted: Request, start: [F64]) -> Bool {
  has_direction = (every x in start { x.is_finite() }) and (any x in start { x != 0.0 })
  has_room =
    wanted.basis_limit is not some(limit) or limit >= wanted.count + 2 or limit >= start.size
  has_direction
    and has_room
    and 1 <= wanted.count <= start.size
    and wanted.tolerance.is_finite()
    and wanted.tolerance > 0.0
}

spec fn is_sorted_from(end: End, pairs: [Pair]) -> Bool {
  every i in 1..pairs.size {
    match end {
      :largest => pairs[i - 1].value >= pairs[i].value
      :smallest => pairs[i - 1].value <= pairs[i].value
    }
  }
}

// How many times the operator has been called, by `find` and every `resume` since.
pub fn Solution.products(self) -> Int { @product_count }

// How many vectors the basis holds now.
pub fn Solution.basis_size(self) -> Int {
  claim result <= (@state.plan.goal.basis_limit else (2 * @state.plan.goal.count + 20))
  claim result >= @state.plan.basis.locked.size + @state.plan.basis.active.size

  @state.plan.basis.size()
}

internal spec fn Solution.locked(self) -> [Pair] { @state.plan.basis.locked_pairs() }
