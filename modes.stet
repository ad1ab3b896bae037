// Finds the pairs of K * v = value * M * v whose values are nearest a target.

part of lanczos

pub type ModeRequest = request.ModeRequest
pub type Function = structure.Function
pub type Calls = structure.Calls
pub type BadTarget = request.BadTarget
pub type BadAnswer = structure.BadAnswer
pub type MassNotPositiveDefinite = structure.MassNotPositiveDefinite

// The least budget that always makes progress, since no step of the search takes more calls.
pub const least_mode_budget = basis.most_calls

// The modes that have been found so far, and the state for continuing.
pub type Modes {
  // The converged pairs, and the best approximations of the others that the budget let it measure.
  // The lowest value comes first.
  pub readonly pairs: List<Pair>,
  // How many of the requested pairs haven't converged.
  pub readonly missing: Size,
  // The request's, or the last one that `set_tolerance` accepted.
  pub readonly tolerance: F64,
  state: ModeSearch,
}
  claim every found in @pairs {
    if found.is_converged { found.residual <= @tolerance }
  }
  claim @missing == @state.plan.goal.count - @pairs.count(found => found.is_converged)
  claim @pairs.size <= @state.plan.goal.count
  claim is_sorted_from(:smallest, @pairs)

// Searches until it has the requested modes, or the budget is too small for another step. The
// budget counts the calls of all three functions.
//
// `stiffness(x, edit y)` has to set y to K * x, for a symmetric K. `mass` has to set it to M * x,
// for a symmetric and positive definite M. `solve` has to set it so that (K - target * M) * y = x.
// y arrives filled with zeros, and has the size of `start`.
pub fn find_modes<E>(
  stiffness: fn([F64], edit [F64]) fails E,
  mass: fn([F64], edit [F64]) fails E,
  solve: fn([F64], edit [F64]) fails E,
  start: [F64],
  wanted: ModeRequest,
  budget: Size,
) -> Modes fails E | BadAnswer | MassNotPositiveDefinite | BadRequest | BadTarget {
  spec is_possible = can_be_met(
    Request {
      count: wanted.count,
      end: :smallest,
      tolerance: wanted.tolerance,
      basis_limit: wanted.basis_limit,
    },
    start,
  )

  claim (fails BadRequest) == not is_possible
  claim (fails BadTarget) == (is_possible and not wanted.target.is_finite())
  claim (is_possible and wanted.target.is_finite()) or structure.apply never called
  claim if succeeds {
    identical(result.state.plan.goal, Goal {
      count: wanted.count,
      ranking: :near(wanted.target),
      tolerance: wanted.tolerance,
      basis_limit: wanted.basis_limit,
      trusts_start: wanted.trusts_start,
    })
  }

  claim structure.apply.calls.size <= budget
  claim if succeeds { result.calls().has_counted_since(Calls {}) }
  claim if succeeds {
    every found in result.pairs { pair.was_measured_as_mode(found) }
  }

  claim if succeeds {
    every found in result.locked() { pair.was_measured_as_mode(found) }
  }

  state = ModeSearch.new(start, wanted)
  var modes = Modes { pairs: [], missing: state.plan.missing(), tolerance: wanted.tolerance, state }
  modes.resume(stiffness, mass, solve, budget)
  modes
}

// Goes on with the same functions, for up to `budget` more calls of them. If this fails, `pairs`
// and `missing` stay as they were, and the next try starts at the step that failed.
pub fn Modes.resume<E>(
  edit self,
  stiffness: fn([F64], edit [F64]) fails E,
  mass: fn([F64], edit [F64]) fails E,
  solve: fn([F64], edit [F64]) fails E,
  budget: Size,
) fails E | BadAnswer | MassNotPositiveDefinite {
  claim identical(@tolerance, old @tolerance)
  claim identical(@state.plan.goal, Goal { ..old @state.plan.goal, tolerance: @tolerance })
  claim structure.apply.calls.size <= budget
  claim @calls().has_counted_since(old @calls())
  claim if fails { identical(@pairs, old @pairs) and @missing == old @missing }
  claim pair.are_measured_as_modes(@locked(), old @locked())
  claim if succeeds { pair.are_measured_as_modes(@pairs, old @locked()) }

  @state.set_tolerance(@tolerance)

  // Calls are kept back to measure the unfinished pairs, at the price of a step each. That's never
  // more than half of the budget, so any budget with room for a step makes one.
  limit = @calls().total() + budget
  while @state.plan.missing() > 0 {
    invariant @calls().has_counted_since(old @calls())
    invariant structure.apply.calls.size <= budget
    invariant pair.are_measured_as_modes(@locked(), old @locked())

    kept_back = min(@state.plan.guess_count(), budget / 2 / basis.most_calls)
    if @steps_until(limit) <= kept_back { break }
    @state.step(
      (function, x, edit y) => structure.call_named(stiffness, mass, solve, function, x, edit y)
    )
  }

  guesses = @state.measure_guesses(
    (function, x, edit y) => structure.call_named(stiffness, mass, solve, function, x, edit y),
    min(@state.plan.guess_count(), @steps_until(limit)),
  )
  prove guesses.count(found => found.is_converged) == 0
  converged = @state.plan.converged().map(held => held.pair)
  prove converged.count(found => found.is_converged) == converged.size
  @pairs = in_order(converged, guesses, :smallest)
  @missing = @state.plan.missing()
}

// Gives the search another tolerance, just as `Solution.set_tolerance` does.
pub fn Modes.set_tolerance(edit self, tolerance: F64) fails BadRequest {
  claim fails == not (tolerance.is_finite() and tolerance > 0.0)
  claim if fails or tolerance == old @tolerance { identical(self, old self) }
  claim if succeeds { identical(@tolerance, tolerance) }
  claim identical(@state, old @state) and structure.apply never called
  claim if tolerance >= old @tolerance {
    identical(@pairs, old @pairs) and @missing == old @missing
  }

  claim pair.differ_only_in_marks(@pairs, old @pairs)

  request.check_tolerance(tolerance)
  if tolerance < @tolerance {
    pair.unmark_all_but(edit @pairs, @state.plan.converged_at(tolerance, @state.kept_at(tolerance)))
    @missing = @state.plan.goal.count - @pairs.count(found => found.is_converged)
  }

  @tolerance = tolerance
}

// How many more steps are sure to leave the total of calls within a limit.
fn Modes.steps_until(self, limit: Int) -> Int { (limit - @calls().total()) / basis.most_calls }

// How many times each function has been called, by `find_modes` and every `resume` since.
pub fn Modes.calls(self) -> Calls { @state.calls }

// How many vectors the basis holds now.
pub fn Modes.basis_size(self) -> Int {
  claim result <= (@state.plan.goal.basis_limit else (2 * @state.plan.goal.count + 20))
  claim result >= @state.plan.basis.locked.size + @state.plan.basis.active.size

  @state.plan.basis.size()
}

internal spec fn Modes.locked(self) -> [Pair] { @state.plan.basis.locked_pairs() }
