// The search for the largest or smallest pairs. Each of its steps makes one product. It knows the
// operator's magnitude, so it allows for rounding errors before they get in its way.

part of search

// An estimate that's still falling seldom takes this many reviews from rounding to the threshold.
const most_close_reviews = 500

pub type ExtremeSearch {
  pub readonly plan: Plan,
  rounding: Rounding = Rounding.new(),
  // How many reviews since the last candidate have found the best estimate down at rounding.
  close_reviews: Int = 0,
  // A distance that the missing pairs are within, from approximations that a polish threw away.
  vouched_for: F64 = F64.infinity(),
  has_changed_tolerance: Bool = false,
}

pub fn ExtremeSearch.new(start: [F64], request: Request) -> ExtremeSearch {
  request.check(start)
  var made = ExtremeSearch { plan: Plan.new(start, Goal.for_extremes(request)) }
  if made.plan.is_on_fresh_search() { made.start_afresh() }
  made
}

fn ExtremeSearch.start_afresh(edit self) {
  @plan.basis.start_from_next_plus_noise()
  @plan.note_new_start()
}

// Makes exactly one product. If that fails, the step can be tried again.
pub fn ExtremeSearch.step<E>(edit self, multiply: fn([F64], edit [F64]) fails E) {
  require @plan.missing() > 0

  claim pair.apply.calls.size == 1
  claim identical(@plan.goal, old @plan.goal)
  claim pair.are_measured(@plan.basis.locked_pairs(), old @plan.basis.locked_pairs())

  if @plan.vacancies() == 0 { return @look_out(multiply) }
  if @plan.candidates > 0 {
    measured = Pair.measure(multiply, @first_vector())
    @plan.count_step(added: 0)
    return @try_to_lock(measured)
  }

  if @plan.reseed_if_due() { @start_afresh() }
  if not @plan.basis.can_grow_without_restart() { @plan.make_room() }

  @plan.basis.set_next(@plan.basis.grow(multiply))
  @plan.count_step(added: 1)
  if not @plan.basis.can_grow_without_restart() or @plan.is_review_due() { @review() }
}

// The first candidate's vector, as it's measured or polished.
fn ExtremeSearch.first_vector(self) -> List<F64> {
  @plan.basis.straighten(@plan.basis.active[0], [])
}

fn ExtremeSearch.look_out<E>(edit self, multiply: fn([F64], edit [F64]) fails E) {
  require @plan.vacancies() == 0

  claim pair.apply.calls.size == 1
  claim identical(@plan.goal, old @plan.goal)
  claim @plan.basis.has_locked_nothing_since(old @plan.basis)

  if @plan.lookout.needs_steps(@plan.goal.tolerance) {
    next = @plan.basis.grow(multiply)
    return @plan.end_lookout_step(next, added: 1, calls: 1)
  }

  vector = @plan.basis.straighten(@plan.basis.vector_of(@plan.ranked()[0]), [])
  @plan.judge_rival(Pair.measure(multiply, vector).value)
}

// Restarts the basis if it has no room for another step, or if it has pairs to lock.
fn ExtremeSearch.review(edit self) {
  claim @plan.basis.has_locked_nothing_since(old @plan.basis)

  goal = @plan.goal
  ranked = @plan.ranked()
  @rounding.observe(ranked.map(ritz => ritz.value))

  // Each Ritz value vouches for a true one that's at least as extreme, even before it converges.
  // But it carries the projection's rounding errors, which mustn't pass for a better value.
  margin = max(goal.tie_margin(), @rounding.drift_after(@plan.steps))
  @plan.unlock_outranked(ranked.map(ritz => goal.distance(ritz.value)), margin)

  @plan.choose_candidates(ranked, goal.locking_threshold())
  @break_stall(ranked[0])
  if @plan.candidates > 0 or not @plan.basis.can_grow_without_restart() {
    @plan.restart(ranked[..@plan.kept_count(@plan.wanted_count())])
  }

  @plan.schedule_review()
}

// A large count can put the locking threshold below rounding, where a repeated value's estimate may
// stop falling. So a pair whose estimate has long been that small is measured anyway.
fn ExtremeSearch.break_stall(edit self, best: Ritz) {
  if best.estimate <= min(@plan.goal.tolerance, @rounding.noisy_residual()) { @close_reviews += 1 }
  if @close_reviews >= most_close_reviews { @plan.candidates = max(@plan.candidates, 1) }
  if @plan.candidates > 0 { @close_reviews = 0 }
}

fn ExtremeSearch.try_to_lock(edit self, take measured: Pair) {
  require @plan.vacancies() > 0

  claim every found in @plan.basis.locked_pairs() {
    found.is_among(old @plan.basis.locked_pairs())
      or identical(some(found), measured.converged(@plan.goal.tolerance))
  }

  goal = @plan.goal
  estimate = @plan.basis.first_ritz().estimate
  if @is_worth_polishing(measured.residual, estimate) { return @polish(measured.residual) }
  finished = measured.converged(goal.tolerance) else {
    @plan.candidates = 0
    return
  }

  distance = goal.distance(finished.value)
  if @has_lost_better_than(distance) {
    @vouched_for = F64.infinity()
    return @start_afresh()
  }

  // A measured value is free of the projection's errors, so it settles what a review couldn't.
  @plan.unlock_outranked([distance], goal.tie_margin())
  @plan.basis.lock_first(finished, estimate)
  @plan.note_lock()
  if @plan.is_on_fresh_search() { @start_afresh() }
  if @plan.vacancies() == 0 and @plan.is_guarded {
    @plan.lookout.post([@plan.last_pair().value], distance, estimate, @plan.steps, step_calls: 1)
  }
}

// A polish that didn't help is only tried again if rounding leaves the tolerance in reach.
fn ExtremeSearch.is_worth_polishing(self, residual: F64, estimate: F64) -> Bool {
  goal = @plan.goal
  @plan.would_polish_help(residual, goal, @harmless_residual(goal, estimate))
    or (@plan.is_polish_due_again(residual) and goal.tolerance >= @rounding.least_residual())
}

// At a tolerance near rounding, even one pair's worth of rounding errors could block a later pair.
// A search for modes needs no such care, since it unlocks the pairs that turn out to block one.
fn ExtremeSearch.harmless_residual(self, goal: Goal, estimate: F64) -> F64 {
  if goal.tolerance < @rounding.noisy_residual() { return goal.locking_threshold() }
  crowding.harmless_residual(goal, estimate)
}

fn ExtremeSearch.polish(edit self, residual: F64) {
  if @plan.ranked().get(@plan.vacancies() - 1) is some(last) {
    @vouched_for = min(@vouched_for, @plan.goal.distance(last.value))
  }

  @plan.polish(@first_vector(), residual)
}

// A tolerance that was out of reach leads to polishes, which leave only rounding errors of the rest
// of the start. Those may have none of a wanted vector, and with a trusted start no fresh search
// would bring it back.
//
// A search can only get past such a tolerance by changing it. One that never has keeps to the start
// that it was told to trust.
fn ExtremeSearch.has_lost_better_than(self, distance: F64) -> Bool {
  @has_changed_tolerance
    and not @plan.is_guarded
    and distance - @plan.goal.tolerance - @rounding.drift_after(@plan.steps) > @vouched_for
}

// How many of the locked pairs `set_tolerance` would keep.
pub fn ExtremeSearch.kept_at(self, tolerance: F64) -> Size {
  tighter = @plan.goal.at(tolerance)
  @plan.kept_at(
    tolerance,
    estimate => @harmless_residual(tighter, estimate),
    last => last.pair.residual,
  )
}

pub fn ExtremeSearch.set_tolerance(edit self, tolerance: F64) {
  claim identical(@plan.goal, Goal { ..old @plan.goal, tolerance })
  claim @plan.basis.has_locked_nothing_since(old @plan.basis)
  claim if 0.0 < tolerance and tolerance == old @plan.goal.tolerance { identical(self, old self) }

  if tolerance != @plan.goal.tolerance { @has_changed_tolerance = true }
  if not (tolerance >= @plan.goal.tolerance) { @tighten(tolerance) }
  @plan.goal.tolerance = tolerance
}

fn ExtremeSearch.tighten(edit self, tolerance: F64) {
  proved require not (tolerance >= @plan.goal.tolerance)

  claim identical(@plan.goal, old @plan.goal)
    and @plan.basis.has_locked_nothing_since(old @plan.basis)
  claim can_stay_locked(@plan.basis.locked, @plan.goal.at(tolerance))

  kept = @kept_at(tolerance)
  threshold = @plan.goal.at(tolerance).locking_threshold()
  if kept == @plan.basis.locked.size { return @plan.recheck_candidates(threshold) }

  // `grow` takes the next vector as it is, where `grow_with_mass` would straighten it.
  blend = @plan.reopen(kept, @plan.ranked()[..@plan.wanted_count()], threshold)
  @plan.start_from(@plan.basis.straighten(blend, []))
}

// Measures the best few approximations, with one product each. It only reads the search, so a pause
// can't change the outcome.
pub fn ExtremeSearch.measure_guesses<E>(
  self,
  multiply: fn([F64], edit [F64]) fails E,
  edit products: Int,
  count: Size,
) -> List<Pair> {
  require count <= @plan.guess_count()

  claim products == old products + pair.apply.calls.size and pair.apply.calls.size <= count
  claim if succeeds { result.size == count and pair.apply.calls.size == count }
  claim if succeeds {
    every guess in result { not guess.is_converged and pair.was_measured(guess) }
  }

  ranked = @plan.ranked()
  var guesses = List<Pair>()
  for done in 0..count {
    invariant guesses.size == done and pair.apply.calls.size == done

    vector = if @plan.vacancies() == 0 {
      copy @plan.last_pair().vector
    } else {
      @plan.basis.straighten(@plan.basis.vector_of(ranked[done]), guesses)
    }

    products += 1
    guesses.push(Pair.measure(multiply, vector))
  }

  guesses
}
