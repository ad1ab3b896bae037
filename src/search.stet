// Decides when to grow the basis, when to restart it and which pairs to lock. It moves one product
// at a time, so it can stop anywhere.
//
// Lanczos iteration sees only one copy of a repeated value, and nothing that's perpendicular to its
// start. So the last pair is always found by a fresh search from a random vector. If that turns up
// something better than a locked pair, the worse one is unlocked, and the last place is searched
// for again. Looking for one pair more than was asked would do as well, but that pair may lie in a
// cluster that takes far longer than the wanted ones. lookout.stet then guards against a random
// vector that had almost none of the best value.

import ./basis { Basis, Ritz }
import ./crowding
import ./goal { Goal }
import ./lookout { Lookout }
import ./pair { LockedPair, Pair }
import ./polishing { Polishing }
import ./request { Request }
import ./rounding { Rounding }
import ./schedule { Schedule }

// An estimate that's still falling seldom takes this many reviews from there to the threshold.
const most_close_reviews = 500

pub type Search {
  pub readonly goal: Goal,
  pub readonly basis: Basis,
  // How many steps have succeeded, apart from the lookout's. The count of products is kept out of
  // the search's reach, since pauses and failures add to that.
  steps: Int = 0,
  // How many of the first active vectors look converged, and are waiting to be measured.
  candidates: Size = 0,
  schedule: Schedule,
  polishing: Polishing = Polishing.new(),
  // How many reviews since the last candidate have found the best estimate down at rounding.
  close_reviews: Int = 0,
  rounding: Rounding = Rounding.new(),
  // Whether the noise depends on the operator yet.
  is_reseeded: Bool = false,
  // A distance that the missing pairs are within, from approximations that a polish threw away.
  vouched_for: F64 = F64.infinity(),
  has_changed_tolerance: Bool = false,
  // It only counts while all the pairs are locked.
  lookout: Lookout = Lookout.new(),
}
  claim @basis.limit <= (@goal.basis_limit else (2 * @goal.count + 20))
  claim @basis.locked.size <= @goal.count
  claim every finished in @basis.locked {
    finished.pair.is_converged and finished.pair.residual <= @goal.tolerance
  }
  // The search only ends on a pair that beats none of the others.
  claim if @basis.locked.size == @goal.count and not @goal.trusts_start {
    every i in 0..@goal.count - 1 {
      not beats(@goal, @basis.locked[@goal.count - 1].pair.value, @basis.locked[i].pair.value)
    }
  }

// Whether a value is better than another, by more than half of the tolerance.
internal spec fn beats(goal: Goal, value: F64, other: F64) -> Bool {
  match goal.ranking {
    :from_end(:largest) => value > other + goal.tolerance / 2.0
    :from_end(:smallest) => value < other - goal.tolerance / 2.0
    :near(target) => (value - target).abs() < (other - target).abs() - goal.tolerance / 2.0
  }
}

pub fn Search.new(start: [F64], request: Request) -> Search {
  request.check(start)
  goal = Goal.for_extremes(request)
  var search = Search {
    goal,
    basis: Basis.new(start, min(goal.limit(), start.size)),
    schedule: Schedule.new(goal.count),
  }

  if search.is_on_last_pair() { search.start_afresh() }
  search
}

pub fn Search.missing(self) -> Int {
  if @vacancies() == 0 and not @lookout.is_over(@goal.tolerance) { 1 } else { @vacancies() }
}

// How many more pairs have to be locked.
fn Search.vacancies(self) -> Int { @goal.count - @basis.locked.size }

pub fn Search.converged(self) -> [LockedPair] { @basis.locked[..@goal.count - @missing()] }

// The pairs that would count as converged after `set_tolerance`.
pub fn Search.converged_at(self, tolerance: F64) -> [LockedPair] {
  kept = @kept_at(tolerance)
  is_held_back = kept.size == @goal.count and not @lookout.is_over(tolerance)
  if is_held_back { kept[..kept.size - 1] } else { kept }
}

// How many pairs may be locked before the fresh search for the last one.
fn Search.quota(self) -> Int {
  if @goal.trusts_start { @goal.count } else { @goal.count - 1 }
}

fn Search.is_on_last_pair(self) -> Bool { @basis.locked.size == @quota() and @vacancies() > 0 }

fn Search.start_afresh(edit self) {
  @basis.start_from_next_plus_noise()
  @candidates = 0
  @schedule_review()
}

// Noise that every search shares may have no part along a wanted vector, as when the caller has
// taken an earlier search's pairs out of the operator. So the first fresh search is given up after
// one product, which seeds the noise for all the others.
fn Search.reseed(edit self) {
  @basis.reseed()
  @is_reseeded = true
  @start_afresh()
}

// Makes exactly one product. If that fails, the step can be tried again.
pub fn Search.step<E>(edit self, multiply: fn([F64], edit [F64]) fails E) {
  require @missing() > 0

  claim pair.apply.calls.size == 1
  claim identical(@goal, old @goal)
  claim pair.are_measured(@basis.locked_pairs(), old @basis.locked_pairs())

  if @vacancies() == 0 { return @look_out(multiply) }
  if @candidates > 0 {
    measured = Pair.measure(multiply, @basis.straighten(@basis.active[0], []))
    @steps += 1
    return @try_to_lock(measured)
  }

  if not @is_reseeded and @is_on_last_pair() and not @basis.active.is_empty() { @reseed() }

  // This only happens when the candidates spanned all the space that's left, and one fell short.
  if not @basis.can_grow_without_restart() { @basis.restart(@ranked()[..@basis.active.size - 1]) }

  @basis.set_next(@basis.grow(multiply))
  @schedule.count_added(1)
  @steps += 1
  if not @basis.can_grow_without_restart() or @schedule.is_review_due(@basis.active.size) {
    @review()
  }
}

// Takes a step of the lookout. A Ritz value carries the projection's errors, so a rival that seems
// to lead at the end is measured.
fn Search.look_out<E>(edit self, multiply: fn([F64], edit [F64]) fails E) {
  require @vacancies() == 0

  claim pair.apply.calls.size == 1
  claim identical(@goal, old @goal)
  claim @basis.has_locked_nothing_since(old @basis)

  if @lookout.needs_steps(@goal.tolerance) {
    next = @basis.grow(multiply)
    @schedule.count_added(1)
    is_last = @lookout.spend(calls: 1)
    if is_last or @basis.is_full() or @schedule.is_review_due(@basis.active.size) {
      @review_lookout()
    }

    return @basis.set_next(next)
  }

  rival = Pair.measure(multiply, @basis.straighten(@basis.vector_of(@ranked()[0]), []))
  @judge_rival(rival.value)
}

// If the rival does lead, the search for the last pair goes on from the lookout's vectors.
fn Search.judge_rival(edit self, value: F64) {
  claim @basis.has_locked_nothing_since(old @basis)

  @lookout.set_lead(@lead_of(value))
  if @lookout.has_rival(@goal.tolerance) {
    @basis.unlock(@goal.count - 1)

    // The rival may look converged already, and only a review can make it a candidate.
    @schedule.review_after_next_step()
  }
}

fn Search.review_lookout(edit self) {
  ranked = @ranked()
  @lookout.review(@basis, @goal.ranking, ranked, @schedule.unreviewed)
  if @basis.is_full() { @restart(ranked, needed: 1) }
  @schedule_review()
}

// How much more extreme a value is than the last pair.
fn Search.lead_of(self, value: F64) -> F64 {
  @goal.distance(@basis.locked[@goal.count - 1].pair.value) - @goal.distance(value)
}

// The locked pairs that `set_tolerance` would keep. Those after one that's unlocked go with it, so
// that the fresh search still comes last.
fn Search.kept_at(self, tolerance: F64) -> [LockedPair] {
  locked = @basis.locked[..]
  if tolerance >= @goal.tolerance { return locked }

  wanted = @goal.at(tolerance)
  kept = crowding.count_lockable(wanted, locked, estimate => @harmless_residual(wanted, estimate))
  if kept < wanted.count { return locked[..kept] }

  // The last pair rules out hidden ones only as far as it has converged, and it may now beat a pair
  // that it was tied with.
  last = locked[kept - 1].pair
  is_settled = last.residual <= wanted.locking_threshold() and not locked.any(held => {
    wanted.distance(last.value) < wanted.distance(held.pair.value) - wanted.tie_margin()
  })

  if is_settled { locked } else { locked[..kept - 1] }
}

// A looser tolerance undoes nothing, and the next review acts on it.
pub fn Search.set_tolerance(edit self, tolerance: F64) {
  claim identical(@goal, Goal { ..old @goal, tolerance })
  claim @basis.has_locked_nothing_since(old @basis)
  claim if 0.0 < tolerance and tolerance == old @goal.tolerance { identical(self, old self) }

  if tolerance != @goal.tolerance { @has_changed_tolerance = true }
  if not (tolerance >= @goal.tolerance) { @tighten(tolerance) }
  @goal.tolerance = tolerance
}

// Takes back what a tighter tolerance wouldn't have let the search do.
fn Search.tighten(edit self, tolerance: F64) {
  kept = @kept_at(tolerance).size
  threshold = @goal.at(tolerance).locking_threshold()
  if kept < @basis.locked.size {
    if kept + 1 < @goal.count { @lookout.count_from(@steps) }
    blend = @basis.unlock_from(kept, @ranked()[..@wanted_count()], threshold, @goal.ranking)
    @basis.start_from(@basis.straighten(blend, []))
    @candidates = 0
    @polishing.forget_residual()
    @schedule_review()
  } else if @ranked()[..@candidates].find_where(ritz => ritz.estimate > threshold) is some(at) {
    @candidates = at
  }
}

// How many of the missing pairs have an approximation.
pub fn Search.guess_count(self) -> Int {
  if @vacancies() == 0 { @missing() } else { @wanted_count() }
}

// How many of the Ritz pairs are wanted for locking.
fn Search.wanted_count(self) -> Int { min(@vacancies(), @basis.active.size) }

// Measures the best few approximations, with one product each. It only reads the search, so a pause
// can't change the outcome.
pub fn Search.measure_guesses<E>(
  self,
  multiply: fn([F64], edit [F64]) fails E,
  edit products: Int,
  count: Size,
) -> List<Pair> {
  require count <= @guess_count()

  claim products == old products + pair.apply.calls.size and pair.apply.calls.size <= count
  claim if succeeds { result.size == count and pair.apply.calls.size == count }
  claim if succeeds {
    every guess in result { not guess.is_converged and pair.was_measured(guess) }
  }

  ranked = @ranked()
  var guesses = List<Pair>()
  for done in 0..count {
    invariant guesses.size == done and pair.apply.calls.size == done

    vector = if @vacancies() == 0 {
      copy @basis.locked[@goal.count - 1].pair.vector
    } else {
      @basis.straighten(@basis.vector_of(ranked[done]), guesses)
    }

    products += 1
    guesses.push(Pair.measure(multiply, vector))
  }

  guesses
}

// The Ritz pairs, most extreme first.
fn Search.ranked(self) -> List<Ritz> { @goal.ranking.best_first(@basis.ritz_pairs()) }

// Restarts the basis if it's full, or if it has pairs to lock.
fn Search.review(edit self) {
  claim @basis.has_locked_nothing_since(old @basis)

  ranked = @ranked()

  // Each Ritz value vouches for a true one that's at least as extreme, even before it converges.
  // But it carries the projection's rounding errors, which mustn't pass for a better value.
  values = ranked.map(ritz => ritz.value)
  @rounding.observe(values)
  @unlock_outranked(values, max(@goal.tie_margin(), @rounding.drift_after(@steps)))

  lockable = min(max(@quota() - @basis.locked.size, 1), ranked.size)

  // Pairs are locked from the end inward, so that an easy one can't take a harder one's place.
  threshold = @goal.locking_threshold()
  @candidates = ranked[..lockable].find_where(ritz => ritz.estimate > threshold) else lockable
  @break_stall(ranked[0])

  if @candidates > 0 or not @basis.can_grow_without_restart() { @restart(ranked, @wanted_count()) }
  @schedule_review()
}

fn Search.restart(edit self, ranked: [Ritz], needed: Int) {
  @basis.restart(ranked[..@schedule.kept_count(ranked.size, needed)])
  @schedule.count_restart()
}

// A large count can put the locking threshold below rounding, where a repeated value's estimate may
// stop falling. So a pair whose estimate has long been that small is measured anyway.
fn Search.break_stall(edit self, best: Ritz) {
  if best.estimate <= min(@goal.tolerance, @rounding.noisy_residual()) { @close_reviews += 1 }
  if @close_reviews >= most_close_reviews { @candidates = max(@candidates, 1) }
  if @candidates > 0 { @close_reviews = 0 }
}

fn Search.schedule_review(edit self) { @schedule.review_later(@basis.active.size, @vacancies()) }

// A locked pair that enough values beat, by more than the margin, has no place in the quota.
fn Search.unlock_outranked(edit self, values: [F64], margin: F64) {
  claim identical(@goal, old @goal) and @basis.locked.size <= old @basis.locked.size
  claim @basis.has_locked_nothing_since(old @basis)
  claim if @basis.locked.size >= @quota() {
    every finished in @basis.locked_pairs() {
      every value in values {
        not (@goal.distance(value) < @goal.distance(finished.value) - margin)
      }
    }
  }

  goal = @goal
  while @basis.locked.find_max_by(held => goal.distance(held.pair.value)) is some(worst) {
    invariant @basis.has_locked_nothing_since(old @basis)
    decreases @basis.locked.size

    bar = goal.distance(@basis.locked[worst].pair.value) - margin
    if @basis.locked.size + values.count(value => goal.distance(value) < bar) <= @quota() { return }
    @basis.unlock(worst)
  }
}

fn Search.try_to_lock(edit self, take measured: Pair) {
  require @vacancies() > 0

  claim every found in @basis.locked_pairs() {
    found.is_among(old @basis.locked_pairs())
      or identical(some(found), measured.converged(@goal.tolerance))
  }

  estimate = @basis.first_ritz().estimate
  if @is_worth_polishing(measured.residual, estimate) { return @polish(measured.residual) }
  finished = measured.converged(@goal.tolerance) else {
    @candidates = 0
    return
  }

  if @has_lost_better_than(finished.value) {
    @vouched_for = F64.infinity()
    return @start_afresh()
  }

  // A measured value is free of the projection's errors, so it settles what a review couldn't.
  @unlock_outranked([finished.value], @goal.tie_margin())
  @basis.lock_first(finished, estimate)
  @polishing.forget_residual()
  @candidates -= 1
  if @is_on_last_pair() { @start_afresh() }
  if @vacancies() == 0 and not @goal.trusts_start {
    @lookout.post([finished.value], @goal.distance(finished.value), estimate, @steps, step_calls: 1)
  }
}

// A tolerance that was out of reach leads to polishes, which leave only rounding errors of the rest
// of the start. Those may have none of a wanted vector, and with a trusted start no fresh search
// would bring it back.
//
// A search can only get past such a tolerance by changing it. One that never has keeps to the start
// that it was told to trust.
fn Search.has_lost_better_than(self, value: F64) -> Bool {
  @has_changed_tolerance
    and @goal.trusts_start
    and @goal.distance(value) - @goal.tolerance - @rounding.drift_after(@steps) > @vouched_for
}

fn Search.polish(edit self, residual: F64) {
  if @ranked().get(@vacancies() - 1) is some(last) {
    @vouched_for = min(@vouched_for, @goal.distance(last.value))
  }

  @candidates = 0
  @polishing.record(residual, @steps)
  @basis.start_from(@basis.straighten(@basis.active[0], []))
  @schedule_review()
}

fn Search.is_worth_polishing(self, residual: F64, estimate: F64) -> Bool {
  is_improving = @polishing.is_improving(residual)
  if residual <= @goal.tolerance {
    harmless = @harmless_residual(@goal, estimate)
    return is_improving and crowding.crowds_later_pairs(@goal, @basis.locked, residual, harmless)
  }

  is_improving
    or (@polishing.is_due_again(@steps) and @goal.tolerance >= @rounding.least_residual())
}

// At a tolerance near rounding, even one pair's worth of rounding errors could block a later pair.
// A search for modes needs no such care, since it unlocks the pairs that turn out to block one.
fn Search.harmless_residual(self, goal: Goal, estimate: F64) -> F64 {
  if goal.tolerance < @rounding.noisy_residual() { return goal.locking_threshold() }
  crowding.harmless_residual(goal, estimate)
}
