// The search for a structure's modes. It has the plan of search.stet. It moves a few calls at a
// time, and a step's outcome never depends on the budget, so it can stop between any two.

import ./basis { Basis, Ritz }
import ./crowding
import ./goal { Goal }
import ./lookout { Lookout }
import ./pair { LockedPair, MeasuredMode, Pair }
import ./polishing { Polishing }
import ./request { ModeRequest }
import ./schedule { Schedule }
import ./search
import ./sides { Side, Sides }
import ./structure { Calls, Function }
import ./vectors

// A Ritz value carries the solver's errors, so it has to be this many times nearer than a locked
// pair to unlock it. A measured value settles the closer cases.
const clear_lead = 1.001

// One solve and two calls of M.
const usual_step_calls = 3

pub type ModeSearch {
  pub readonly goal: Goal,
  pub readonly basis: Basis,
  pub readonly calls: Calls = Calls {},
  // How many of the first active vectors look converged, and are waiting to be measured.
  candidates: Size = 0,
  schedule: Schedule,
  sides: Sides = Sides.new(),
  polishing: Polishing = Polishing.new(),
  // How many steps have been taken. Calls won't do, since pauses add to those.
  steps: Int = 0,
  // The tolerance that locking aims at. It's tightened when locked pairs block a later one.
  aim: F64,
  // The greatest length of M * vector among the pairs that have been locked.
  heaviest: F64 = 0.0,
  // Whether the last pair has to come from a fresh search. Even a trusted start needs one once some
  // of what it led to has been given up, since nothing else would bring those directions back.
  is_guarded: Bool,
  // Whether the noise depends on the structure yet.
  is_reseeded: Bool = false,
  // It only counts while all the pairs are locked.
  lookout: Lookout = Lookout.new(),
}
  claim @basis.limit <= (@goal.basis_limit else (2 * @goal.count + 20))
  claim @basis.locked.size <= @goal.count
  claim every finished in @basis.locked {
    finished.pair.is_converged and finished.pair.residual <= @goal.tolerance
  }
  // The search only ends on a pair that beats none of the others.
  claim if @basis.locked.size == @goal.count {
    every i in 0..@goal.count - 1 {
      not search.beats(
        @goal,
        @basis.locked[@goal.count - 1].pair.value,
        @basis.locked[i].pair.value,
      )
    }
  }

pub fn ModeSearch.new(start: [F64], request: ModeRequest) -> ModeSearch {
  request.check(start)
  goal = Goal.for_modes(request)
  var made = ModeSearch {
    goal,
    basis: Basis.new(start, min(goal.limit(), start.size)),
    schedule: Schedule.new(goal.count),
    aim: goal.tolerance,
    is_guarded: not request.trusts_start,
  }

  if made.is_on_fresh_search() { made.start_afresh() }
  made
}

pub fn ModeSearch.missing(self) -> Int {
  if @vacancies() == 0 and not @lookout.is_over(@goal.tolerance) { 1 } else { @vacancies() }
}

// How many more pairs have to be locked.
fn ModeSearch.vacancies(self) -> Int { @goal.count - @basis.locked.size }

pub fn ModeSearch.converged(self) -> [LockedPair] { @basis.locked[..@goal.count - @missing()] }

// The pairs that would count as converged after `set_tolerance`.
pub fn ModeSearch.converged_at(self, tolerance: F64) -> [LockedPair] {
  kept = @kept_at(tolerance)
  is_held_back = kept.size == @goal.count and not @lookout.is_over(tolerance)
  if is_held_back { kept[..kept.size - 1] } else { kept }
}

fn ModeSearch.is_on_fresh_search(self) -> Bool { @is_guarded and @vacancies() == 1 }

fn ModeSearch.start_afresh(edit self) {
  @basis.start_from_noise()
  @sides = Sides.new()
  @candidates = 0
  @schedule_review()
}

// As in search.stet, the first fresh search is given up after one step, which seeds the others.
fn ModeSearch.reseed(edit self) {
  @basis.reseed()
  @is_reseeded = true
  @start_afresh()
}

// Makes up to `most_calls` calls. If one fails, the step can be tried again.
pub fn ModeSearch.step<E>(edit self, functions: fn(Function, [F64], edit [F64]) fails E) {
  require @missing() > 0

  claim structure.apply.calls.size <= basis.most_calls
  claim @calls.has_counted_since(old @calls)
  claim identical(@goal, old @goal)
  claim pair.are_measured_as_modes(@basis.locked_pairs(), old @basis.locked_pairs())

  if @vacancies() == 0 { return @look_out(functions) }
  if @candidates > 0 {
    return @try_to_lock(basis.refine(functions, edit @calls, @basis.active[0], @basis.locked, []))
  }

  if not @is_reseeded and @is_on_fresh_search() and not @basis.active.is_empty() { @reseed() }

  // This only happens when the candidates spanned all the space that's left, and one fell short.
  if @basis.is_full() { @basis.restart(@ranked()[..@basis.active.size - 1]) }

  before = @basis.active.size
  next = @basis.grow_with_mass(functions, edit @calls)
  @schedule.count_added(@basis.active.size - before)
  @steps += 1
  if @basis.is_full() or @schedule.is_review_due(@basis.active.size) { @review() }
  @basis.set_next(next)
}

// Takes a step of the lookout. A Ritz value carries the solver's errors, so a rival that seems to
// lead at the end is measured.
fn ModeSearch.look_out<E>(edit self, functions: fn(Function, [F64], edit [F64]) fails E) {
  require @vacancies() == 0

  claim structure.apply.calls.size <= basis.most_calls
  claim @calls.has_counted_since(old @calls)
  claim identical(@goal, old @goal)
  claim @basis.has_locked_nothing_since(old @basis)

  if @lookout.needs_steps(@goal.tolerance) {
    (size_before, calls_before) = (@basis.active.size, @calls.total())
    next = @basis.grow_with_mass(functions, edit @calls)
    @schedule.count_added(@basis.active.size - size_before)
    is_last = @lookout.spend(@calls.total() - calls_before)
    if is_last or @basis.is_full() or @schedule.is_review_due(@basis.active.size) {
      @review_lookout()
    }

    return @basis.set_next(next)
  }

  vector = @basis.vector_of(@ranked()[0])
  rival = basis.refine(functions, edit @calls, vector, @basis.locked, [])
    else return @lookout.set_lead(0.0)

  @judge_rival(rival.pair.value)
}

// If the rival does lead, the search for the last pair goes on from the lookout's vectors.
fn ModeSearch.judge_rival(edit self, value: F64) {
  claim @basis.has_locked_nothing_since(old @basis)

  last = @goal.count - 1
  @lookout.set_lead(@goal.distance(@basis.locked[last].pair.value) - @goal.distance(value))
  if @lookout.has_rival(@goal.tolerance) {
    @basis.unlock(last)

    // The rival may look converged already, and only a review can make it a candidate.
    @schedule.review_after_next_step()
  }
}

fn ModeSearch.review_lookout(edit self) {
  ranked = @ranked()
  if ranked.is_empty() { return }
  @lookout.review(@basis, @goal.ranking, ranked, @schedule.unreviewed)
  if @basis.is_full() { @restart(ranked[..@kept_count(needed: 1)]) }
  @schedule_review()
}

// The locked pairs that `set_tolerance` would keep, as in search.stet.
fn ModeSearch.kept_at(self, tolerance: F64) -> [LockedPair] {
  locked = @basis.locked[..]
  if tolerance >= @goal.tolerance { return locked }

  wanted = @goal.at(tolerance)
  kept = crowding.count_lockable(
    wanted,
    locked,
    estimate => crowding.harmless_residual(wanted, estimate),
  )
  if kept < wanted.count { return locked[..kept] }

  // Only the estimate rules out a hidden mode. A heavy pair's residual hardly shows a light one.
  last = locked[kept - 1].pair
  estimate = max(locked[kept - 1].estimate, @sides.closing_residual)
  is_settled = max(last.residual, estimate) <= wanted.locking_threshold()
    and not locked.any(held => {
      @goal.distance(last.value) < @goal.distance(held.pair.value) - wanted.tie_margin()
    })

  if is_settled { locked } else { locked[..kept - 1] }
}

// A looser tolerance undoes nothing, and the next review acts on it.
pub fn ModeSearch.set_tolerance(edit self, tolerance: F64) {
  claim identical(@goal, Goal { ..old @goal, tolerance })
  claim @basis.has_locked_nothing_since(old @basis)
  claim @calls == old @calls
  claim if 0.0 < tolerance and tolerance == old @goal.tolerance { identical(self, old self) }

  if not (tolerance >= @goal.tolerance) {
    @tighten(tolerance)
  } else if tolerance > @goal.tolerance {
    @aim = tolerance
  }

  @goal.tolerance = tolerance
}

// Takes back what a tighter tolerance wouldn't have let the search do.
fn ModeSearch.tighten(edit self, tolerance: F64) {
  kept = @kept_at(tolerance).size
  threshold = @goal.at(tolerance).locking_threshold()
  @aim = min(@aim, tolerance)
  was_closed_loosely = @sides.closing_residual > threshold
  if was_closed_loosely {
    @sides.reopen()
    @candidates = 0
  }

  if kept < @basis.locked.size {
    if kept + 1 < @goal.count { @lookout.count_from(@steps) }
    has_contenders = @vacancies() > 0 or was_closed_loosely or @lookout.has_rival(tolerance)
    guesses = if has_contenders { @contenders() } else { List<Ritz>() }
    @basis.start_from(@basis.unlock_from(kept, guesses, threshold, @goal.ranking))
    @candidates = 0
    @polishing.forget_residual()
    @schedule_review()
    @sides.forget_bounds()
  } else if @ranked()[..@candidates].find_where(ritz => not @looks_converged(ritz)) is some(at) {
    @candidates = at
  }
}

// How many of the missing pairs have an approximation.
pub fn ModeSearch.guess_count(self) -> Int {
  if @vacancies() == 0 { @missing() } else { @wanted_count() }
}

// How many of the Ritz pairs are wanted for locking.
fn ModeSearch.wanted_count(self) -> Int { min(@vacancies(), @basis.active.size) }

// Measures the best few approximations, with up to `most_calls` calls each. A wrong solver may
// leave nothing of one to measure. The search goes on unaffected.
pub fn ModeSearch.measure_guesses<E>(
  edit self,
  functions: fn(Function, [F64], edit [F64]) fails E,
  count: Size,
) -> List<Pair> {
  require count <= @guess_count()

  claim structure.apply.calls.size <= basis.most_calls * count
  claim @calls.has_counted_since(old @calls)
  claim if succeeds { result.size <= count }
  claim if succeeds {
    every guess in result { not guess.is_converged and pair.was_measured_as_mode(guess) }
  }

  claim identical(self, ModeSearch { ..old self, calls: @calls })

  ranked = @ranked()
  converged = @basis.locked[..@converged().size]
  var guesses = List<Pair>()
  for done in 0..count {
    invariant guesses.size <= done and structure.apply.calls.size <= basis.most_calls * done
    invariant @calls.has_counted_since(old @calls)

    vector = if @vacancies() == 0 {
      copy @basis.locked[@goal.count - 1].pair.vector
    } else {
      @basis.vector_of(ranked[done])
    }

    measured = basis.refine(functions, edit @calls, vector, converged, guesses) else continue
    guesses.push(measured.pair)
  }

  guesses
}

// The Ritz pairs, nearest to the target first.
fn ModeSearch.ranked(self) -> List<Ritz> { @goal.ranking.best_first(@basis.ritz_pairs()) }

// The Ritz pairs for the missing places, and the best one on each side of the target.
fn ModeSearch.contenders(self) -> List<Ritz> {
  ranked = @ranked()
  var chosen = copy ranked[..@wanted_count()]
  for side in Side.all {
    best = side.find_best(ranked) else continue
    if best >= @wanted_count() { chosen.push(ranked[best]) }
  }

  chosen
}

// Restarts the basis if it's full, or if it has pairs to lock.
fn ModeSearch.review(edit self) {
  claim @basis.has_locked_nothing_since(old @basis)

  var ranked = @ranked()
  @unlock_outranked(ranked.map(ritz => clear_lead / ritz.value.abs()), @goal.tolerance)

  needed = @wanted_count()
  @candidates = ranked[..needed].find_where(ritz => not @looks_converged(ritz)) else needed
  if @is_guarded and @vacancies() > 1 { @candidates = min(@candidates, @vacancies() - 1) }

  var kept = @kept_count(needed)
  if @watch_other_side(edit ranked, needed) { kept = max(kept, needed + 1) }
  if @candidates > 0 or @basis.is_full() { @restart(ranked[..kept]) }
  @schedule_review()
}

// How many Ritz pairs the next restart keeps.
fn ModeSearch.kept_count(self, needed: Int) -> Int {
  @schedule.kept_count(@basis.active.size, needed)
}

fn ModeSearch.restart(edit self, kept: [Ritz]) {
  @basis.restart(kept)
  @schedule.count_restart()
}

// Holds the last pair back for as long as the side opposite it is open.
//
// If the two sides are tied, no bound ever closes it, and its best pair has to converge instead. So
// this moves that pair up behind the needed ones, and says whether a restart has to keep it.
fn ModeSearch.watch_other_side(edit self, edit ranked: List<Ritz>, needed: Size) -> Bool {
  @sides.bound_parts(@basis, ranked, ranked[needed - 1], @schedule.unreviewed)
  other = Side.opposite(ranked[needed - 1])
  if not @sides.is_open(other) { return false }

  best = other.find_best(ranked[needed..])
  if best is some(at) { ranked.insert(needed, ranked.remove(needed + at)) }
  if @candidates == @vacancies() {
    if best is not none and @looks_converged(ranked[needed]) {
      @sides.close(other, @goal.ranking.likely_residual(ranked[needed]))
    } else {
      @candidates -= 1
    }
  }

  best is not none
}

fn ModeSearch.looks_converged(self, ritz: Ritz) -> Bool {
  @goal.ranking.looks_converged(ritz, @goal.at(@aim).locking_threshold())
}

fn ModeSearch.schedule_review(edit self) {
  @schedule.review_later(@basis.active.size, @vacancies())
}

// A locked pair that enough values beat, by more than the margin, can't stay ahead of the last
// place. The values are given as their distances from the target.
fn ModeSearch.unlock_outranked(edit self, distances: [F64], margin: F64) {
  claim identical(@goal, old @goal) and @basis.locked.size <= old @basis.locked.size
  claim @basis.has_locked_nothing_since(old @basis)
  claim if @vacancies() == 1 {
    every finished in @basis.locked_pairs() {
      every distance in distances { not (distance < @goal.distance(finished.value) - margin) }
    }
  }

  wanted = @goal
  while @basis.locked.find_max_by(held => wanted.distance(held.pair.value)) is some(worst) {
    decreases @basis.locked.size

    bar = wanted.distance(@basis.locked[worst].pair.value) - margin
    if distances.count(distance => distance < bar) < @vacancies() { return }
    @basis.unlock(worst)
    @is_guarded = true
  }
}

fn ModeSearch.try_to_lock(edit self, take refined: MeasuredMode?) {
  require @vacancies() > 0

  claim every found in @basis.locked_pairs() {
    found.is_among(old @basis.locked_pairs())
      or ((old refined) is some(mode)
        and identical(some(found), mode.pair.converged(@goal.tolerance)))
  }

  MeasuredMode { pair: measured, stiffness_product, mass_product } = take refined else {
    @candidates = 0
    return
  }

  weight = vectors.length(mass_product)
  is_stuck = measured.residual > @goal.tolerance and not @polishing.is_improving(measured.residual)
  if is_stuck and @unlock_blockers(measured.value, stiffness_product, weight) {
    @polish(measured)
    @polishing.forget_residual()
    return
  }

  ritz = @basis.first_ritz()
  estimate = @goal.ranking.likely_residual(ritz)
  if @is_worth_polishing(measured.residual, estimate) { return @polish(measured) }
  finished = measured.converged(@goal.tolerance) else {
    @candidates = 0
    return
  }

  @unlock_outranked([@goal.distance(finished.value)], @goal.tie_margin())
  @basis.lock_refined(finished, estimate, mass_product)
  @heaviest = max(@heaviest, weight)
  @polishing.forget_residual()
  @candidates -= 1
  if @is_on_fresh_search() { @start_afresh() }
  if @vacancies() == 0 and @is_guarded { @post_lookout(ritz) }
}

// A mode may hide behind the last pair, or behind the best one on the target's other side. If the
// basis is full just after a restart, it spans the whole space, and nothing can hide.
fn ModeSearch.post_lookout(edit self, last: Ritz) {
  estimate = if @basis.is_full() {
    0.0
  } else {
    max(@goal.ranking.likely_residual(last), @sides.closing_residual)
  }

  // Other Ritz values share most of this one's error from the solver, which its measured value
  // doesn't.
  distance = @goal.ranking.ritz_distance(last)
  @lookout.post([last.value, -last.value], distance, estimate, @steps, usual_step_calls)
}

fn ModeSearch.polish(edit self, measured: Pair) {
  // The errors that call for a polish may also have put the wrong pair last.
  if not @is_guarded and @goal.count > 1 {
    @is_guarded = true
    if @is_on_fresh_search() { return @start_afresh() }
  }

  @candidates = 0
  @polishing.record(measured.residual, @steps)
  @basis.start_from(measured.vector)
  @schedule_review()
}

fn ModeSearch.is_worth_polishing(self, residual: F64, estimate: F64) -> Bool {
  is_improving = @polishing.is_improving(residual)
  if residual <= @goal.tolerance {
    aimed = @goal.at(@aim)
    harmless = crowding.harmless_residual(aimed, estimate)
    return is_improving and crowding.crowds_later_pairs(aimed, @basis.locked, residual, harmless)
  }

  is_improving or @polishing.is_due_again(@steps)
}

// A locked pair's error leaks into a later one's residual, and is magnified by as much as its
// M * vector is longer. No threshold can allow for a light mode that hasn't been seen yet. So this
// unlocks the pairs that block one, to be found again more exactly, and says whether there were
// any.
//
// `weight` is the length of M times the later pair's vector.
fn ModeSearch.unlock_blockers(
  edit self,
  value: F64,
  stiffness_product: [F64],
  weight: F64,
) -> Bool {
  claim @basis.has_locked_nothing_since(old @basis)

  // Each time tightens the aim, so this ends when that's down to rounding.
  if @aim <= F64.epsilon() * @goal.distance(value) { return false }

  harmless = 2.0 * @goal.locking_threshold() * (weight / @heaviest)
  before = @basis.locked.size
  for at in reverse 0..before {
    invariant @basis.has_locked_nothing_since(old @basis)

    if vectors.dot(@basis.locked[at].pair.vector, stiffness_product).abs() > harmless {
      @basis.unlock(at)
    }
  }

  if @basis.locked.size == before { return false }
  @aim = min(@aim, @goal.tolerance * (weight / @heaviest)) / 10.0
  true
}
