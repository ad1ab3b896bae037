// The search for a structure's modes. Each of its steps makes a few calls. Unlike the search for
// the extreme pairs, it has two sides to watch, a solver whose errors are in every Ritz value, and
// pairs whose errors weigh more or less by their masses.

part of search

// A Ritz value carries the solver's errors, so it has to be this many times nearer than a locked
// pair to unlock it. A measured value settles the closer cases.
const clear_lead = 1.001

// One solve and two calls of M.
const usual_step_calls = 3

pub type ModeSearch {
  pub readonly plan: Plan,
  pub readonly calls: Calls = Calls {},
  sides: Sides = Sides.new(),
  // The tolerance that locking aims at. It's tightened when locked pairs block a later one.
  aim: F64,
  // The greatest length of M * vector among the pairs that have been locked.
  heaviest: F64 = 0.0,
}

pub fn ModeSearch.new(start: [F64], request: ModeRequest) -> ModeSearch {
  request.check(start)
  var made = ModeSearch { plan: Plan.new(start, Goal.for_modes(request)), aim: request.tolerance }
  if made.plan.is_on_fresh_search() { made.start_afresh() }
  made
}

fn ModeSearch.start_afresh(edit self) {
  @plan.basis.start_from_noise()
  @plan.note_new_start()
  @sides = Sides.new()
}

// The likely residual up to which a Ritz pair looks converged.
fn ModeSearch.threshold(self) -> F64 { @plan.goal.at(@aim).locking_threshold() }

// Makes up to `most_calls` calls. If one fails, the step can be tried again.
pub fn ModeSearch.step<E>(edit self, functions: fn(Function, [F64], edit [F64]) fails E) {
  require @plan.missing() > 0

  claim structure.apply.calls.size <= basis.most_calls
  claim @calls.has_counted_since(old @calls)
  claim identical(@plan.goal, old @plan.goal)
  claim pair.are_measured_as_modes(@plan.basis.locked_pairs(), old @plan.basis.locked_pairs())

  if @plan.vacancies() == 0 { return @look_out(functions) }
  if @plan.candidates > 0 {
    refined = basis.refine(functions, edit @calls, @plan.basis.active[0], @plan.basis.locked, [])
    return @try_to_lock(refined)
  }

  if @plan.reseed_if_due() { @start_afresh() }
  if @plan.basis.is_full() { @plan.make_room() }

  before = @plan.basis.active.size
  next = @plan.basis.grow_with_mass(functions, edit @calls)
  @plan.count_step(added: @plan.basis.active.size - before)
  if @plan.basis.is_full() or @plan.is_review_due() { @review() }
  @plan.basis.set_next(next)
}

fn ModeSearch.look_out<E>(edit self, functions: fn(Function, [F64], edit [F64]) fails E) {
  require @plan.vacancies() == 0

  claim structure.apply.calls.size <= basis.most_calls
  claim @calls.has_counted_since(old @calls)
  claim identical(@plan.goal, old @plan.goal)
  claim @plan.basis.has_locked_nothing_since(old @plan.basis)

  if @plan.lookout.needs_steps(@plan.goal.tolerance) {
    (size_before, calls_before) = (@plan.basis.active.size, @calls.total())
    next = @plan.basis.grow_with_mass(functions, edit @calls)
    added = @plan.basis.active.size - size_before
    return @plan.end_lookout_step(next, added, @calls.total() - calls_before)
  }

  vector = @plan.basis.vector_of(@plan.ranked()[0])
  match basis.refine(functions, edit @calls, vector, @plan.basis.locked, []) {
    some(rival) => @plan.judge_rival(rival.pair.value)
    none => @plan.lookout.set_lead(0.0)
  }
}

// Restarts the basis if it's full, or if it has pairs to lock.
fn ModeSearch.review(edit self) {
  claim @plan.basis.has_locked_nothing_since(old @plan.basis)

  var ranked = @plan.ranked()
  @unlock_outranked(ranked.map(ritz => clear_lead / ritz.value.abs()), @plan.goal.tolerance)
  @plan.choose_candidates(ranked, @threshold())

  needed = @plan.wanted_count()
  var kept = @plan.kept_count(needed)
  if @watch_other_side(edit ranked, needed) { kept = max(kept, needed + 1) }
  if @plan.candidates > 0 or @plan.basis.is_full() { @plan.restart(ranked[..kept]) }
  @plan.schedule_review()
}

// Even a trusted start needs a fresh search once some of what it led to has been given up, since
// nothing else would bring those directions back.
fn ModeSearch.unlock_outranked(edit self, distances: [F64], margin: F64) {
  before = @plan.basis.locked.size
  @plan.unlock_outranked(distances, margin)
  if @plan.basis.locked.size < before { @plan.is_guarded = true }
}

// Holds the last pair back for as long as the side opposite it is open.
//
// If the two sides are tied, no bound ever closes it, and its best pair has to converge instead. So
// this moves that pair up behind the needed ones, and says whether a restart has to keep it.
fn ModeSearch.watch_other_side(edit self, edit ranked: List<Ritz>, needed: Size) -> Bool {
  @sides.bound_parts(@plan.basis, ranked, ranked[needed - 1], @plan.schedule.unreviewed)
  other = Side.opposite(ranked[needed - 1])
  if not @sides.is_open(other) { return false }

  best = other.find_best(ranked[needed..])
  if best is some(at) { ranked.insert(needed, ranked.remove(needed + at)) }
  if @plan.candidates == @plan.vacancies() {
    ranking = @plan.goal.ranking
    if best is not none and ranking.looks_converged(ranked[needed], @threshold()) {
      @sides.close(other, ranking.likely_residual(ranked[needed]))
    } else {
      @plan.candidates -= 1
    }
  }

  best is not none
}

fn ModeSearch.try_to_lock(edit self, take refined: MeasuredMode?) {
  require @plan.vacancies() > 0

  claim every found in @plan.basis.locked_pairs() {
    found.is_among(old @plan.basis.locked_pairs())
      or ((old refined) is some(mode)
        and identical(some(found), mode.pair.converged(@plan.goal.tolerance)))
  }

  MeasuredMode { pair: measured, stiffness_product, mass_product } = take refined else {
    @plan.candidates = 0
    return
  }

  goal = @plan.goal
  weight = vectors.length(mass_product)
  is_stuck =
    measured.residual > goal.tolerance and not @plan.polishing.is_improving(measured.residual)
  if is_stuck and @unlock_blockers(measured.value, stiffness_product, weight) {
    @polish(measured)
    return @plan.polishing.forget_residual()
  }

  ritz = @plan.basis.first_ritz()
  estimate = goal.ranking.likely_residual(ritz)
  if @is_worth_polishing(measured.residual, estimate) { return @polish(measured) }
  finished = measured.converged(goal.tolerance) else {
    @plan.candidates = 0
    return
  }

  @unlock_outranked([goal.distance(finished.value)], goal.tie_margin())
  @plan.basis.lock_refined(finished, estimate, mass_product)
  @plan.note_lock()
  @heaviest = max(@heaviest, weight)
  if @plan.is_on_fresh_search() { @start_afresh() }
  if @plan.vacancies() == 0 and @plan.is_guarded { @post_lookout(ritz, estimate) }
}

// A mode may hide behind the last pair, or behind the best one on the target's other side. If the
// basis is full just after a restart, it spans the whole space, and nothing can hide.
fn ModeSearch.post_lookout(edit self, last: Ritz, estimate: F64) {
  error = if @plan.basis.is_full() { 0.0 } else { max(estimate, @sides.closing_residual) }

  // The lookout's Ritz values share most of this one's error from the solver, so they're compared
  // with it and not with the measured value.
  distance = @plan.goal.ranking.ritz_distance(last)
  @plan.lookout.post([last.value, -last.value], distance, error, @plan.steps, usual_step_calls)
}

fn ModeSearch.is_worth_polishing(self, residual: F64, estimate: F64) -> Bool {
  aim = @plan.goal.at(@aim)
  @plan.would_polish_help(residual, aim, crowding.harmless_residual(aim, estimate))
    or @plan.is_polish_due_again(residual)
}

fn ModeSearch.polish(edit self, measured: Pair) {
  // The errors that call for a polish may also have put the wrong pair last.
  if not @plan.is_guarded and @plan.goal.count > 1 {
    @plan.is_guarded = true
    if @plan.is_on_fresh_search() { return @start_afresh() }
  }

  @plan.polish(measured.vector, measured.residual)
}

// A locked pair's error leaks into a later one's residual, and is magnified by as much as its
// M * vector is longer. No threshold can allow for a light mode that hasn't been seen yet. So this
// unlocks the pairs that block one, to be found again more exactly, and says whether it found any.
//
// `weight` is the length of M times the later pair's vector.
fn ModeSearch.unlock_blockers(
  edit self,
  value: F64,
  stiffness_product: [F64],
  weight: F64,
) -> Bool {
  claim @plan.basis.has_locked_nothing_since(old @plan.basis)

  // Each time tightens the aim, so this ends when that's down to rounding.
  goal = @plan.goal
  if @aim <= F64.epsilon() * goal.distance(value) { return false }

  harmless = 2.0 * goal.locking_threshold() * (weight / @heaviest)
  before = @plan.basis.locked.size
  for at in reverse 0..before {
    invariant @plan.basis.has_locked_nothing_since(old @plan.basis)

    if vectors.dot(@plan.basis.locked[at].pair.vector, stiffness_product).abs() > harmless {
      @plan.basis.unlock(at)
    }
  }

  if @plan.basis.locked.size == before { return false }
  @aim = min(@aim, goal.tolerance * (weight / @heaviest)) / 10.0
  true
}

// How many of the locked pairs `set_tolerance` would keep. A heavy pair's residual hardly shows a
// light mode that it hides, so the estimates that ruled one out have to be small enough too.
pub fn ModeSearch.kept_at(self, tolerance: F64) -> Size {
  tighter = @plan.goal.at(tolerance)
  @plan.kept_at(
    tolerance,
    estimate => crowding.harmless_residual(tighter, estimate),
    last => max(last.pair.residual, max(last.estimate, @sides.closing_residual)),
  )
}

pub fn ModeSearch.set_tolerance(edit self, tolerance: F64) {
  claim identical(@plan.goal, Goal { ..old @plan.goal, tolerance })
  claim @plan.basis.has_locked_nothing_since(old @plan.basis)
  claim @calls == old @calls
  claim if 0.0 < tolerance and tolerance == old @plan.goal.tolerance { identical(self, old self) }

  if tolerance > @plan.goal.tolerance { @aim = tolerance }
  if not (tolerance >= @plan.goal.tolerance) { @tighten(tolerance) }
  @plan.goal.tolerance = tolerance
}

fn ModeSearch.tighten(edit self, tolerance: F64) {
  proved require not (tolerance >= @plan.goal.tolerance)

  claim identical(@plan.goal, old @plan.goal)
    and @plan.basis.has_locked_nothing_since(old @plan.basis)
  claim can_stay_locked(@plan.basis.locked, @plan.goal.at(tolerance))

  kept = @kept_at(tolerance)
  threshold = @plan.goal.at(tolerance).locking_threshold()
  @aim = min(@aim, tolerance)
  was_closed_loosely = @sides.closing_residual > threshold
  if was_closed_loosely {
    @sides.reopen()
    @plan.candidates = 0
  }

  if kept == @plan.basis.locked.size { return @plan.recheck_candidates(@threshold()) }

  has_contenders = @plan.vacancies() > 0 or was_closed_loosely or @plan.lookout.has_rival(tolerance)
  guesses = if has_contenders { @contenders() } else { List<Ritz>() }
  blend = @plan.reopen(kept, guesses, threshold)
  @plan.start_from(blend)
  @sides.forget_bounds()
}

// The Ritz pairs for the missing places, and the best one on each side of the target.
fn ModeSearch.contenders(self) -> List<Ritz> {
  ranked = @plan.ranked()
  var chosen = copy ranked[..@plan.wanted_count()]
  for side in Side.all {
    best = side.find_best(ranked) else continue
    if best >= @plan.wanted_count() { chosen.push(ranked[best]) }
  }

  chosen
}

// Measures the best few approximations, with up to `most_calls` calls each. A wrong solver may
// leave nothing of one to measure. The search goes on unaffected.
pub fn ModeSearch.measure_guesses<E>(
  edit self,
  functions: fn(Function, [F64], edit [F64]) fails E,
  count: Size,
) -> List<Pair> {
  require count <= @plan.guess_count()

  claim structure.apply.calls.size <= basis.most_calls * count
  claim @calls.has_counted_since(old @calls)
  claim if succeeds { result.size <= count }
  claim if succeeds {
    every guess in result { not guess.is_converged and pair.was_measured_as_mode(guess) }
  }

  claim identical(self, ModeSearch { ..old self, calls: @calls })

  ranked = @plan.ranked()
  converged = @plan.converged()
  var guesses = List<Pair>()
  for done in 0..count {
    invariant guesses.size <= done and structure.apply.calls.size <= basis.most_calls * done
    invariant @calls.has_counted_since(old @calls)

    vector = if @plan.vacancies() == 0 {
      copy @plan.last_pair().vector
    } else {
      @plan.basis.vector_of(ranked[done])
    }

    measured = basis.refine(functions, edit @calls, vector, converged, guesses) else continue
    guesses.push(measured.pair)
  }

  guesses
}
