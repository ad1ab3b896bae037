// The search for a structure's modes. It has the plan of search.stet. It moves a few calls at a
// time, and a step's outcome never depends on the budget, so it can stop between any two.
//
// The wanted values lie at both ends of A's spectrum, and converging at one end says nothing about
// the other, where a crowd of values may still hide a nearer one. So the last pair isn't locked
// until the other side of the target has been ruled out, and the lookout watches both sides.

import ./basis { Basis, Ritz }
import ./crowding
import ./goal { Goal }
import ./lookout { Lookout }
import ./pair { LockedPair, MeasuredMode, Pair }
import ./polishing { Polishing }
import ./request { ModeRequest }
import ./search
import ./structure { Calls, Function }
import ./vectors

// A Ritz value carries the solver's errors, so it has to be this many times nearer than a locked
// pair to unlock it. A measured value settles the closer cases.
const clear_lead = 1.001

// A side is ruled out once a mode there could only have stayed hidden with less than this for its
// part of the start. A random start of n items gives each mode about 1 / sqrt(n).
const negligible_doubt = 1e-10

// Restarts can't shrink a mode's part by more than this, since rounding errors put it back.
const greatest_doubt = 1e16

// One solve and two calls of M.
const usual_step_calls = 3

type Side = below | above

fn Side.sign(self) -> F64 {
  if self == :below { -1.0 } else { 1.0 }
}

fn side_opposite(ritz: Ritz) -> Side {
  if ritz.value < 0.0 { :above } else { :below }
}

pub type ModeSearch {
  pub readonly goal: Goal,
  pub readonly basis: Basis,
  pub readonly calls: Calls = Calls {},
  // How many of the first active vectors look converged, and are waiting to be measured.
  candidates: Size = 0,
  // The number of active vectors at which to look at the Ritz pairs, if the basis isn't full first.
  review_at: Int,
  // How many of the active vectors have been added since the last review.
  unreviewed: Size = 0,
  // For each side, the largest part of the start that a mode there can have, if it's nearer than
  // the last wanted Ritz pair and hasn't been seen.
  doubts: [F64; 2] = [1.0, 1.0],
  // If a side was ruled out because its best pair looked converged, that pair's likely residual.
  rival_residual: F64 = 0.0,
  // Which of `kept_tenths` the next restart uses.
  turn: Size = 0,
  polishing: Polishing = Polishing.new(),
  // How many steps have been taken. Calls won't do, since pauses add to those.
  steps: Int = 0,
  // The tolerance that locking aims at. It's tightened when locked pairs block a later one.
  aim: F64,
  // The greatest length of M * vector among the pairs that have been locked.
  heaviest: F64 = 0.0,
  // Whether the last pair has to come from a fresh search. Even a trusted start needs one once some
  // of what it led to has been given up, since nothing else would bring those directions back.
  is_guarded: Bool,
  // Whether the noise depends on the structure yet.
  is_reseeded: Bool = false,
  // How many steps had been taken when a tighter tolerance last sent it back before the last pair.
  reopened_at: Int = 0,
  // It only counts while all the pairs are locked.
  lookout: Lookout = Lookout.over(),
  // How far from the target the last pair's Ritz value put it. The lookout compares other Ritz
  // values with this, and not with the measured value, since they share most of the solver's error.
  last_distance: F64 = 0.0,
}
  claim @basis.limit <= (@goal.basis_limit else (2 * @goal.count + 20))
  claim @basis.locked.size <= @goal.count
  claim every finished in @basis.locked {
    finished.pair.is_converged and finished.pair.residual <= @goal.tolerance
  }
  // The search only ends on a pair that beats none of the others.
  claim if @basis.locked.size == @goal.count {
    every i in 0..@goal.count - 1 {
      not search.beats(
        @goal,
        @basis.locked[@goal.count - 1].pair.value,
        @basis.locked[i].pair.value,
      )
    }
  }

pub fn ModeSearch.new(start: [F64], request: ModeRequest) -> ModeSearch {
  request.check(start)
  goal = Goal.for_modes(request)
  var made = ModeSearch {
    goal,
    basis: Basis.new(start, min(goal.limit(), start.size)),
    review_at: request.count + search.review_interval,
    aim: goal.tolerance,
    is_guarded: not request.trusts_start,
  }

  if made.is_on_fresh_search() { made.start_afresh() }
  made
}

pub fn ModeSearch.missing(self) -> Int {
  if @vacancies() == 0 and not @lookout.is_over(@goal.tolerance) { 1 } else { @vacancies() }
}

// How many more pairs have to be locked.
fn ModeSearch.vacancies(self) -> Int { @goal.count - @basis.locked.size }

pub fn ModeSearch.converged(self) -> [LockedPair] { @basis.locked[..@goal.count - @missing()] }

// The pairs that would count as converged after `set_tolerance`.
pub fn ModeSearch.converged_at(self, tolerance: F64) -> [LockedPair] {
  kept = @kept_at(tolerance)
  is_held_back = kept.size == @goal.count and not @lookout.is_over(tolerance)
  if is_held_back { kept[..kept.size - 1] } else { kept }
}

fn ModeSearch.is_on_fresh_search(self) -> Bool { @is_guarded and @vacancies() == 1 }

fn ModeSearch.start_afresh(edit self) {
  @basis.start_from_noise()
  @doubts = [1.0, 1.0]
  @rival_residual = 0.0
  @candidates = 0
  @schedule_review()
}

// As in search.stet, the first fresh search is given up after one step, which seeds the others.
fn ModeSearch.reseed(edit self) {
  @basis.reseed()
  @is_reseeded = true
  @start_afresh()
}

// Makes up to `most_calls` calls. If one fails, the step can be tried again.
pub fn ModeSearch.step<E>(edit self, functions: fn(Function, [F64], edit [F64]) fails E) {
  require @missing() > 0

  claim structure.apply.calls.size <= basis.most_calls
  claim @calls.has_counted_since(old @calls)
  claim identical(@goal, old @goal)
  claim pair.are_measured_as_modes(@basis.locked_pairs(), old @basis.locked_pairs())

  if @vacancies() == 0 { return @look_out(functions) }
  if @candidates > 0 {
    return @try_to_lock(basis.refine(functions, edit @calls, @basis.active[0], @basis.locked, []))
  }

  if not @is_reseeded and @is_on_fresh_search() and not @basis.active.is_empty() { @reseed() }

  // This only happens when the candidates spanned all the space that's left, and one fell short.
  if @basis.is_full() { @basis.restart(@ranked()[..@basis.active.size - 1]) }

  before = @basis.active.size
  next = @basis.grow_with_mass(functions, edit @calls)
  @unreviewed += @basis.active.size - before
  @steps += 1
  if @basis.is_full() or @basis.active.size >= @review_at { @review() }
  @basis.set_next(next)
}

// Takes a step of the lookout. A Ritz value carries the solver's errors, so a rival that seems to
// lead at the end is measured.
fn ModeSearch.look_out<E>(edit self, functions: fn(Function, [F64], edit [F64]) fails E) {
  require @vacancies() == 0

  claim structure.apply.calls.size <= basis.most_calls
  claim @calls.has_counted_since(old @calls)
  claim identical(@goal, old @goal)
  claim @basis.has_locked_nothing_since(old @basis)

  if @lookout.needs_steps(@goal.tolerance) {
    (size_before, calls_before) = (@basis.active.size, @calls.total())
    next = @basis.grow_with_mass(functions, edit @calls)
    is_last = @lookout.count_step(@basis.active.size - size_before, @calls.total() - calls_before)
    if is_last or @basis.is_full() or @basis.active.size >= @review_at { @review_lookout() }
    return @basis.set_next(next)
  }

  vector = @basis.vector_of(@ranked()[0])
  rival = basis.refine(functions, edit @calls, vector, @basis.locked, [])
    else return @lookout.set_lead(0.0)

  @judge_rival(rival.pair.value)
}

// If the rival does lead, the search for the last pair goes on from the lookout's vectors.
fn ModeSearch.judge_rival(edit self, value: F64) {
  claim @basis.has_locked_nothing_since(old @basis)

  last = @goal.count - 1
  @lookout.set_lead(@goal.distance(@basis.locked[last].pair.value) - @goal.distance(value))
  if @lookout.has_rival(@goal.tolerance) {
    @basis.unlock(last)
    @review_at = 0
  }
}

fn ModeSearch.review_lookout(edit self) {
  ranked = @ranked()
  best = ranked.first() else return
  @lookout.narrow_doubt(@basis, ranked)
  @lookout.set_lead(@last_distance - @goal.ranking.ritz_distance(best))
  if @basis.is_full() { @restart(ranked[..@kept_count(needed: 1)]) }
  @schedule_review()
}

// The locked pairs that `set_tolerance` would keep, as in search.stet.
fn ModeSearch.kept_at(self, tolerance: F64) -> [LockedPair] {
  locked = @basis.locked[..]
  if tolerance >= @goal.tolerance { return locked }

  wanted = @goal.at(tolerance)
  kept = crowding.count_lockable(
    wanted,
    locked,
    estimate => crowding.harmless_residual(wanted, estimate),
  )
  if kept < wanted.count { return locked[..kept] }

  // Only the estimate rules out a hidden mode. A heavy pair's residual hardly shows a light one.
  last = locked[kept - 1].pair
  estimate = max(locked[kept - 1].estimate, @rival_residual)
  is_settled = max(last.residual, estimate) <= wanted.locking_threshold()
    and not locked.any(held => {
      @goal.distance(last.value) < @goal.distance(held.pair.value) - wanted.tie_margin()
    })

  if is_settled { locked } else { locked[..kept - 1] }
}

// A looser tolerance undoes nothing, and the next review acts on it.
pub fn ModeSearch.set_tolerance(edit self, tolerance: F64) {
  claim identical(@goal, Goal { ..old @goal, tolerance })
  claim @basis.has_locked_nothing_since(old @basis)
  claim @calls == old @calls
  claim if 0.0 < tolerance and tolerance == old @goal.tolerance { identical(self, old self) }

  if not (tolerance >= @goal.tolerance) {
    @tighten(tolerance)
  } else if tolerance > @goal.tolerance {
    @aim = tolerance
  }

  @goal.tolerance = tolerance
}

// Takes back what a tighter tolerance wouldn't have let the search do.
fn ModeSearch.tighten(edit self, tolerance: F64) {
  kept = @kept_at(tolerance).size
  threshold = @goal.at(tolerance).locking_threshold()
  @aim = min(@aim, tolerance)
  has_loose_rival = @rival_residual > threshold
  if has_loose_rival {
    @doubts = [greatest_doubt, greatest_doubt]
    @rival_residual = 0.0
    @candidates = 0
  }

  if kept < @basis.locked.size {
    if kept + 1 < @goal.count { @reopened_at = @steps }
    has_contenders = @vacancies() > 0 or has_loose_rival or @lookout.has_rival(tolerance)
    guesses = if has_contenders { @contenders() } else { List<Ritz>() }
    @basis.start_from(@basis.unlock_from(kept, guesses, threshold, @goal.ranking))
    @candidates = 0
    @polishing.forget_residual()
    @schedule_review()

    // The blend may have next to nothing of a mode that's still hidden.
    for side in Side.all {
      if @is_in_doubt(side) { @doubts[Int(side)] = greatest_doubt }
    }
  } else if @ranked()[..@candidates].find_where(ritz => not @looks_converged(ritz)) is some(at) {
    @candidates = at
  }
}

// How many of the missing pairs have an approximation.
pub fn ModeSearch.guess_count(self) -> Int {
  if @vacancies() == 0 { @missing() } else { @wanted_count() }
}

// How many of the Ritz pairs are wanted for locking.
fn ModeSearch.wanted_count(self) -> Int { min(@vacancies(), @basis.active.size) }

// Measures the best few approximations, with up to `most_calls` calls each. A wrong solver may
// leave nothing of one to measure. The search goes on unaffected.
pub fn ModeSearch.measure_guesses<E>(
  edit self,
  functions: fn(Function, [F64], edit [F64]) fails E,
  count: Size,
) -> List<Pair> {
  require count <= @guess_count()

  claim structure.apply.calls.size <= basis.most_calls * count
  claim @calls.has_counted_since(old @calls)
  claim if succeeds { result.size <= count }
  claim if succeeds {
    every guess in result { not guess.is_converged and pair.was_measured_as_mode(guess) }
  }

  claim identical(self, ModeSearch { ..old self, calls: @calls })

  ranked = @ranked()
  converged = @basis.locked[..@converged().size]
  var guesses = List<Pair>()
  for done in 0..count {
    invariant guesses.size <= done and structure.apply.calls.size <= basis.most_calls * done
    invariant @calls.has_counted_since(old @calls)

    vector = if @vacancies() == 0 {
      copy @basis.locked[@goal.count - 1].pair.vector
    } else {
      @basis.vector_of(ranked[done])
    }

    measured = basis.refine(functions, edit @calls, vector, converged, guesses) else continue
    guesses.push(measured.pair)
  }

  guesses
}

// The Ritz pairs, nearest to the target first.
fn ModeSearch.ranked(self) -> List<Ritz> { @goal.ranking.best_first(@basis.ritz_pairs()) }

// The Ritz pairs for the missing places, and the best one on each side of the target.
fn ModeSearch.contenders(self) -> List<Ritz> {
  ranked = @ranked()
  var chosen = copy ranked[..@wanted_count()]
  for side in Side.all {
    best = ranked.find_where(ritz => ritz.value * side.sign() > 0.0) else continue
    if best >= @wanted_count() { chosen.push(ranked[best]) }
  }

  chosen
}

// Restarts the basis if it's full, or if it has pairs to lock.
fn ModeSearch.review(edit self) {
  claim @basis.has_locked_nothing_since(old @basis)

  var ranked = @ranked()
  @unlock_outranked(ranked.map(ritz => clear_lead / ritz.value.abs()), @goal.tolerance)

  needed = @wanted_count()
  @candidates = ranked[..needed].find_where(ritz => not @looks_converged(ritz)) else needed
  if @is_guarded and @vacancies() > 1 { @candidates = min(@candidates, @vacancies() - 1) }

  var kept = @kept_count(needed)
  if @watch_other_side(edit ranked, needed) { kept = max(kept, needed + 1) }
  if @candidates > 0 or @basis.is_full() { @restart(ranked[..kept]) }
  @schedule_review()
}

// How many Ritz pairs the next restart keeps.
fn ModeSearch.kept_count(self, needed: Int) -> Int {
  needed + (@basis.active.size - needed) * search.kept_tenths[@turn] / 10
}

fn ModeSearch.restart(edit self, kept: [Ritz]) {
  @basis.restart(kept)
  @turn = (@turn + 1) % search.kept_tenths.size
}

// Holds the last pair back for as long as the side opposite it is in doubt.
//
// If the two sides are tied, the doubt never shrinks, and that side's best pair has to converge
// instead. So this moves it up behind the needed ones, and says whether a restart has to keep it.
fn ModeSearch.watch_other_side(edit self, edit ranked: List<Ritz>, needed: Size) -> Bool {
  @narrow_doubts(ranked, ranked[needed - 1].value.abs())
  other = side_opposite(ranked[needed - 1])
  if not @is_in_doubt(other) { return false }

  rival = ranked[needed..].find_where(ritz => ritz.value * other.sign() > 0.0)
  if rival is some(at) { ranked.insert(needed, ranked.remove(needed + at)) }
  if @candidates == @vacancies() {
    if rival is not none and @looks_converged(ranked[needed]) {
      @doubts[Int(other)] = 0.0
      @rival_residual = max(@rival_residual, @goal.ranking.likely_residual(ranked[needed]))
    } else {
      @candidates -= 1
    }
  }

  rival is not none
}

fn ModeSearch.is_in_doubt(self, side: Side) -> Bool { @doubts[Int(side)] > negligible_doubt }

// The steps since the last review have magnified any hidden mode by a known factor, and the more so
// the nearer it is. Its part of the next vector is still at most 1, which limits its part of the
// start.
fn ModeSearch.narrow_doubts(edit self, ranked: [Ritz], magnitude: F64) {
  for side in Side.all {
    if not @is_in_doubt(side) { continue }
    ratio = @basis.part_ratio(ranked, side.sign() * magnitude, ranked.size - @unreviewed)

    // This is NaN or an infinity where a Ritz pair has that very value.
    doubt = @doubts[Int(side)] * ratio
    @doubts[Int(side)] = if doubt < greatest_doubt { doubt } else { greatest_doubt }
  }
}

fn ModeSearch.looks_converged(self, ritz: Ritz) -> Bool {
  @goal.ranking.looks_converged(ritz, @goal.at(@aim).locking_threshold())
}

fn ModeSearch.schedule_review(edit self) {
  @unreviewed = 0
  @review_at = @basis.active.size * 5 / 4 + @vacancies() + search.review_interval
}

// A locked pair that enough rivals beat, by more than the margin, can't stay ahead of the last
// place. The rivals are given as their distances from the target.
fn ModeSearch.unlock_outranked(edit self, rivals: [F64], margin: F64) {
  claim identical(@goal, old @goal) and @basis.locked.size <= old @basis.locked.size
  claim @basis.has_locked_nothing_since(old @basis)
  claim if @vacancies() == 1 {
    every finished in @basis.locked_pairs() {
      every rival in rivals { not (rival < @goal.distance(finished.value) - margin) }
    }
  }

  wanted = @goal
  while @basis.locked.find_max_by(held => wanted.distance(held.pair.value)) is some(worst) {
    decreases @basis.locked.size

    bar = wanted.distance(@basis.locked[worst].pair.value) - margin
    if rivals.count(rival => rival < bar) < @vacancies() { return }
    @basis.unlock(worst)
    @is_guarded = true
  }
}

fn ModeSearch.try_to_lock(edit self, take refined: MeasuredMode?) {
  require @vacancies() > 0

  claim every found in @basis.locked_pairs() {
    found.is_among(old @basis.locked_pairs())
      or ((old refined) is some(mode)
        and identical(some(found), mode.pair.converged(@goal.tolerance)))
  }

  MeasuredMode { pair: measured, stiffness_product, mass_product } = take refined else {
    @candidates = 0
    return
  }

  weight = vectors.length(mass_product)
  is_stuck = measured.residual > @goal.tolerance and not @polishing.is_improving(measured.residual)
  if is_stuck and @unlock_blockers(measured.value, stiffness_product, weight) {
    @polish(measured)
    @polishing.forget_residual()
    return
  }

  ritz = @basis.first_ritz()
  estimate = @goal.ranking.likely_residual(ritz)
  if @is_worth_polishing(measured.residual, estimate) { return @polish(measured) }
  finished = measured.converged(@goal.tolerance) else {
    @candidates = 0
    return
  }

  @unlock_outranked([@goal.distance(finished.value)], @goal.tie_margin())
  @basis.lock_refined(finished, estimate, mass_product)
  @heaviest = max(@heaviest, weight)
  @polishing.forget_residual()
  @candidates -= 1
  if @is_on_fresh_search() { @start_afresh() }
  if @vacancies() == 0 and @is_guarded { @post_lookout(ritz) }
}

// A mode may hide behind the last pair, or behind the best one on the target's other side. If the
// basis is full just after a restart, it spans the whole space, and nothing can hide.
fn ModeSearch.post_lookout(edit self, last: Ritz) {
  estimate = if @basis.is_full() {
    0.0
  } else {
    max(@goal.ranking.likely_residual(last), @rival_residual)
  }

  @lookout =
    Lookout.new([last.value, -last.value], estimate, usual_step_calls * (@steps - @reopened_at))
  @last_distance = @goal.ranking.ritz_distance(last)
}

fn ModeSearch.polish(edit self, measured: Pair) {
  // The errors that call for a polish may also have put the wrong pair last.
  if not @is_guarded and @goal.count > 1 {
    @is_guarded = true
    if @is_on_fresh_search() { return @start_afresh() }
  }

  @candidates = 0
  @polishing.record(measured.residual, @steps)
  @basis.start_from(measured.vector)
  @schedule_review()
}

fn ModeSearch.is_worth_polishing(self, residual: F64, estimate: F64) -> Bool {
  is_improving = @polishing.is_improving(residual)
  if residual <= @goal.tolerance {
    aimed = @goal.at(@aim)
    harmless = crowding.harmless_residual(aimed, estimate)
    return is_improving and crowding.crowds_later_pairs(aimed, @basis.locked, residual, harmless)
  }

  is_improving or @polishing.is_due_again(@steps)
}

// A locked pair's error leaks into a later one's residual, and is magnified by as much as its
// M * vector is longer. No threshold can allow for a light mode that hasn't been seen yet. So this
// unlocks the pairs that block one, to be found again more exactly, and says whether there were
// any.
//
// `weight` is the length of M times the later pair's vector.
fn ModeSearch.unlock_blockers(
  edit self,
  value: F64,
  stiffness_product: [F64],
  weight: F64,
) -> Bool {
  claim @basis.has_locked_nothing_since(old @basis)

  // Each time tightens the aim, so this ends when that's down to rounding.
  if @aim <= F64.epsilon() * @goal.distance(value) { return false }

  harmless = 2.0 * @goal.locking_threshold() * (weight / @heaviest)
  before = @basis.locked.size
  for at in reverse 0..before {
    invariant @basis.has_locked_nothing_since(old @basis)

    if vectors.dot(@basis.locked[at].pair.vector, stiffness_product).abs() > harmless {
      @basis.unlock(at)
    }
  }

  if @basis.locked.size == before { return false }
  @aim = min(@aim, @goal.tolerance * (weight / @heaviest)) / 10.0
  true
}
