// The plan that both searches follow. It grows the basis a step at a time, reviews the Ritz pairs
// now and then, and measures those that look converged, to lock them. A step's outcome never
// depends on the budget, so a search can stop between any two.
//
// Lanczos iteration sees only one copy of a repeated value, and nothing that's perpendicular to its
// start. So the last pair is found by a fresh search from a random vector. If that turns up
// something better than a locked pair, the worse one is unlocked, and the last place is searched
// for again. Looking for one pair more than was asked would do as well, but that pair may lie in a
// cluster that takes far longer than the wanted ones. lookout.stet then guards against a random
// vector that had almost none of the best value.
//
// tightening.stet has the plan for a tighter tolerance. extreme_search.stet and mode_search.stet
// call the user's functions, and have just what's different about each search.

part tightening, extreme_search, mode_search

import ./basis { Basis, Ritz }
import ./crowding
import ./goal { Goal }
import ./lookout { Lookout }
import ./pair { LockedPair, MeasuredMode, Pair }
import ./polishing { Polishing }
import ./request { ModeRequest, Request }
import ./rounding { Rounding }
import ./schedule { Schedule }
import ./sides { Side, Sides }
import ./structure { Calls, Function }
import ./vectors

pub type Plan {
  pub readonly goal: Goal,
  pub readonly basis: Basis,
  // Whether the last pair has to come from a fresh search.
  is_guarded: Bool,
  // Whether the noise depends on the user's functions yet.
  is_reseeded: Bool = false,
  // How many steps have succeeded, apart from the lookout's. The count of calls is kept out of the
  // plan's reach, since pauses and failures add to that.
  steps: Int = 0,
  // How many of the first active vectors look converged, and are waiting to be measured.
  candidates: Size = 0,
  schedule: Schedule,
  polishing: Polishing = Polishing.new(),
  // It only counts while all the pairs are locked.
  lookout: Lookout = Lookout.new(),
}
  claim @basis.limit <= (@goal.basis_limit else (2 * @goal.count + 20))
  claim @basis.locked.size <= @goal.count
  claim every finished in @basis.locked {
    finished.pair.is_converged and finished.pair.residual <= @goal.tolerance
  }
  // A search only ends on a pair that beats none of the others, unless it's for the extreme pairs
  // from a trusted start.
  claim if @basis.locked.size == @goal.count
      and (@goal.ranking is :near(_) or not @goal.trusts_start) {
        every i in 0..@goal.count - 1 {
          not beats(@goal, @basis.locked[@goal.count - 1].pair.value, @basis.locked[i].pair.value)
        }
      }

// Whether a value is better than another, by more than half of the tolerance.
spec fn beats(goal: Goal, value: F64, other: F64) -> Bool {
  match goal.ranking {
    :from_end(:largest) => -value < -other - goal.tolerance / 2.0
    :from_end(:smallest) => value < other - goal.tolerance / 2.0
    :near(target) => (value - target).abs() < (other - target).abs() - goal.tolerance / 2.0
  }
}

// The goal has to come from a request that has been checked against this start.
fn Plan.new(start: [F64], goal: Goal) -> Plan {
  proved require goal.count >= 1

  Plan {
    goal,
    basis: Basis.new(start, min(goal.limit(), start.size)),
    is_guarded: not goal.trusts_start,
    schedule: Schedule.new(goal.count),
  }
}

pub fn Plan.missing(self) -> Int {
  if @vacancies() == 0 and not @lookout.is_over(@goal.tolerance) { 1 } else { @vacancies() }
}

// How many more pairs have to be locked.
fn Plan.vacancies(self) -> Int { @goal.count - @basis.locked.size }

pub fn Plan.converged(self) -> [LockedPair] { @basis.locked[..@goal.count - @missing()] }

// The pair in the last place, once all are locked.
fn Plan.last_pair(self) -> read Pair { @basis.locked[@goal.count - 1].pair }

// How many of the missing pairs have an approximation.
pub fn Plan.guess_count(self) -> Int {
  if @vacancies() == 0 { @missing() } else { @wanted_count() }
}

// How many of the Ritz pairs are wanted for locking.
fn Plan.wanted_count(self) -> Int { min(@vacancies(), @basis.active.size) }

fn Plan.ranked(self) -> List<Ritz> { @goal.ranking.best_first(@basis.ritz_pairs()) }

fn Plan.is_on_fresh_search(self) -> Bool { @is_guarded and @vacancies() == 1 }

// Noise that every search shares may have no part along a wanted vector, as when the caller has
// taken an earlier search's pairs out of the operator. So the first fresh search is given up after
// one step, which seeds the noise for all the others. This says whether to give it up now.
fn Plan.reseed_if_due(edit self) -> Bool {
  if @is_reseeded or not @is_on_fresh_search() or @basis.active.is_empty() { return false }
  @basis.reseed()
  @is_reseeded = true
  true
}

fn Plan.start_from(edit self, take vector: List<F64>) {
  @basis.start_from(vector)
  @note_new_start()
}

// This has to follow whatever drops the active vectors.
fn Plan.note_new_start(edit self) {
  @candidates = 0
  @schedule_review()
}

// A basis is only left without room when the candidates spanned all the space that's left and one
// fell short, or when the lookout has handed it over.
fn Plan.make_room(edit self) { @basis.restart(@ranked()[..@basis.active.size - 1]) }

fn Plan.count_step(edit self, added: Size) {
  @steps += 1
  @schedule.count_added(added)
}

fn Plan.is_review_due(self) -> Bool { @schedule.is_review_due(@basis.active.size) }

fn Plan.schedule_review(edit self) { @schedule.review_later(@basis.active.size, @vacancies()) }

// How many Ritz pairs the next restart keeps.
fn Plan.kept_count(self, needed: Int) -> Int { @schedule.kept_count(@basis.active.size, needed) }

fn Plan.restart(edit self, kept: [Ritz]) {
  @basis.restart(kept)
  @schedule.count_restart()
}

// Pairs are locked from the best on, so that an easy one can't take a harder one's place. They stop
// short of a last place that has to wait for a fresh search.
fn Plan.choose_candidates(edit self, ranked: [Ritz], threshold: F64) {
  places = if @is_guarded and @vacancies() > 1 { @vacancies() - 1 } else { @vacancies() }
  @candidates = @count_converged(ranked.first_items(places), threshold)
}

// How many of the Ritz pairs, from the first, look converged.
fn Plan.count_converged(self, ranked: [Ritz], threshold: F64) -> Size {
  ranked.find_where(ritz => not @goal.ranking.looks_converged(ritz, threshold)) else ranked.size
}

// Whether a polish would help a candidate that falls short of the tolerance, or that crowds later
// pairs at the tolerance that's aimed for.
fn Plan.would_polish_help(self, residual: F64, aim: Goal, harmless: F64) -> Bool {
  @polishing.is_improving(residual)
    and (residual > @goal.tolerance
      or crowding.crowds_later_pairs(aim, @basis.locked, residual, harmless))
}

fn Plan.is_polish_due_again(self, residual: F64) -> Bool {
  residual > @goal.tolerance and @polishing.is_due_again(@steps)
}

fn Plan.polish(edit self, take vector: List<F64>, residual: F64) {
  @polishing.record(residual, @steps)
  @start_from(vector)
}

// This has to follow the locking of the first candidate.
fn Plan.note_lock(edit self) {
  @polishing.forget_residual()
  @candidates -= 1
}

// How many places the locked pairs and better values may fill together. The last is kept for a
// fresh search, which a search for modes may come to need even from a trusted start.
fn Plan.quota(self) -> Int {
  if @goal.trusts_start and @goal.ranking is :from_end(_) { @goal.count } else { @goal.count - 1 }
}

// A locked pair that enough values beat, by more than the margin, has no place in the quota. The
// values are given by their distances.
fn Plan.unlock_outranked(edit self, distances: [F64], margin: F64) {
  claim identical(@goal, old @goal) and @basis.locked.size <= old @basis.locked.size
  claim @basis.has_locked_nothing_since(old @basis)
  claim if @basis.locked.size >= @quota() {
    every finished in @basis.locked {
      every distance in distances {
        not (distance < @goal.distance(finished.pair.value) - margin)
      }
    }
  }

  goal = @goal
  while @basis.locked.find_max_by(held => goal.distance(held.pair.value)) is some(worst) {
    decreases @basis.locked.size

    bar = goal.distance(@basis.locked[worst].pair.value) - margin
    if @basis.locked.size + distances.count(distance => distance < bar) <= @quota() { return }
    @basis.unlock(worst)
  }
}

// Ends a step of the lookout, which made some calls, added some active vectors and returned `next`.
fn Plan.end_lookout_step(edit self, take next: List<F64>?, added: Size, calls: Int) {
  @schedule.count_added(added)
  is_last = @lookout.spend(calls)
  if is_last or @basis.is_full() or @is_review_due() { @review_lookout() }
  @basis.set_next(next)
}

fn Plan.review_lookout(edit self) {
  if @basis.active.is_empty() { return }
  ranked = @ranked()
  @lookout.review(@basis, @goal.ranking, ranked, @schedule.unreviewed)
  if @basis.is_full() { @restart(ranked[..@kept_count(needed: 1)]) }
  @schedule_review()
}

// A Ritz value carries the errors of the projection, and of any solver, so a rival that's left at
// the lookout's end is measured. If its value does lead, the search for the last pair goes on from
// the lookout's vectors.
fn Plan.judge_rival(edit self, value: F64) {
  claim @basis.has_locked_nothing_since(old @basis)

  @lookout.set_lead(@goal.distance(@last_pair().value) - @goal.distance(value))
  if not @lookout.has_rival(@goal.tolerance) { return }
  @basis.unlock(@goal.count - 1)

  // The rival may look converged already, and only a review can make it a candidate.
  @schedule.review_after_next_step()
}
