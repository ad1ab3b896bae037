// The search for a structure's modes. It has the plan of search.stet, but a Ritz value here stands
// for 1 / (value - target), so the wanted ones are those of the largest magnitude. It moves a few
// calls at a time, and a step's outcome never depends on the budget, so it can stop between any
// two.

import ./basis { Basis, Ritz }
import ./pair { MeasuredMode, Pair }
import ./request { ModeRequest }
import ./search
import ./structure { Calls, Function }

// A Ritz value carries the solver's errors, so it has to be this many times nearer than a locked
// pair to unlock it. A measured value settles the closer cases.
const clear_lead = 1.001

pub type ModeSearch {
  pub readonly request: ModeRequest,
  pub readonly basis: Basis,
  pub readonly calls: Calls = Calls {},
  // How many of the first active vectors look converged, and are waiting to be measured.
  candidates: Size = 0,
  // The number of active vectors at which to look at the Ritz pairs, if the basis isn't full first.
  review_at: Int,
  // Which of `kept_tenths` the next restart uses.
  turn: Size = 0,
  // Whether the last pair has to come from a fresh search. Even a trusted start needs one after it
  // has led to a pair that was then given up, since nothing else would bring that direction back.
  is_guarded: Bool,
  // Whether the noise depends on the structure yet.
  is_reseeded: Bool = false,
}

pub fn ModeSearch.new(start: [F64], request: ModeRequest) -> ModeSearch {
  request.check(start)
  var made = ModeSearch {
    request,
    basis: Basis.new(start, min(request.plain().limit(), start.size)),
    review_at: request.count + search.review_interval,
    is_guarded: not request.trusts_start,
  }

  if made.is_on_fresh_search() { made.start_afresh() }
  made
}

pub fn ModeSearch.missing(self) -> Int { @request.count - @basis.locked.size }

fn ModeSearch.is_on_fresh_search(self) -> Bool { @is_guarded and @missing() == 1 }

fn ModeSearch.start_afresh(edit self) {
  @basis.start_from(none)
  @candidates = 0
  @schedule_review()
}

// As in search.stet, the first fresh search is given up after one step, which seeds the others.
fn ModeSearch.reseed(edit self) {
  @basis.reseed()
  @is_reseeded = true
  @start_afresh()
}

// Makes up to `most_calls` calls. If one fails, the step can be tried again.
pub fn ModeSearch.step<E>(edit self, functions: fn(Function, [F64], edit [F64]) fails E) {
  require @missing() > 0

  if @candidates > 0 {
    return @try_to_lock(@basis.refine(functions, edit @calls, @basis.active[0], []))
  }

  if not @is_reseeded and @is_on_fresh_search() and not @basis.active.is_empty() { @reseed() }

  // This only happens when the candidates spanned all the space that's left, and one fell short.
  if @basis.is_full() { @basis.restart(@ranked()[..@basis.active.size - 1]) }

  next = @basis.grow_with_mass(functions, edit @calls)
  if @basis.is_full() or @basis.active.size >= @review_at { @review() }
  @basis.set_next(next)
}

// How many of the missing pairs have an approximation.
pub fn ModeSearch.guess_count(self) -> Int { min(@missing(), @basis.active.size) }

// Measures the best few approximations, with up to `most_calls` calls each. A wrong solver may
// leave nothing of one to measure. The search goes on unaffected.
pub fn ModeSearch.measure_guesses<E>(
  edit self,
  functions: fn(Function, [F64], edit [F64]) fails E,
  count: Size,
) -> List<Pair> {
  require count <= @guess_count()

  var guesses = List<Pair>()
  for ritz in @ranked()[..count] {
    measured = @basis.refine(functions, edit @calls, @basis.vector_of(ritz), guesses) else continue
    guesses.push(measured.pair)
  }

  guesses
}

// The Ritz pairs, nearest to the target first.
fn ModeSearch.ranked(self) -> List<Ritz> {
  @basis.ritz_pairs().sorted_by(ritz => -ritz.value.abs())
}

// Restarts the basis if it's full, or if it has pairs to lock.
fn ModeSearch.review(edit self) {
  ranked = @ranked()
  @unlock_outranked(ranked.map(ritz => clear_lead / ritz.value.abs()), @request.tolerance)

  needed = @guess_count()
  lockable = if @is_guarded and @missing() > 1 { min(@missing() - 1, needed) } else { needed }
  @candidates = ranked[..lockable].find_where(ritz => not @looks_converged(ritz)) else lockable

  if @candidates > 0 or @basis.is_full() {
    @basis.restart(ranked[..needed + (ranked.size - needed) * search.kept_tenths[@turn] / 10])
    @turn = (@turn + 1) % search.kept_tenths.size
  }

  @schedule_review()
}

// Once it's refined, a Ritz pair's residual is about its estimate over its value squared.
fn ModeSearch.looks_converged(self, ritz: Ritz) -> Bool {
  magnitude = ritz.value.abs()
  ritz.estimate <= magnitude * (search.locking_threshold(@request.plain()) * magnitude)
}

fn ModeSearch.schedule_review(edit self) {
  @review_at = @basis.active.size * 5 / 4 + @missing() + search.review_interval
}

// A locked pair that enough rivals beat, by more than the margin, can't stay ahead of the last
// place. The rivals are given as their distances from the target.
fn ModeSearch.unlock_outranked(edit self, rivals: [F64], margin: F64) {
  wanted = @request
  while @basis.locked.find_max_by(finished => wanted.distance(finished.value)) is some(worst) {
    decreases @basis.locked.size

    bar = wanted.distance(@basis.locked[worst].value) - margin
    if rivals.count(rival => rival < bar) < @missing() { return }
    @basis.unlock(worst)
    @is_guarded = true
  }
}

fn ModeSearch.try_to_lock(edit self, take refined: MeasuredMode?) {
  require @missing() > 0

  MeasuredMode { pair: measured, mass_product } = take refined else {
    @candidates = 0
    return
  }

  finished = measured.converged(@request.tolerance) else {
    @candidates = 0
    return
  }

  @unlock_outranked([@request.distance(finished.value)], search.tie_margin(@request.plain()))
  @basis.lock_refined(finished, mass_product)
  @candidates -= 1
  if @is_on_fresh_search() { @start_afresh() }
}
