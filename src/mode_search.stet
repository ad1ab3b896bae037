// The search for a structure's modes. It has the plan of search.stet, but a Ritz value here stands
// for 1 / (value - target), so the wanted ones are those of the largest magnitude. It moves a few
// calls at a time, and a step's outcome never depends on the budget, so it can stop between any
// two.

import ./basis { Basis, Ritz }
import ./pair { MeasuredMode, Pair }
import ./request { ModeRequest }
import ./search
import ./structure { Calls, Function }

pub type ModeSearch {
  pub readonly request: ModeRequest,
  pub readonly basis: Basis,
  pub readonly calls: Calls = Calls {},
  // How many of the first active vectors look converged, and are waiting to be measured.
  candidates: Size = 0,
  // The number of active vectors at which to look at the Ritz pairs, if the basis isn't full first.
  review_at: Int,
  // Which of `kept_tenths` the next restart uses.
  turn: Size = 0,
}

pub fn ModeSearch.new(start: [F64], request: ModeRequest) -> ModeSearch {
  request.check(start)
  ModeSearch {
    request,
    basis: Basis.new(start, min(request.plain().limit(), start.size)),
    review_at: request.count + search.review_interval,
  }
}

pub fn ModeSearch.missing(self) -> Int { @request.count - @basis.locked.size }

// Makes up to `most_calls` calls. If one fails, the step can be tried again.
pub fn ModeSearch.step<E>(edit self, functions: fn(Function, [F64], edit [F64]) fails E) {
  require @missing() > 0

  if @candidates > 0 {
    return @try_to_lock(@basis.refine(functions, edit @calls, @basis.active[0], []))
  }

  // This only happens when the candidates spanned all the space that's left, and one fell short.
  if @basis.is_full() { @basis.restart(@ranked()[..@basis.active.size - 1]) }

  next = @basis.grow_with_mass(functions, edit @calls)
  if @basis.is_full() or @basis.active.size >= @review_at { @review() }
  @basis.set_next(next)
}

// How many of the missing pairs have an approximation.
pub fn ModeSearch.guess_count(self) -> Int { min(@missing(), @basis.active.size) }

// Measures the best few approximations, with up to `most_calls` calls each. A wrong solver may
// leave nothing of one to measure. The search goes on unaffected.
pub fn ModeSearch.measure_guesses<E>(
  edit self,
  functions: fn(Function, [F64], edit [F64]) fails E,
  count: Size,
) -> List<Pair> {
  require count <= @guess_count()

  var guesses = List<Pair>()
  for ritz in @ranked()[..count] {
    measured = @basis.refine(functions, edit @calls, @basis.vector_of(ritz), guesses) else continue
    guesses.push(measured.pair)
  }

  guesses
}

// The Ritz pairs, nearest to the target first.
fn ModeSearch.ranked(self) -> List<Ritz> {
  @basis.ritz_pairs().sorted_by(ritz => -ritz.value.abs())
}

// Restarts the basis if it's full, or if it has pairs to lock.
fn ModeSearch.review(edit self) {
  ranked = @ranked()
  needed = @guess_count()
  @candidates = ranked[..needed].find_where(ritz => not @looks_converged(ritz)) else needed

  if @candidates > 0 or @basis.is_full() {
    @basis.restart(ranked[..needed + (ranked.size - needed) * search.kept_tenths[@turn] / 10])
    @turn = (@turn + 1) % search.kept_tenths.size
  }

  @schedule_review()
}

// Once it's refined, a Ritz pair's residual is about its estimate over its value squared.
fn ModeSearch.looks_converged(self, ritz: Ritz) -> Bool {
  magnitude = ritz.value.abs()
  ritz.estimate <= magnitude * (search.locking_threshold(@request.plain()) * magnitude)
}

fn ModeSearch.schedule_review(edit self) {
  @review_at = @basis.active.size * 5 / 4 + @missing() + search.review_interval
}

fn ModeSearch.try_to_lock(edit self, take refined: MeasuredMode?) {
  require @missing() > 0

  MeasuredMode { pair: measured, mass_product } = take refined else {
    @candidates = 0
    return
  }

  finished = measured.converged(@request.tolerance) else {
    @candidates = 0
    return
  }

  @basis.lock_refined(finished, mass_product)
  @candidates -= 1
}
