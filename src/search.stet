// Decides when to grow the basis, when to restart it and which pairs to lock. It moves one product
// at a time, so it can stop anywhere.

import ./basis { Basis, Ritz }
import ./pair { Pair }
import ./request { Request }

// The fewest steps between two reviews of a basis that has room. A review takes cubic time.
const review_interval = 20

pub type Search {
  pub readonly request: Request,
  pub readonly basis: Basis,
  pub readonly products: Int = 0,
  // How many of the first active vectors look converged, and are waiting to be measured.
  candidates: Size = 0,
  // The number of active vectors at which to look at the Ritz pairs, if the basis isn't full first.
  review_at: Int,
}

pub fn Search.new(start: [F64], request: Request) -> Search {
  request.check(start)
  Search {
    request,
    basis: Basis.new(start, min(request.limit(), start.size)),
    review_at: request.count + review_interval,
  }
}

pub fn Search.missing(self) -> Int { @request.count - @basis.locked.size }

// Makes exactly one product. If that fails, the step can be tried again.
pub fn Search.step<E>(edit self, multiply: fn([F64], edit [F64]) fails E) {
  require @missing() > 0

  @products += 1
  if @candidates > 0 {
    return @try_to_lock(Pair.measure(multiply, @basis.active[0]))
  }

  // This only happens when the candidates spanned all the space that's left, and one fell short.
  if not @basis.can_grow() { @basis.restart(@ranked()[..@basis.active.size - 1]) }

  @basis.grow(multiply)
  if not @basis.can_grow() or @basis.active.size >= @review_at { @review() }
}

// How many of the missing pairs have an approximation.
pub fn Search.guess_count(self) -> Int { min(@missing(), @basis.active.size) }

// Measures the best few approximations, with one product each. The search goes on unaffected.
pub fn Search.measure_guesses<E>(
  edit self,
  multiply: fn([F64], edit [F64]) fails E,
  count: Size,
) -> List<Pair> {
  require count <= @guess_count()

  var guesses = List<Pair>()
  for ritz in @ranked()[..count] {
    @products += 1
    guesses.push(Pair.measure(multiply, @basis.vector_of(ritz)))
  }

  guesses
}

// The Ritz pairs, most extreme first.
fn Search.ranked(self) -> List<Ritz> {
  @basis.ritz_pairs().sorted_by(ritz => -@request.end.extremity(ritz.value))
}

// Restarts the basis if it's full, or if it has pairs to lock.
fn Search.review(edit self) {
  ranked = @ranked()
  wanted = min(@missing(), ranked.size)

  // Pairs are locked from the end inward, so that an easy one can't take a harder one's place.
  threshold = locking_threshold(@request)
  @candidates = ranked[..wanted].find_where(ritz => ritz.estimate > threshold) else wanted

  // Keeping the runners-up too widens the gap that sets the speed of convergence.
  if @candidates > 0 or not @basis.can_grow() {
    @basis.restart(ranked[..wanted + (ranked.size - wanted) / 2])
  }

  @review_at = @basis.active.size * 5 / 4 + @missing() + review_interval
}

// The errors of locked pairs leak into the residuals of later ones, which can't correct them.
// Locking well inside the tolerance leaves room for all of those errors together.
fn locking_threshold(request: Request) -> F64 {
  request.tolerance / (4.0 * F64(request.count).sqrt())
}

fn Search.try_to_lock(edit self, take measured: Pair) {
  finished = measured.converged(@request.tolerance) else {
    @candidates = 0
    return
  }

  @basis.lock_first(finished)
  @candidates -= 1
}
