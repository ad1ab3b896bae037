// The perpendicular vectors that the search works in, and the operator's projection on them.

part basis_with_mass

import random
import ./dense
import ./pair { MeasuredMode, Pair }
import ./structure { BadAnswer, Calls, Function }
import ./vectors

// With the active vectors as the columns of V, and apart from what lies along the locked ones,
//
//     A * V = V * projection + next * transpose(coupling)
//
// So an eigenpair of the small projection gives an approximate one of A, called a Ritz pair.
pub type Basis {
  pub readonly dimension: Size,
  pub readonly limit: Size,
  // Finished pairs. They never change, and all the other vectors are kept perpendicular to them.
  pub readonly locked: List<Pair> = [],
  // For each locked pair, what its residual would be without rounding.
  pub readonly estimates: List<F64> = [],
  pub readonly active: List<List<F64>> = [],
  // The vector to multiply next. It's none if the last product led nowhere new.
  next: List<F64>?,
  // The lower triangle.
  projection: List<List<F64>> = [],
  coupling: List<F64> = [],
  rng: random.Rng,
}
  claim @locked.size + @active.size + Int(@next is not none) <= @limit

// `weights` combine the active vectors into the pair's vector. `estimate` is what its residual
// would be without rounding, if the locked pairs were exact.
pub data Ritz { value: F64, weights: List<F64>, estimate: F64 }

// Callers often fill their starting vector from `random.new(0)`. A stream of our own keeps us from
// drawing that same vector again.
const random_stream = 0x1a2c_2050

// `start` has to be finite, and not zero.
pub fn Basis.new(start: [F64], limit: Size) -> Basis {
  require limit >= 1

  var next = copy start
  _ = vectors.normalize(edit next)
  Basis { dimension: start.size, limit, next, rng: random.stream(0, random_stream) }
}

// How many vectors it holds.
pub fn Basis.size(self) -> Int { @locked.size + @active.size + Int(@next is not none) }

// A step needs room for the vector that it multiplies and for the next, unless there can't be one.
pub fn Basis.can_grow(self) -> Bool {
  used = @locked.size + @active.size
  used < @dimension and min(used + 2, @dimension) <= @limit
}

// Takes one Lanczos step, with one product. If that fails, the step can be tried again.
pub fn Basis.grow<E>(edit self, multiply: fn([F64], edit [F64]) fails E) {
  require @can_grow()

  @set_next(@grow_active(multiply))
}

// The same, but it returns the next vector, for `set_next`. So it may fill the basis, which then
// has to be restarted first.
pub fn Basis.grow_active<E>(edit self, multiply: fn([F64], edit [F64]) fails E) -> List<F64>? {
  require not @is_full()

  if @next is none {
    var drawn = List.filled(@dimension, 0.0)
    @add_noise(edit drawn)
    @next = drawn
  }

  var product = pair.apply(multiply, @next else panic("it was just drawn"))
  newest = @next.take() else panic("it was just drawn")

  var row = copy @coupling
  row.push(vectors.dot(newest, product))
  @active.push(newest)
  vectors.add_combination(edit product, row.map(weight => -weight), borrow_all(@active))
  @projection.push(row)
  @coupling = List.filled(@active.size, 0.0)

  if @locked.size + @active.size >= @dimension { return none }
  remainder = orthonormalize(edit product, @locked, @active)
  @coupling[@active.size - 1] = remainder
  if remainder > 0.0 { product } else { none }
}

// They're in no particular order.
pub fn Basis.ritz_pairs(self) -> List<Ritz> {
  dense.eigenpairs(@projection).map(found => {
    estimate = vectors.dot(@coupling, found.vector).abs()
    Ritz { value: found.value, weights: found.vector, estimate }
  })
}

// Just after a restart, this is the Ritz pair that the first active vector belongs to.
pub fn Basis.first_ritz(self) -> Ritz {
  weights = List.filled_by(@active.size, i => F64(Int(i == 0)))
  Ritz { value: @projection[0][0], weights, estimate: @coupling[0].abs() }
}

pub fn Basis.vector_of(self, ritz: Ritz) -> List<F64> {
  var vector = List.filled(@dimension, 0.0)
  vectors.add_combination(edit vector, ritz.weights, borrow_all(@active))
  vector
}

// Makes a vector that's about to be measured perpendicular to the locked pairs, and to the guesses
// that go out with it. It nearly is already, but every restart adds a rounding error.
pub fn Basis.straighten(self, take vector: List<F64>, guesses: [Pair]) -> List<F64> {
  // If nothing were left of it, its residual would be 0, and it would pass for a converged pair.
  left = orthonormalize(edit vector, @locked, []) * orthonormalize(edit vector, guesses, [])
  if not (left > 0.0) { panic("an active vector has a direction of its own") }
  vector
}

// A thick restart: the active vectors become those of the given Ritz pairs, in order.
pub fn Basis.restart(edit self, kept: [Ritz]) {
  require kept.size <= @active.size

  vectors.recombine(edit @active, kept.map(ritz => ritz.weights))
  @active.truncate(kept.size)
  @coupling = kept.map(ritz => vectors.dot(@coupling, ritz.weights))
  @projection = List.filled_by(kept.size, i => List.filled(i, 0.0) + [kept[i].value])
}

// Replaces the first active vector by the pair that was measured from it, just after a restart.
pub fn Basis.lock_first(edit self, take finished: Pair, estimate: F64) {
  require @active.size >= 1

  _ = @active.remove(0)
  _ = @coupling.remove(0)
  _ = @projection.remove(0)
  for edit row in @projection { _ = row.remove(0) }
  @locked.push(finished)
  @estimates.push(estimate)
}

// Gives a locked pair's direction back to the search.
pub fn Basis.unlock(edit self, at: Size) {
  _ = @locked.remove(at)
  _ = @estimates.remove(at)
}

// Unlocks the pairs from `first` on, and returns one vector to start again from. They can't simply
// rejoin the active vectors, since locking dropped their part of the equation above Basis.
//
// So that no work is thrown away, the vector is a blend of those pairs and the guesses. A guess is
// scaled down until its error is no greater than theirs, or than `harmless`. The weights are
// uneven, since equal ones could cancel a direction that two nearly tied pairs share.
pub fn Basis.unlock_from(
  edit self,
  first: Size,
  guesses: [Ritz],
  harmless: F64,
  residual_of: pure fn(Ritz) -> F64,
) -> List<F64> {
  require first < @locked.size

  @estimates.truncate(first)
  var blend = List.filled(@dimension, 0.0), allowed = harmless
  for unlocked in @locked.split_off(first) {
    vectors.add_multiple(edit blend, 1.0 + @rng.float(), unlocked.vector)
    allowed = max(allowed, unlocked.residual)
  }

  var weights = List.filled(@active.size, 0.0)
  for ritz in guesses {
    residual = residual_of(ritz)
    scale = if residual > allowed { allowed / residual } else { 1.0 }
    vectors.add_multiple(edit weights, scale * (1.0 + @rng.float()), ritz.weights)
  }

  vectors.add_combination(edit blend, weights, borrow_all(@active))

  // Just after a polish, the next vector is the only approximation.
  if @active.is_empty() and @next is some(next) { vectors.add_multiple(edit blend, 1.0, next) }
  blend
}

// Makes all later noise depend on every bit of the next vector, and so on the last product.
pub fn Basis.reseed(edit self) {
  next = @next else return
  for x in next { @rng = random.new(@rng.next() ^ x.bits()) }
}

// Drops the active vectors, and adds enough noise to the next one to put every direction in it.
pub fn Basis.start_afresh(edit self) {
  require @locked.size < min(@dimension, @limit)

  @restart([])
  var next = @next.take() else List.filled(@dimension, 0.0)
  @add_noise(edit next)
  @next = next
}

// Drops the active vectors, and starts again from the first of them. That sheds the rounding errors
// that restarts have left in the projection.
pub fn Basis.start_from_first(edit self) {
  require @active.size >= 1

  first = @active.remove(0)
  @restart([])
  @next = @straighten(first, [])
}

// One draw is all but certain to do, as long as the basis doesn't span the whole space.
const max_draws = 100

// Leaves the vector of length 1, and perpendicular to the locked and active ones.
fn Basis.add_noise(edit self, edit vector: [F64]) {
  for _ in 0..max_draws {
    for edit x in vector { x += 2.0 * @rng.float() - 1.0 }
    if orthonormalize(edit vector, @locked, @active) > 0.0 { return }
  }

  panic("random vectors don't all lie in a proper subspace")
}

// A pass that leaves this much of a vector has left it perpendicular, to within rounding.
const clean_fraction = 0.7
const max_passes = 3

// Most components are this small after the Lanczos recurrence. Removing one would read a whole
// vector again, and leave a rounding error of the same size.
const negligible = 4e-16

// Makes a vector perpendicular to the others and of length 1, and returns the length of the part of
// it that was perpendicular. If that's 0, the vector is of no use.
fn orthonormalize(edit vector: [F64], pairs: [Pair], active: [List<F64>]) -> F64 {
  others = vectors_of(pairs) + borrow_all(active)
  var remainder = vectors.normalize(edit vector)
  for _ in 0..max_passes {
    weights = vectors.components(vector, others)
      .map(part => if part.abs() > negligible { -part } else { 0.0 })
    if weights.all(weight => weight == 0.0) { return remainder }
    vectors.add_combination(edit vector, weights, others)
    fraction = vectors.normalize(edit vector)
    remainder *= fraction
    if fraction >= clean_fraction { return remainder }
  }

  0.0
}

fn borrow_all(lists: [List<F64>]) -> List<[F64]> { lists.map(list => list[..]) }
