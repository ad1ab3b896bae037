// The perpendicular vectors that the search works in, and the operator's projection on them.
//
// This file has what both searches need. What takes a length or an angle is in a part:
// basis_without_mass.stet for `find`, and basis_with_mass.stet for modes.

part basis_without_mass, basis_with_mass

import random
import ./dense
import ./pair { LockedPair, MeasuredMode, Pair }
import ./ranking { Ranking }
import ./structure { BadAnswer, Calls, Function }
import ./vectors

// With the active vectors as the columns of V, and apart from what lies along the locked ones,
//
//     A * V = V * projection + next * transpose(coupling)
//
// So an eigenpair of the small projection gives an approximate one of A, called a Ritz pair.
pub type Basis {
  pub readonly dimension: Size,
  pub readonly limit: Size,
  // Finished pairs. They never change, and all the other vectors are kept perpendicular to them.
  pub readonly locked: List<LockedPair> = [],
  pub readonly active: List<List<F64>> = [],
  // The vector to multiply next. It's none if the last product led nowhere new.
  next: List<F64>?,
  // The lower triangle.
  projection: List<List<F64>> = [],
  coupling: List<F64> = [],
  rng: random.Rng,
}
  claim @locked.size + @active.size + Int(@next is not none) <= @limit

// `weights` combine the active vectors into the pair's vector. `estimate` is what its residual
// would be without rounding, if the locked pairs were exact.
pub data Ritz { value: F64, weights: List<F64>, estimate: F64 }

// Callers often fill their starting vector from `random.new(0)`. A stream of our own keeps us from
// drawing that same vector again.
const random_stream = 0x1a2c_2050

// `start` has to be finite, and not zero.
pub fn Basis.new(start: [F64], limit: Size) -> Basis {
  require limit >= 1

  var next = copy start
  _ = vectors.normalize(edit next)
  Basis { dimension: start.size, limit, next, rng: random.stream(0, random_stream) }
}

// How many vectors it holds.
pub fn Basis.size(self) -> Int { @locked.size + @active.size + Int(@next is not none) }

pub spec fn Basis.locked_pairs(self) -> [Pair] { @locked.map(held => held.pair) }

pub spec fn Basis.has_locked_nothing_since(self, before: Basis) -> Bool {
  every finished in @locked_pairs() { finished.is_among(before.locked_pairs()) }
}

// Whether the locked and active vectors leave no room for a next one.
pub fn Basis.is_full(self) -> Bool { @locked.size + @active.size >= min(@dimension, @limit) }

// Ends a step, with the vector that `grow` or `grow_with_mass` returned. If the step has filled the
// basis, it has to be restarted first.
pub fn Basis.set_next(edit self, take next: List<F64>?) {
  require next is none or not @is_full()

  @next = next
}

// They're in no particular order.
pub fn Basis.ritz_pairs(self) -> List<Ritz> {
  dense.eigenpairs(@projection).map(found => {
    estimate = vectors.dot(@coupling, found.vector).abs()
    Ritz { value: found.value, weights: found.vector, estimate }
  })
}

// Just after a restart, this is the Ritz pair that the first active vector belongs to.
pub fn Basis.first_ritz(self) -> Ritz {
  weights = List.filled_by(@active.size, i => F64(Int(i == 0)))
  Ritz { value: @projection[0][0], weights, estimate: @coupling[0].abs() }
}

pub fn Basis.vector_of(self, ritz: Ritz) -> List<F64> {
  var vector = List.filled(@dimension, 0.0)
  vectors.add_combination(edit vector, ritz.weights, borrow_all(@active))
  vector
}

// For an eigenvector of A with the given value, this is its part along one of the active vectors
// over its part along the next vector. The equation above Basis fixes that, whether or not there is
// such an eigenvector. `ritz_pairs` has to be all of them.
pub fn Basis.part_ratio(self, ritz_pairs: [Ritz], value: F64, at: Size) -> F64 {
  ritz_pairs
    .filter(ritz => ritz.estimate > 0.0)
    .sum(ritz => ritz.weights[at] * vectors.dot(@coupling, ritz.weights) / (value - ritz.value))
    .abs()
}

// A thick restart: the active vectors become those of the given Ritz pairs, in order.
pub fn Basis.restart(edit self, kept: [Ritz]) {
  require kept.size <= @active.size

  vectors.recombine(edit @active, kept.map(ritz => ritz.weights))
  @active.truncate(kept.size)
  @coupling = kept.map(ritz => vectors.dot(@coupling, ritz.weights))
  @projection = List.filled_by(kept.size, i => List.filled(i, 0.0) + [kept[i].value])
}

// Drops the active vectors, and makes the given one the next.
pub fn Basis.start_from(edit self, take vector: List<F64>) {
  @restart([])
  @set_next(vector)
}

// Drops the active vectors and the next one, so that the next step draws noise.
pub fn Basis.start_from_noise(edit self) {
  @restart([])
  @next = none
}

// Replaces the first active vector by the pair that was measured from it, just after a restart.
pub fn Basis.lock_first(edit self, take finished: Pair, estimate: F64) {
  require @active.size >= 1

  claim identical(@locked, old @locked + [LockedPair { pair: old finished, estimate }])

  _ = @active.remove(0)
  _ = @coupling.remove(0)
  _ = @projection.remove(0)
  for edit row in @projection { _ = row.remove(0) }
  @locked.push(LockedPair { pair: finished, estimate })
}

// Gives a locked pair's direction back to the search.
pub fn Basis.unlock(edit self, at: Size) { _ = @locked.remove(at) }

// Unlocks the pairs from `first` on, and returns one vector to start again from. They can't simply
// rejoin the active vectors, since locking dropped their part of the equation above Basis.
//
// So that no work is thrown away, the vector is a blend of those pairs and the guesses. A guess is
// scaled down until its error is no greater than theirs, or than `harmless`. The weights are
// uneven, since equal ones could cancel a direction that two nearly tied pairs share.
pub fn Basis.unlock_from(
  edit self,
  first: Size,
  guesses: [Ritz],
  harmless: F64,
  ranking: Ranking,
) -> List<F64> {
  require first < @locked.size

  var blend = List.filled(@dimension, 0.0), allowed = harmless
  for unlocked in @locked.split_off(first) {
    vectors.add_multiple(edit blend, 1.0 + @rng.float(), unlocked.pair.vector)
    allowed = max(allowed, unlocked.pair.residual)
  }

  var weights = List.filled(@active.size, 0.0)
  for ritz in guesses {
    residual = ranking.likely_residual(ritz)
    scale = if residual > allowed { allowed / residual } else { 1.0 }
    vectors.add_multiple(edit weights, scale * (1.0 + @rng.float()), ritz.weights)
  }

  vectors.add_combination(edit blend, weights, borrow_all(@active))

  // Just after a polish, the next vector is the only approximation.
  if @active.is_empty() and @next is some(next) { vectors.add_multiple(edit blend, 1.0, next) }
  blend
}

// Makes all later noise depend on every bit of the next vector, and so on the last product.
pub fn Basis.reseed(edit self) {
  next = @next else return
  for x in next { @rng = random.new(@rng.next() ^ x.bits()) }
}

// A pass that leaves this much of a vector has left it perpendicular, to within rounding.
const clean_fraction = 0.7

fn locked_vectors(locked: [LockedPair]) -> List<[F64]> { locked.map(held => held.pair.vector[..]) }

fn vectors_of(pairs: [Pair]) -> List<[F64]> { pairs.map(found => found.vector[..]) }

fn borrow_all(lists: [List<F64>]) -> List<[F64]> { lists.map(list => list[..]) }
