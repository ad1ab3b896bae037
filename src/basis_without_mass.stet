// How the basis grows for `find`, where lengths and angles are the plain ones.

part of basis

// Whether a step would leave room for its next vector, or is the last that the space allows.
pub fn Basis.can_grow_without_restart(self) -> Bool {
  used = @locked.size + @active.size
  used < @dimension and min(used + 2, @dimension) <= @limit
}

// Takes one Lanczos step, with one product, and returns its work vector, for `set_next`. If the
// product fails, the step can be tried again.
pub fn Basis.grow<E>(edit self, multiply: fn([F64], edit [F64]) fails E) -> List<F64>? {
  require not @is_full()

  if @next is none {
    var drawn = List.filled(@dimension, 0.0)
    @add_noise(edit drawn)
    @next = drawn
  }

  var product = pair.apply(multiply, @next else panic("it was just drawn"))
  newest = @next.take() else panic("it was just drawn")

  var row = copy @coupling
  row.push(vectors.dot(newest, product))
  @active.push(newest)
  vectors.add_combination(edit product, row.map(weight => -weight), borrow_all(@active))
  @projection.push(row)
  @coupling = List.filled(@active.size, 0.0)

  if @locked.size + @active.size >= @dimension { return none }
  remainder = orthonormalize(edit product, locked_vectors(@locked) + borrow_all(@active))
  @coupling[@active.size - 1] = remainder
  if remainder > 0.0 { product } else { none }
}

// Makes a vector that's about to be measured perpendicular to the locked pairs, and to the guesses
// that go out with it. It nearly is already, but every restart adds a rounding error.
pub fn Basis.straighten(self, take vector: List<F64>, guesses: [Pair]) -> List<F64> {
  // If nothing were left of it, its residual would be 0, and it would pass for a converged pair.
  left = orthonormalize(edit vector, locked_vectors(@locked))
    * orthonormalize(edit vector, vectors_of(guesses))
  if not (left > 0.0) { panic("an active vector has a direction of its own") }
  vector
}

// Drops the active vectors, and adds enough noise to the next one to put every direction in it.
pub fn Basis.start_from_next_plus_noise(edit self) {
  require @locked.size < min(@dimension, @limit)

  @restart([])
  var next = @next.take() else List.filled(@dimension, 0.0)
  @add_noise(edit next)
  @next = next
}

// One draw is all but certain to do, as long as the basis doesn't span the whole space.
const max_draws = 100

// Leaves the vector of length 1, and perpendicular to the locked and active ones.
fn Basis.add_noise(edit self, edit vector: [F64]) {
  for _ in 0..max_draws {
    for edit x in vector { x += 2.0 * @rng.float() - 1.0 }
    if orthonormalize(edit vector, locked_vectors(@locked) + borrow_all(@active)) > 0.0 { return }
  }

  panic("random vectors don't all lie in a proper subspace")
}

const max_passes = 3

// Most components are this small after the Lanczos recurrence. Removing one would read a whole
// vector again, and leave a rounding error of the same size.
const negligible = 4e-16

// Makes a vector perpendicular to the others and of length 1, and returns the length of the part of
// it that was perpendicular. If that's 0, the vector is of no use.
fn orthonormalize(edit vector: [F64], others: [[F64]]) -> F64 {
  var remainder = vectors.normalize(edit vector)
  for _ in 0..max_passes {
    weights = vectors.components(vector, others)
      .map(part => if part.abs() > negligible { -part } else { 0.0 })
    if weights.all(weight => weight == 0.0) { return remainder }
    vectors.add_combination(edit vector, weights, others)
    fraction = vectors.normalize(edit vector)
    remainder *= fraction
    if fraction >= clean_fraction { return remainder }
  }

  0.0
}
