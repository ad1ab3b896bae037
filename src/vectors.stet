// Arithmetic on the long vectors, where nearly all of the package's time goes.

import math

// Between these, a sum of squares has neither overflowed nor lost digits to underflow.
const least_safe_squares = 1e-280
const most_safe_squares = 1e280

pub simd fn dot(a: [F64], b: [F64]) -> F64 {
  require a.size == b.size

  math.dot(a, b)
}

// The Euclidean length, at any scale. A plain sum of squares would call a residual of 1e-200 zero.
// The result isn't finite if an item isn't.
pub fn length(vector: [F64]) -> F64 {
  squares = dot(vector, vector)
  if squares.is_nan() or least_safe_squares <= squares <= most_safe_squares {
    return squares.sqrt()
  }

  largest = largest_magnitude(vector)
  if largest == 0.0 { return 0.0 }
  largest * math.sum_of(vector, x => (x / largest) * (x / largest)).sqrt()
}

pub fn largest_magnitude(vector: [F64]) -> F64 {
  var largest = 0.0
  for x in vector { largest = max(largest, x.abs()) }
  largest
}

// Multiplying by the reciprocal would overflow for the tiniest divisors.
pub simd fn divide(edit vector: [F64], divisor: F64) {
  for edit x in vector { x /= divisor }
}

// Scales a vector to length 1, unless it's zero, and returns the length that it had.
pub fn normalize(edit vector: [F64]) -> F64 {
  before = length(vector)
  if before > 0.0 { divide(edit vector, before) }
  before
}

pub simd fn add_multiple(edit target: [F64], weight: F64, vector: [F64]) {
  require target.size == vector.size

  for i in 0..target.size { target[i] += weight * vector[i] }
}

// Makes the target perpendicular to a vector of length 1.
pub fn remove_component(edit target: [F64], direction: [F64]) {
  add_multiple(edit target, -dot(target, direction), direction)
}

// Adds weights[i] * vectors[i] to the target, for each i.
pub fn add_combination(edit target: [F64], weights: [F64], vectors: [List<F64>]) {
  require weights.size == vectors.size

  for i, weight in weights {
    if weight != 0.0 { add_multiple(edit target, weight, vectors[i]) }
  }
}

// How many items of each vector `recombine` works on at a time, so that they stay in the cache.
const stripe_size = 256

// Overwrites vectors[i] with the combination of all the vectors that weights[i] gives. It goes a
// stripe at a time, so the old vectors and the new ones are never in memory together.
pub fn recombine(edit vectors: [List<F64>], weights: [List<F64>]) {
  require weights.size <= vectors.size

  size = vectors.first()?.size else return
  var stripes = List.filled(weights.size, [0.0; stripe_size])
  for from in 0..size by stripe_size {
    to = min(from + stripe_size, size)
    for i, row in weights {
      stripes[i].fill(0.0)
      for j, weight in row {
        add_multiple(edit stripes[i][..to - from], weight, vectors[j][from..to])
      }
    }

    for i, stripe in stripes { vectors[i][from..to].copy_from(stripe[..to - from]) }
  }
}
