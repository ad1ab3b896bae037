// Arithmetic on the long vectors, where nearly all of the package's time goes.

import math { ExactSum }

// The loops take the vectors a stripe at a time, so that the stripe that they use again stays in
// the cache. The stripes' sums are added exactly, so rounding errors don't grow with the size.
const stripe_size = 512

// Between these, a sum of squares has neither overflowed nor lost digits to underflow.
const least_safe_squares = 1e-280
const most_safe_squares = 1e280

pub simd fn dot(a: [F64], b: [F64]) -> F64 {
  require a.size == b.size

  var total = ExactSum.new()
  for from in 0..a.size by stripe_size {
    to = min(from + stripe_size, a.size)
    total.add(math.dot(a[from..to], b[from..to]))
  }

  total.value()
}

// The Euclidean length, at any scale. A plain sum of squares would call a residual of 1e-200 zero.
// The result isn't finite if an item isn't.
pub fn length(vector: [F64]) -> F64 {
  squares = dot(vector, vector)
  if squares.is_nan() or least_safe_squares <= squares <= most_safe_squares {
    return squares.sqrt()
  }

  largest = largest_magnitude(vector)
  if largest == 0.0 { return 0.0 }

  var total = ExactSum.new()
  for stripe in vector.chunks(stripe_size) {
    total.add(math.sum_of(stripe, x => (x / largest) * (x / largest)))
  }

  largest * total.value().sqrt()
}

// This leaves room for the sums of products that a search forms.
const longest_answer = 1e300

// Whether a search can use an answer from one of the user's functions.
pub fn is_workable(answer: [F64]) -> Bool { length(answer) <= longest_answer }

pub fn largest_magnitude(vector: [F64]) -> F64 {
  var largest = 0.0
  for x in vector { largest = max(largest, x.abs()) }
  largest
}

// Multiplying by the reciprocal would overflow for the tiniest divisors.
pub simd fn divide(edit vector: [F64], divisor: F64) {
  for edit x in vector { x /= divisor }
}

// Scales a vector to length 1, unless it's zero, and returns the length that it had.
pub fn normalize(edit vector: [F64]) -> F64 {
  before = length(vector)
  if F64.smallest_normal() <= before < F64.infinity() {
    divide(edit vector, before)
  } else if before > 0.0 {
    // This length has overflowed or lost digits, so it's taken again at a better scale.
    divide(edit vector, largest_magnitude(vector))
    divide(edit vector, length(vector))
  }

  before
}

pub simd fn add_multiple(edit target: [F64], weight: F64, vector: [F64]) {
  require target.size == vector.size

  claim every i in 0..target.size { identical(target[i], (old target)[i] + weight * vector[i]) }

  for i in 0..target.size { target[i] += weight * vector[i] }
}

// How many items of a combination are summed in registers at once.
const lanes = 32

// The target's dot product with each of the directions.
pub simd fn components(target: [F64], directions: [[F64]]) -> List<F64> {
  var totals = List.filled(directions.size, ExactSum.new())
  for from in 0..target.size by stripe_size {
    to = min(from + stripe_size, target.size)
    for i, direction in directions {
      totals[i].add(math.dot(target[from..to], direction[from..to]))
    }
  }

  totals.map(total => total.value())
}

// Adds weights[i] * vectors[i] to the target, for each i. A vector with no weight isn't read.
pub simd fn add_combination(edit target: [F64], weights: [F64], vectors: [[F64]]) {
  require weights.size == vectors.size

  for from in 0..target.size by stripe_size {
    to = min(from + stripe_size, target.size)
    for i, weight in weights {
      if weight != 0.0 {
        add_multiple(edit target[from..to], weight, vectors[i][from..to])
      }
    }
  }
}

// Overwrites vectors[i] with the combination of all the vectors that weights[i] gives. The old
// vectors and the new ones are never in memory together.
pub simd fn recombine(edit vectors: [List<F64>], weights: [List<F64>]) {
  require weights.size <= vectors.size

  size = vectors.first()?.size else return
  var originals = List.filled(vectors.size, [0.0; lanes])
  for from in 0..size by lanes {
    to = min(from + lanes, size)
    for j, vector in vectors { originals[j][..to - from].copy_from(vector[from..to]) }
    for i, row in weights {
      var sums = [0.0; lanes]
      for j, weight in row {
        for k in 0..lanes { sums[k] += weight * originals[j][k] }
      }

      vectors[i][from..to].copy_from(sums[..to - from])
    }
  }
}
