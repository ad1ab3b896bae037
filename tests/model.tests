// Plain matrices with known spectra, and checks that use nothing of the package's arithmetic.

import lanczos { End, Pair, Request, Solution }
import math { pi }
import random
import ./arithmetic { dot }

pub data Matrix { form: Form, spectrum: List<F64> }

// Only `rows` takes room for every item, so the others can be long.
pub type Form =
  | rows(List<List<F64>>)
  | diagonal
  | chain                 // It has 2 on the diagonal, and -1 beside it.
  | reflected(List<F64>)  // The diagonal, seen in a mirror that has this normal.

pub fn Matrix.multiply(self, x: [F64], edit y: [F64]) {
  match @form {
    :rows(rows) => for i, row in rows { y[i] = dot(row, x) }
    :diagonal => for i, value in @spectrum { y[i] = value * x[i] }
    :chain => for i, item in x {
      y[i] = 2.0 * item - (x.get(i - 1) else 0.0) - (x.get(i + 1) else 0.0)
    }
    :reflected(normal) => {
      y.copy_from(x)
      reflect(edit y, normal)
      for i, value in @spectrum { y[i] *= value }
      reflect(edit y, normal)
    }
  }
}

fn reflect(edit vector: [F64], normal: [F64]) {
  weight = 2.0 * dot(normal, vector) / dot(normal, normal)
  for i, x in normal { vector[i] -= weight * x }
}

pub fn Matrix.diagonal(spectrum: [F64]) -> Matrix { Matrix { form: :diagonal, spectrum } }

// Every eigenvector has a part in every row.
pub fn Matrix.reflected(spectrum: [F64]) -> Matrix {
  Matrix { form: :reflected(random_vector(spectrum.size, 1000)), spectrum }
}

// A dense matrix with the given eigenvalues, whose eigenvectors are those of a random reflection.
pub fn Matrix.with_spectrum(spectrum: [F64], seed: u32) -> Matrix {
  size = spectrum.size
  normal = random_vector(size, Int(seed) + 1000)
  squares = dot(normal, normal)
  axes = square(size, (i, j) => F64(Int(i == j)) - 2.0 * normal[i] * normal[j] / squares)
  scaled = square(size, (i, j) => axes[i][j] * spectrum[j])
  rows = square(size, (i, j) => dot(scaled[max(i, j)], axes[min(i, j)]))
  Matrix { form: :rows(rows), spectrum }
}

// Equal masses in a row, joined by springs and fixed at both ends.
pub fn Matrix.chain(size: Size) -> Matrix {
  spectrum = List.filled_by(size, k => 2.0 - 2.0 * (pi * F64(k + 1) / F64(size + 1)).cos())
  Matrix { form: :chain, spectrum }
}

// The Laplacian of a graph that's made of separate rings. It has a 0 for each ring, and nearly all
// of its other values come twice in each.
pub fn Matrix.rings(count: Size, ring_size: Size) -> Matrix {
  rows = square(count * ring_size, (i, j) => {
    are_joined = i / ring_size == j / ring_size and [1, ring_size - 1].has((i - j).abs())
    if i == j { 2.0 } else { -F64(Int(are_joined)) }
  })

  spectrum = List.filled_by(rows.size, k => 2.0 - 2.0 * (2.0 * pi * F64(k) / F64(ring_size)).cos())
  Matrix { form: :rows(rows), spectrum }
}

// Moves the values of pairs that have been found to 0, as a user does to search for the next ones.
pub fn Matrix.deflated(self, pairs: [Pair]) -> Matrix {
  size = @spectrum.size
  var rows = square(size, (_, _) => 0.0), spectrum = copy @spectrum
  for i in 0..size {
    @multiply(List.filled_by(size, j => F64(Int(i == j))), edit rows[i])
  }

  for pair in pairs {
    rows = square(size, (i, j) => rows[i][j] - pair.value * pair.vector[i] * pair.vector[j])
    at = spectrum.find_min_by(value => (value - pair.value).abs()) else panic("it has values")
    spectrum[at] = 0.0
  }

  Matrix { form: :rows(rows), spectrum }
}

pub fn random_vector(size: Size, seed: Int) -> List<F64> {
  var rng = random.new(seed)
  List.filled_by(size, _ => rng.normal())
}

fn square(size: Size, item: fn(Int, Int) -> F64) -> List<List<F64>> {
  List.filled_by(size, i => List.filled_by(size, j => item(i, j)))
}

fn Matrix.scale(self) -> F64 {
  var scale = F64.smallest_normal()
  for value in @spectrum { scale = max(scale, value.abs()) }
  scale
}

// What has to hold of any solution, finished or not.
pub fn Matrix.expect_honest(self, request: Request, solution: Solution) {
  pairs = solution.pairs
  expect pairs.size <= request.count
  expect solution.missing == request.count - pairs.count(pair => pair.is_converged)

  scale = @scale()
  for at, pair in pairs {
    var errors = List.filled(@spectrum.size, 0.0)
    @multiply(pair.vector, edit errors)
    for i, x in pair.vector { errors[i] = (errors[i] - pair.value * x) / scale }

    expect pair.vector.size == @spectrum.size
    expect dot(errors, errors).sqrt().is_near(pair.residual / scale, 1e-14)
    if pair.is_converged { expect pair.residual <= request.tolerance }

    expect dot(pair.vector, pair.vector).is_near(1.0, 1e-14)
    for earlier in pairs[..at] { expect is_in_order(request.end, earlier.value, pair.value) }
  }

  expect_perpendicular(pairs, 1e-14)
}

pub fn expect_perpendicular(pairs: [Pair], error: F64) {
  for at, pair in pairs {
    for earlier in pairs[..at] { expect dot(earlier.vector, pair.vector).is_near(0.0, error) }
  }
}

fn is_in_order(end: End, first: F64, second: F64) -> Bool {
  match end {
    :largest => first >= second
    :smallest => first <= second
  }
}

pub fn Matrix.expect_solved(self, request: Request, solution: Solution) {
  @expect_honest(request, solution)
  expect solution.missing == 0

  var expected = copy @spectrum
  expected.sort_by(value => if request.end == :largest { -value } else { value })
  for i, pair in solution.pairs { expect pair.value.is_near(expected[i], request.tolerance) }
}

pub fn Matrix.find(self, start: [F64], request: Request, budget: Size = 20_000) -> Solution {
  lanczos.find((x, edit y) => @multiply(x, edit y), start, request, budget)
}

pub fn Matrix.resume(self, edit solution: Solution, budget: Size = 20_000) {
  solution.resume((x, edit y) => @multiply(x, edit y), budget)
}
