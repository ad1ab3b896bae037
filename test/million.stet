// Runs the package at full size, on the Laplacian of a hypercube with 2^20 corners. Its eigenvalue
// 2k comes (20 choose k) times, and the start is an eigenvector, so each copy has to be hunted
// down.
import lanczos { Pair, Request, Solution }
import unix { Process }

const dimensions = 20
const basis_limit = 16

fn laplacian(x: [F64], edit y: [F64]) {
  for corner in 0..x.size {
    y[corner] = F64(dimensions) * x[corner]
    for axis in 0..dimensions { y[corner] -= x[corner ^ (1 << axis)] }
  }
}

fn dot(a: [F64], b: [F64]) -> F64 {
  var total = 0.0
  for i, x in a { total += x * b[i] }
  total
}

fn residual_of(vector: [F64], value: F64) -> F64 {
  var errors = List.filled(vector.size, 0.0)
  laplacian(vector, edit errors)
  for i, x in vector { errors[i] -= value * x }
  dot(errors, errors).sqrt()
}

// A plain sum of a million items is only good to about 1e-10.
fn fault_in(pair: Pair, expected: F64, earlier: [Pair], tolerance: F64) -> Text? {
  if not pair.value.is_near(expected, tolerance) { return "has the value {pair.value}" }
  if not (residual_of(pair.vector, expected) <= tolerance) { return "has the wrong vector" }

  residual = residual_of(pair.vector, pair.value)
  if not pair.residual.is_near(residual, 1e-10 * residual) {
    return "gives its residual as {pair.residual}, and not {residual}"
  }

  if not dot(pair.vector, pair.vector).is_near(1.0, 1e-10) { return "isn't of length 1" }
  if not earlier.all(other => dot(other.vector, pair.vector).is_near(0.0, 1e-13)) {
    return "isn't perpendicular to the others"
  }

  none
}

fn peak_bytes() -> Int {
  :ok(_, _, peak) = Process.resource_usage() else panic("a process can read its own usage")
  peak
}

fn main() -> u8 {
  start = List.filled(1 << dimensions, 1.0)
  request = Request { count: 4, end: :smallest, tolerance: 1e-9, basis_limit }
  peak_before = peak_bytes()
  began = Clock.monotonic()
  var solution = lanczos.find(laplacian, start, request, budget: 1000)
  Console.print("{solution.products()} products in {Clock.monotonic() - began}")
  if solution.missing > 0 {
    Log.line("{solution.missing} pairs are missing")
    return 1
  }

  // README.md allows the basis, one work vector and the pairs.
  vectors_held = F64(peak_bytes() - peak_before) / F64(8 * start.size)
  Console.print("it held {vectors_held.to_fixed(1)} vectors, and {peak_bytes() >> 20} MB in all")
  if vectors_held > F64(basis_limit + 1 + request.count) {
    Log.line("it held too many vectors")
    return 1
  }

  if not has_right_pairs(solution) { return 1 }

  solution.set_tolerance(1e-13)
  Console.print("a tighter tolerance leaves {solution.missing} pairs missing")
  solution.resume(laplacian, budget: 1000)
  Console.print("{solution.products()} products in {Clock.monotonic() - began}")
  if solution.missing == 0 and has_right_pairs(solution) { 0 } else { 1 }
}

fn has_right_pairs(solution: Solution) -> Bool {
  for i, expected in [0.0, 2.0, 2.0, 2.0] {
    if fault_in(solution.pairs[i], expected, solution.pairs[..i], solution.tolerance)
        is some(fault) {
      Log.line("pair {i} {fault}")
      return false
    }
  }

  true
}
