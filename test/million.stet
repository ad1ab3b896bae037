// Runs the package at full size, on the Laplacian of a hypercube with 2^20 corners. Its eigenvalue
// 2k comes (20 choose k) times, and the start is an eigenvector, so each copy has to be hunted
// down.
import lanczos { Request, Solution }
import ./common/full_size { Expected, fault_in, peak_bytes }

const dimensions = 20
const basis_limit = 16

fn laplacian(x: [F64], edit y: [F64]) {
  for corner in 0..x.size {
    y[corner] = F64(dimensions) * x[corner]
    for axis in 0..dimensions { y[corner] -= x[corner ^ (1 << axis)] }
  }
}

fn main() -> u8 {
  start = List.filled(1 << dimensions, 1.0)
  request = Request { count: 4, end: :smallest, tolerance: 1e-9, basis_limit }
  peak_before = peak_bytes()
  began = Clock.monotonic()
  var solution = lanczos.find(laplacian, start, request, budget: 1000)
  Console.print("{solution.products()} products in {Clock.monotonic() - began}")
  if solution.missing > 0 {
    Log.line("{solution.missing} pairs are missing")
    return 1
  }

  // README.md allows the basis, one work vector and the pairs.
  vectors_held = F64(peak_bytes() - peak_before) / F64(8 * start.size)
  Console.print("it held {vectors_held.to_fixed(1)} vectors, and {peak_bytes() >> 20} MB in all")
  if vectors_held > F64(basis_limit + 1 + request.count) {
    Log.line("it held too many vectors")
    return 1
  }

  if not has_right_pairs(solution) { return 1 }

  solution.set_tolerance(1e-13)
  Console.print("a tighter tolerance leaves {solution.missing} pairs missing")
  solution.resume(laplacian, budget: 1000)
  Console.print("{solution.products()} products in {Clock.monotonic() - began}")
  if solution.missing == 0 and has_right_pairs(solution) { 0 } else { 1 }
}

fn has_right_pairs(solution: Solution) -> Bool {
  expected = Expected {
    values: [0.0, 2.0, 2.0, 2.0],
    tolerance: solution.tolerance,
    overlap: 1e-13,
  }

  fault =
    fault_in(solution.pairs, expected, laplacian, (x, edit y) => y.copy_from(x)) else return true

  Log.line("{fault}")
  false
}
