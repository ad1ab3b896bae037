// Finds hundreds of a long chain's pairs, at a tolerance that's tight but well above rounding.
import lanczos { Request }
import math { pi }

const size = 2000

fn chain(x: [F64], edit y: [F64]) {
  for i in 0..size {
    y[i] = 2.0 * x[i]
    if i > 0 { y[i] -= x[i - 1] }
    if i + 1 < size { y[i] -= x[i + 1] }
  }
}

fn main() -> u8 {
  for count in [200, 400] {
    request = Request { count, end: :smallest, tolerance: 1e-13 }
    began = Clock.monotonic()
    solution = lanczos.find(chain, List.filled(size, 1.0), request, budget: 10_000)
    Console.print("{count} pairs: {solution.products()} products in {Clock.monotonic() - began}")
    if solution.missing > 0 {
      Log.line("{solution.missing} of {count} pairs are missing")
      return 1
    }

    for i, pair in solution.pairs {
      expected = 2.0 - 2.0 * (pi * F64(i + 1) / F64(size + 1)).cos()
      if not pair.value.is_near(expected, request.tolerance) {
        Log.line("pair {i} of {count} has the value {pair.value}")
        return 1
      }
    }
  }

  0
}
