// Runs the package at full size, on the Laplacian of a hypercube with 2^20 corners. Its eigenvalue
// 2k comes (20 choose k) times, and the start is an eigenvector, so each copy has to be hunted
// down.
import lanczos { Request }

const dimensions = 20

fn laplacian(x: [F64], edit y: [F64]) {
  for corner in 0..x.size {
    y[corner] = F64(dimensions) * x[corner]
    for axis in 0..dimensions { y[corner] -= x[corner ^ (1 << axis)] }
  }
}

fn main() -> u8 {
  start = List.filled(1 << dimensions, 1.0)
  request = Request { count: 4, end: :smallest, tolerance: 1e-9, basis_limit: 16 }
  began = Clock.monotonic()
  solution = lanczos.find(laplacian, start, request, budget: 1000)
  Console.print("{solution.products()} products in {Clock.monotonic() - began}")
  if solution.missing > 0 {
    Log.line("{solution.missing} pairs are missing")
    return 1
  }

  for i, expected in [0.0, 2.0, 2.0, 2.0] {
    pair = solution.pairs[i]
    var product = List.filled(start.size, 0.0), squares = 0.0
    laplacian(pair.vector, edit product)
    for at, x in pair.vector { squares += (product[at] - expected * x).powi(2) }
    if not (pair.value.is_near(expected, 1e-9) and squares.sqrt() <= 1e-9) {
      Log.line("pair {i} has the value {pair.value}, and is off by {squares.sqrt()}")
      return 1
    }
  }

  0
}
