// The vector loops work in stripes of 512 items and lanes of 32, so a short vector can hide a slip.

import lanczos { End, Request }
import ./model { Matrix, random_vector }

// Each end has a repeated value and a runner-up, in the first, the middle and the last rows.
fn spread_spectrum(size: Size, scale: F64) -> List<F64> {
  var spectrum = List.filled_by(size, i => scale * F64(i).sin() / 2.0)
  for (at, value) in [(0, 0.8), (size / 2, 1.0), (size - 1, 1.0)] { spectrum[at] = scale * value }
  for (at, value) in [(1, -1.0), (size / 3, -0.8), (size - 2, -1.0)] {
    spectrum[at] = scale * value
  }

  spectrum
}

fn expect_honest_until_solved(matrix: Matrix, start: [F64], request: Request) {
  var solution = matrix.find(start, request, budget: 0)
  while solution.missing > 0 {
    matrix.resume(edit solution, 15)
    matrix.expect_honest(request, solution)
    expect solution.products() < 1000
  }

  matrix.expect_solved(request, solution)
}

test "every pause is honest and the answer is right, on both sides of a stripe's edge" {
  size = each(511, 512, 513, 1024, 1573)
  request = Request { count: 3, end: each(End.all), tolerance: 1e-10, basis_limit: 10 }
  matrix = Matrix.reflected(spread_spectrum(size, 1.0))
  expect_honest_until_solved(matrix, random_vector(size, 1), request)
}

// At these scales, lengths are worked out another way.
test "a start in the last row is enough, at any scale" {
  scale = each(1e-280, 1.0, 1e280)
  request = Request { count: 3, end: each(End.all), tolerance: scale * 1e-10, basis_limit: 10 }
  matrix = Matrix.diagonal(spread_spectrum(1100, scale))
  expect_honest_until_solved(matrix, List.filled(1099, 0.0) + [scale], request)
}

test "a bad item is noticed in any stripe of a product" {
  at = each(0, 511, 512, 1099)
  request = Request { count: 1, end: :largest, tolerance: 1e-6 }
  expect lanczos.find((x, edit y) => {
    y.copy_from(x)
    y[at] = each(F64.nan(), F64.infinity(), 1e301)
  }, List.filled(1100, 1.0), request, 1) fails lanczos.BadProduct {}
}

// Equal items make a sum's rounding errors pile up, where random ones would cancel.
test "a long, level mode meets a tight tolerance" {
  size = 100_000
  request = Request {
    count: 1,
    end: :largest,
    tolerance: 2e-15,
    basis_limit: 3,
    trusts_start: true,
  }

  solution = lanczos.find((x, edit y) => {
    for i in 0..size { y[i] = (x[(i + size - 1) % size] + x[(i + 1) % size]) / 2.0 }
  }, List.filled(size, 1.0), request, 10)

  expect solution.missing == 0 and solution.pairs[0].value.is_near(1.0, 2e-15)
}
