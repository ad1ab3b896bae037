// A value that has almost no part of the fresh search's random start, behind a close neighbor.
// test/passed_over.stet counts how often that goes wrong by chance.

import lanczos { End, Request }
import random
import ./model { Matrix, random_vector }

fn close_pair(size: Size) -> Matrix {
  Matrix.diagonal([1.0, 1.001] + List.filled_by(size - 2, i => F64(i + 2)))
}

test "the smaller of two close values isn't passed over" {
  (size, tolerance) = each((964, 1e-6), (378, 1e-5), (810, 1e-5), (964, 1e-5))
  matrix = close_pair(size)
  request = Request { count: 1, end: :smallest, tolerance }
  matrix.expect_solved(request, matrix.find(List.filled(size, 1.0), request))
}

// The first product only seeds the noise, so this operator can wait to see the fresh start. It then
// turns its first two vectors, to leave the best one so little of that start that it adds just a
// tenth of the tolerance to the runner-up's residual.
test "the best value is found though the fresh start has almost none of it" (end: End, seed: u32) {
  var rng = random.new(seed)
  size = 30 + rng.below(100)
  tolerance = (0.1).powi(5 + rng.below(3))
  gap = tolerance * (10.0).powi(1 + rng.below(3))
  sign = if end == :smallest { 1.0 } else { -1.0 }
  request = Request { count: 1, end, tolerance, basis_limit: 8 + rng.below(15) }

  var calls = 0, angle = 0.0
  solution = lanczos.find(
    (x, edit y) => {
      calls += 1
      if calls == 2 { angle = x[1].atan2(x[0]) + 0.1 * tolerance / gap }
      for i, item in x { y[i] = sign * F64(max(i, 1)) * item }
      along = sign * gap * (x[0] * angle.cos() + x[1] * angle.sin())
      y[0] += along * angle.cos()
      y[1] += along * angle.sin()
    },
    random_vector(size, seed),
    request,
    20_000,
  )

  expect solution.missing == 0 and solution.pairs[0].value.is_near(sign, tolerance)
}
