// A value that has almost no part of the fresh search's random start, behind a close neighbor.
// slow/passed_over.stet counts how often that goes wrong by chance.

import lanczos { End, Request }
import random
import ./families { close_pair }
import ./faults { Unplugged }
import ./model { Matrix, random_vector }

test "the smaller of two close values isn't passed over" {
  (size, tolerance) = each((964, 1e-6), (378, 1e-5), (810, 1e-5), (964, 1e-5))
  matrix = Matrix.diagonal(close_pair(size))
  request = Request { count: 1, end: :smallest, tolerance }
  matrix.expect_solved(request, matrix.find(List.filled(size, 1.0), request))
}

test "the wrong value meets the tolerance, but isn't marked while the lookout goes on" {
  matrix = Matrix.diagonal(close_pair(964))
  request = Request { count: 1, end: :smallest, tolerance: 1e-6 }
  var solution = matrix.find(List.filled(964, 1.0), request, budget: 250)
  matrix.expect_honest(request, solution)
  expect solution.missing == 1 and solution.pairs.size == 1

  held = solution.pairs[0]
  expect held.value.is_near(1.001, 1e-6) and held.residual < 1e-6 and not held.is_converged

  matrix.resume(edit solution)
  matrix.expect_solved(request, solution)
}

// The first product only seeds the noise, so this operator can wait to see the fresh start. It then
// turns its first two vectors, to leave the best one so little of that start that it adds just a
// tenth of the tolerance to the runner-up's residual.
test "the best value is found though the fresh start has almost none of it" (end: End, seed: u32) {
  var rng = random.new(seed)
  size = 30 + rng.below(100)
  tolerance = (0.1).powi(5 + rng.below(3))
  gap = tolerance * (10.0).powi(1 + rng.below(3))
  sign = if end == :smallest { 1.0 } else { -1.0 }
  request = Request { count: 1, end, tolerance, basis_limit: 8 + rng.below(15) }

  var calls = 0, angle = 0.0
  solution = lanczos.find(
    (x, edit y) => {
      calls += 1
      if calls == 2 { angle = x[1].atan2(x[0]) + 0.1 * tolerance / gap }
      for i, item in x { y[i] = sign * F64(max(i, 1)) * item }
      along = sign * gap * (x[0] * angle.cos() + x[1] * angle.sin())
      y[0] += along * angle.cos()
      y[1] += along * angle.sin()
    },
    random_vector(size, seed),
    request,
    20_000,
  )

  expect solution.missing == 0 and solution.pairs[0].value.is_near(sign, tolerance)
}

// The lookout is what finds the right value here.
test "a pause or a failure at every step of the lookout changes nothing" {
  matrix = Matrix.diagonal(close_pair(378))
  ones = List.filled(378, 1.0)
  request = Request { count: 1, end: :smallest, tolerance: 1e-5 }
  var solution = matrix.find(ones, request, budget: 0)
  while solution.missing > 0 {
    expect solution.resume((_, edit _y) => fail Unplugged {}, 10) fails Unplugged {}
    matrix.resume(edit solution, 2)
    matrix.expect_honest(request, solution)
  }

  expect solution.pairs == matrix.find(ones, request).pairs
}

test "a tighter tolerance at any pause is guarded as well as a new search" {
  set_time_limit(120s)
  matrix = Matrix.diagonal(close_pair(378))
  tight = Request { count: 1, end: :smallest, tolerance: 1e-5 }
  loose = Request { ..tight, tolerance: each(1e-2, 2e-5) }
  var paused = matrix.find(List.filled(378, 1.0), loose, budget: 0)
  while paused.missing > 0 {
    matrix.resume(edit paused, 5)
    var solution = copy paused
    solution.set_tolerance(tight.tolerance)
    matrix.expect_honest(tight, solution)
    matrix.resume(edit solution)
    matrix.expect_solved(tight, solution)
  }
}

// A basis this small could never tell these values apart, and it doesn't have to.
test "among near ties, the lookout adds less than half to a search" (seed: u32) {
  var rng = random.new(seed)
  width = 1e-7 * (0.1).powi(rng.below(4))
  ties = List.filled_by(10, _ => 1.0 + width * rng.float())
  matrix = Matrix.diagonal(ties + List.filled_by(30, _ => 1.2 + rng.float()))
  count = 1 + rng.below(3)
  request = Request {
    count,
    end: :smallest,
    tolerance: 1e-6,
    basis_limit: count + 2 + rng.below(4),
  }

  var multiplied = List<List<F64>>()
  solution = lanczos.find(
    (x, edit y) => {
      multiplied.push(x)
      matrix.multiply(x, edit y)
    },
    random_vector(40, seed),
    request,
    20_000,
  )

  matrix.expect_solved(request, solution)
  last_measured = multiplied.find_last_where(x => solution.pairs.any(pair => pair.vector == x))
  expect last_measured is some(at) and 2 * solution.products() <= 3 * (at + 1)
}
