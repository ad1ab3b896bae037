import lanczos { End, Request }
import random
import ./faults { answer_at_random }
import ./model { Matrix, expect_perpendicular, random_vector }

type Shape = uniform | decaying | near_ties | low_rank

// All of the values are between -1 and 1.
fn draw_spectrum(shape: Shape, size: Size, tolerance: F64, edit rng: random.Rng) -> List<F64> {
  List.filled_by(size, i => match shape {
    :uniform => F64(rng.between(-20, 20)) / 20.0
    :decaying => (-0.7).powi(i)
    :near_ties => F64(rng.between(-2, 2)) / 3.0 + tolerance * rng.float()
    :low_rank => if i < 3 { rng.float() } else { 0.0 }
  })
}

test "awkward spectra are solved at loose and tight tolerances" (
  shape: Shape,
  end: End,
  seed: u32,
) {
  var rng = random.new(seed)
  size = 20 + rng.below(20)
  count = 1 + rng.below(12)
  tolerance = (0.1).powi(3 + rng.below(11))
  request = Request { count, end, tolerance, basis_limit: count + 4 + rng.below(20) }
  matrix = Matrix.with_spectrum(draw_spectrum(shape, size, tolerance, edit rng), seed)
  solution = matrix.find(random_vector(size, seed), request)
  matrix.expect_solved(request, solution)
}

test "the operator only gets vectors of length 1, however uneven the start" (end: End, seed: u32) {
  var rng = random.new(seed)
  matrix = Matrix.diagonal(draw_spectrum(:uniform, 12, 0.0, edit rng))
  request = Request { count: 1 + rng.below(3), end, tolerance: 1e-9, basis_limit: 8 }
  tail = [5e-324, 1e-320, 1e-313, 1e-300, 1e-160, 1e-16][rng.below(6)]
  start = [1.0] + List.filled_by(11, _ => tail * F64(rng.between(-3, 3)))
  solution = lanczos.find((x, edit y) => {
    expect x.sum(item => item * item).is_near(1.0, 1e-14)
    matrix.multiply(x, edit y)
  }, start, request, 20_000)

  matrix.expect_solved(request, solution)
}

test "a function that answers at random causes no panic, and gets perpendicular vectors" (
  end: End,
  seed: u32,
) {
  var rng = random.new(seed)
  size = 1 + rng.below(12)
  count = 1 + rng.below(size)
  request = Request { count, end, tolerance: 1e-9, basis_limit: count + 2 + rng.below(4) }
  solution = lanczos.find(
    (x, edit y) => {
      expect x.sum(item => item * item).is_near(1.0, 1e-14)
      answer_at_random(edit y, edit rng)
    },
    random_vector(size, seed),
    request,
    60,
  )

  expect_perpendicular(solution.pairs, 1e-14)
}

test "a pair that nothing beats is never given up, however long the search" (end: End, seed: u32) {
  set_time_limit(120s)
  var rng = random.new(seed)
  count = 2 + rng.below(2)
  best = if end == :largest { 1.0 } else { -1.0 }
  others = [0.99 * best] + List.filled_by(8, _ => best * (1.9 * rng.float() - 1.0))
  matrix = Matrix.reflected(List.filled(count, best) + others)
  request = Request { count, end, tolerance: 2e-14, basis_limit: count + 2 + rng.below(2) }

  var solution = matrix.find(random_vector(matrix.spectrum.size, seed), request, budget: 0)
  while solution.missing > 0 {
    unbeaten = solution.pairs.filter(pair => pair.is_converged and pair.value.is_near(best, 1e-9))
    matrix.resume(edit solution, 100)
    expect unbeaten.all(pair => solution.pairs.has(pair)) and solution.products() < 50_000
  }

  matrix.expect_solved(request, solution)
}

test "any tolerance that rounding allows is reached" (is_ring: Bool, seed: u32) {
  set_time_limit(120s)
  var rng = random.new(seed)
  size = 20 + rng.below(20)
  matrix = if is_ring { Matrix.rings(1, size) } else { Matrix.chain(size) }
  count = 5 + rng.below(8)

  // The largest magnitude is 4.
  tolerance = 4e-15 * (1.5 + rng.float())
  request = Request { count, end: :largest, tolerance, basis_limit: count + 3 + rng.below(6) }
  matrix.expect_solved(request, matrix.find(random_vector(size, seed), request))
}
