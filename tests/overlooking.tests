// The cases where plain Lanczos iteration returns true pairs that aren't the extreme ones.

import lanczos { End, Request }
import random
import ./model { Matrix, random_vector }

test "every copy of a repeated value is found, even from a start that's an eigenvector" {
  rings = Matrix.rings(3, 16)
  request = Request { count: each(1, 3, 7), end: each(End.all), tolerance: 1e-8, basis_limit: 14 }
  rings.expect_solved(request, rings.find([1.0; 48], request))
}

test "a symmetric start doesn't hide the antisymmetric modes" {
  chain = Matrix.chain(40)
  request = Request { count: each(1, 2, 4), end: each(End.all), tolerance: 1e-8, basis_limit: 12 }
  chain.expect_solved(request, chain.find([1.0; 40], request))
}

test "a start that's exactly the runner-up doesn't win" {
  matrix = Matrix.diagonal([1.0, 1.001] + List.filled_by(48, i => F64(i) / 50.0))
  request = Request { count: 1, end: :largest, tolerance: 1e-6 }
  matrix.expect_solved(request, matrix.find([1.0] + List.filled(49, 0.0), request))
}

// The start sees the value 1, and none of the copies of a value that's a little more extreme.
fn expect_hidden_copies_found(copies: Size, gap: F64, end: End, tolerance: F64) {
  spectrum = [1.0] + List.filled(copies, 1.0 + gap) + List.filled_by(57, i => F64(i) / 100.0)
  matrix = Matrix.diagonal(spectrum.map(value => if end == :largest { value } else { -value }))
  start = [1.0] + List.filled(copies, 0.0) + List.filled(57, 1.0)
  request = Request { count: copies, end, tolerance }
  matrix.expect_solved(request, matrix.find(start, request))
}

test "a locked pair gives way to hidden ones that are only a few tolerances better" {
  expect_hidden_copies_found(each(2, 3), each(1.5e-6, 5e-6, 5e-5, 1e-3), each(End.all), 1e-6)
}

test "a tolerance near rounding doesn't turn different values into ties" {
  expect_hidden_copies_found(each(2, 3), each(1e-14, 2e-14), each(End.all), 2e-15)
}

// This takes about 230 products, and over 1,000 if a review believes every digit of a Ritz value.
test "rounding errors don't make copies of one value displace each other" {
  matrix = Matrix.diagonal(List.filled(12, 1.0) + List.filled_by(18, i => -F64(i) / 18.0))
  request = Request { count: 6, end: :largest, tolerance: 1e-15, basis_limit: 14 }
  matrix.expect_solved(request, matrix.find([1.0; 30], request, budget: 500))
}

test "a long search for a repeated value ends" {
  ring = Matrix.rings(1, 41)
  request = Request { count: 2, end: :largest, tolerance: 1e-13, basis_limit: 4 }
  ring.expect_solved(request, ring.find(random_vector(41, 1), request, budget: 5000))
}

test "a multiple of the identity has as many pairs as are asked for" {
  matrix = Matrix.diagonal(List.filled(30, each(0.0, 1.0, -7.0)))
  request = Request { count: each(1, 5, 30), end: each(End.all), tolerance: 1e-12 }
  matrix.expect_solved(request, matrix.find([1.0; 30], request))
}

test "nothing is missing only once the right pairs are in hand" {
  rings = Matrix.rings(3, 12)
  request = Request { count: 4, end: :smallest, tolerance: 1e-8, basis_limit: 8 }
  var solution = rings.find(random_vector(36, 1), request, budget: 0)
  while solution.missing > 0 {
    rings.resume(edit solution, 7)
    rings.expect_honest(request, solution)
    expect solution.basis_size() <= 8 and solution.products() < 5000
  }

  rings.expect_solved(request, solution)
}

test "all the pairs that hidden ones beat count as missing once those are seen" {
  spectrum = [9.0, 8.0, 7.0, 6.0, 5.0, 4.0] + List.filled_by(54, i => F64(i) / 20.0)
  matrix = Matrix.diagonal(spectrum)
  request = Request { count: 4, end: :largest, tolerance: 1e-9 }
  var solution = matrix.find(List.filled(3, 0.0) + List.filled(57, 1.0), request, budget: 0)
  var missing = List<Int>()
  for _ in 0..300 {
    matrix.resume(edit solution, 1)
    missing.push(solution.missing)
  }

  missing.dedup()
  expect missing == [4, 3, 2, 1, 4, 3, 2, 1, 0]
  matrix.expect_solved(request, solution)
}

test "a trusted start that's nearly right saves most of the work" {
  chain = Matrix.chain(60)
  request = Request { count: 1, end: :smallest, tolerance: 1e-8, basis_limit: 8 }
  cold = chain.find([1.0; 60], request)
  warm = chain.find(cold.pairs[0].vector, Request { ..request, trusts_start: true })
  chain.expect_solved(request, warm)
  expect warm.products() * 5 < cold.products()
}

test "a trusted start saves the fresh search for any count" {
  matrix = Matrix.diagonal([9.0, 8.0, 7.0, 6.0, 5.0] + List.filled_by(55, i => F64(i) / 12.0))
  count = each(1, 2, 5)
  request = Request { count, end: :largest, tolerance: 1e-8, trusts_start: true }

  // This start holds just the wanted vectors. Each takes a product to find, and one to measure.
  start = List.filled_by(60, i => F64(Int(i < count)))
  trusted = matrix.find(start, Request { ..request, basis_limit: count + 2 })
  matrix.expect_solved(request, trusted)
  expect trusted.products() <= 2 * count + 1
}

// If the guard drew the start again, it would see only the copy that's already locked.
test "a start from a common seed doesn't hide a repeated value" {
  matrix = Matrix.diagonal([1.0, 1.0, 0.9] + List.filled_by(57, i => F64(i) / 100.0))
  var rng = random.new(each(0, 1, 42))
  start = List.filled_by(60, _ => 2.0 * rng.float() - 1.0)

  // A longer search would find the other copy anyway, from rounding errors.
  request = Request { count: 2, end: :largest, tolerance: 1e-4, basis_limit: 8 }
  matrix.expect_solved(request, matrix.find(start, request))
}

test "a second search finds the copy that the first one left" {
  matrix = Matrix.diagonal([1.0, 1.0, 0.9] + List.filled_by(57, i => F64(i) / 100.0))
  request = Request { count: 1, end: :largest, tolerance: 1e-6 }
  rest = matrix.deflated(matrix.find([1.0; 60], request).pairs)
  rest.expect_solved(request, rest.find([1.0; 60], request))
}

type Start = ones | first_axis | drawn

fn Start.vector(self, size: Size, seed: u32) -> List<F64> {
  match self {
    :ones => List.filled(size, 1.0)
    :first_axis => List.filled_by(size, i => F64(Int(i == 0)))
    :drawn => random_vector(size, seed)
  }
}

test "any spectrum with ties is solved" (
  values: [u8; 16],
  seed: u32,
  count: u8,
  room: u8,
  end: End,
  start: Start,
  is_diagonal: Bool,
  is_loose: Bool,
) {
  spectrum = values.map(value => F64(Int(value % 8) - 3))
  matrix = if is_diagonal {
    Matrix.diagonal(spectrum)
  } else {
    Matrix.with_spectrum(spectrum, seed)
  }

  wanted = 1 + Int(count % 16)
  tolerance = if is_loose { 1e-4 } else { 1e-11 }
  request = Request { count: wanted, end, tolerance, basis_limit: wanted + 2 + Int(room % 8) }
  matrix.expect_solved(request, matrix.find(start.vector(16, seed), request))
}

test "taking any search's pairs out of the operator hides nothing from the next" (
  seed: u32,
  end: End,
  start: Start,
) {
  var rng = random.new(seed)
  count = 1 + rng.below(3)
  copies = count + 1 + rng.below(6)
  spectrum = List.filled_by(24, i => if i < 24 - copies { 0.8 * rng.float() } else { 1.0 })
  var matrix = Matrix.diagonal(spectrum.map(value => if end == :largest { value } else { -value }))
  request = Request { count, end, tolerance: 1e-8, basis_limit: count + 6 + rng.below(8) }
  for _ in 0..3 {
    solution = matrix.find(start.vector(24, seed), request)
    matrix.expect_solved(request, solution)
    matrix = matrix.deflated(solution.pairs)
  }
}
