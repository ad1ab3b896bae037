// Changing the tolerance of a search for the extreme pairs.

import lanczos { End, Request, Solution }
import random
import ./faults { Unplugged, answer_at_random }
import ./model { Matrix, expect_perpendicular, random_vector }

const chain = Matrix.chain(1000)
const ramp = List.filled_by(1000, i => F64(i + 1))
const lowest = Request { count: 3, end: :smallest, tolerance: 1e-9 }

fn expect_chain_solved(solution: Solution, tolerance: F64) {
  chain.expect_solved(Request { ..lowest, tolerance }, solution)
  for i, value in [9.849887e-6, 3.939945e-5, 8.864840e-5] {
    expect solution.pairs[i].value.is_near(value, max(tolerance, 5e-12))
  }
}

test "a tolerance that was out of reach is loosened, and the work isn't lost" {
  trusting = Request { ..lowest, trusts_start: true }
  var solution = chain.find(ramp, Request { ..trusting, tolerance: 1e-20 }, budget: 3000)
  expect solution.missing == 3

  solution.set_tolerance(1e-9)
  expect solution.tolerance == 1e-9 and solution.products() == 3000
  chain.resume(edit solution, 1500)
  expect_chain_solved(solution, 1e-9)
  expect chain.find(ramp, trusting, budget: 1500).missing > 0
}

test "only the last of several tolerances counts" {
  var solution = chain.find(ramp, Request { ..lowest, tolerance: 1e-3 }, budget: 0)
  solution.set_tolerance(1e-20)
  solution.set_tolerance(1e-11)
  chain.resume(edit solution, 20_000)
  expect_chain_solved(solution, 1e-11)
}

test "the same tolerance again, or a refused one, changes nothing" {
  set_time_limit(120s)
  is_refused = each(false, true)
  var plain = chain.find(ramp, lowest, budget: 100), changed = chain.find(ramp, lowest, budget: 100)
  while plain.missing > 0 {
    if is_refused {
      for bad in [0.0, -1.0, F64.nan(), F64.infinity(), -F64.infinity()] {
        expect changed.set_tolerance(bad) fails :tolerance_not_positive
      }
    } else {
      changed.set_tolerance(1e-9)
    }

    expect changed.tolerance == 1e-9 and changed.pairs == plain.pairs
    chain.resume(edit plain, 100)
    chain.resume(edit changed, 100)
    expect changed.pairs == plain.pairs and changed.products() == plain.products()
  }

  expect_chain_solved(changed, 1e-9)
}

test "a finished search stays finished with a looser tolerance, or one that it's well within" {
  matrix = Matrix.chain(24)
  var solution = matrix.find(random_vector(24, 1), lowest)
  before = copy solution.pairs
  solution.set_tolerance(each(1.0, F64.max_value(), 1e-12))
  solution.resume((_, edit _y) => panic("it was called"), 100)
  expect solution.missing == 0 and solution.pairs == before
}

test "a tighter tolerance reopens a finished search, which goes on from its pairs" {
  set_time_limit(120s)
  tight = Request { ..lowest, count: each(1, 3), trusts_start: each(false, true) }
  var solution = chain.find(ramp, Request { ..tight, tolerance: 1e-7 })
  before = copy solution
  solution.set_tolerance(1e-9)
  chain.expect_honest(tight, solution)
  expect solution.missing == tight.count and solution.products() == before.products()
  expect solution.pairs.map(pair => pair.vector) == before.pairs.map(pair => pair.vector)

  chain.resume(edit solution)
  chain.expect_solved(tight, solution)

  // Only the fresh search is paid for in full, and only if a pair before the last was unlocked.
  share = F64(solution.products() - before.products()) / F64(chain.find(ramp, tight).products())
  expect share < if tight.count > 1 and not tight.trusts_start { 0.85 } else { 0.65 }
}

test "a tighter tolerance holds back a last pair that meets it, to look further for a better one" {
  matrix = Matrix.diagonal(List.filled_by(50, i => F64(i + 1)))
  tight = Request { count: 1, end: :smallest, tolerance: 1e-4 }
  var solution = matrix.find([1.0; 50], Request { ..tight, tolerance: 1e-3 })
  before = copy solution.pairs
  expect solution.missing == 0 and before[0].residual < 1e-5

  solution.set_tolerance(1e-4)
  expect solution.missing == 1 and not solution.pairs[0].is_converged
  expect solution.pairs[0].residual == before[0].residual

  matrix.resume(edit solution)
  matrix.expect_solved(tight, solution)
  expect solution.pairs == before
}

test "a tighter tolerance that's taken back before continuing costs nothing" {
  matrix = Matrix.chain(24)
  var solution = matrix.find(random_vector(24, 1), lowest)
  before = copy solution.pairs
  solution.set_tolerance(1e-20)
  expect solution.missing == 3

  solution.set_tolerance(1e-9)
  solution.resume((_, edit _y) => panic("it was called"), 100)
  expect solution.missing == 0 and solution.pairs == before
}

// The start sees the value 1 exactly, and none of the copies of one that's a little larger.
test "a tighter tolerance breaks a tie, even between pairs that meet it" {
  count = each(2, 3)
  spectrum = [1.0] + List.filled(count, 1.0 + 1e-5) + List.filled_by(57, i => F64(i) / 200.0)
  matrix = Matrix.diagonal(spectrum)
  request = Request { count, end: :largest, tolerance: 1e-9 }
  start = [1.0] + List.filled(count, 0.0) + List.filled(57, 1.0)
  var solution = matrix.find(start, Request { ..request, tolerance: 1e-3 })
  expect solution.pairs.all(pair => pair.residual < 1e-11)

  solution.set_tolerance(1e-9)
  expect solution.missing > 0
  matrix.resume(edit solution)
  matrix.expect_solved(request, solution)
}

// Later pairs can't correct a locked one's error, so one that only just meets it could block them.
test "a tolerance that's exactly a converged pair's residual is reached" {
  set_time_limit(120s)
  matrix = Matrix.chain(100)
  loose = Request { ..lowest, count: 6, tolerance: 1e-4, trusts_start: each(false, true) }
  var paused = matrix.find(random_vector(100, each(0..4)), loose, budget: 0)
  while paused.missing > 0 {
    matrix.resume(edit paused, 12)
    worst =
      paused.pairs.filter(pair => pair.is_converged).max_by(pair => pair.residual) else continue
    var solution = copy paused
    solution.set_tolerance(worst.residual)
    matrix.resume(edit solution, 2000)
    matrix.expect_solved(Request { ..loose, tolerance: worst.residual }, solution)
  }
}

// The pause may come while candidates wait to be measured, or with only some of the pairs locked.
test "a tighter tolerance at any pause keeps the work on the missing pairs" {
  set_time_limit(120s)
  matrix = Matrix.chain(100)
  start = random_vector(100, 1)
  tight = Request { ..lowest, count: 4, basis_limit: 12, trusts_start: true }
  whole = matrix.find(start, tight).products()
  var paused = matrix.find(start, Request { ..tight, tolerance: 1e-7 }, budget: whole / 2)
  while paused.missing > 0 {
    matrix.resume(edit paused, 1)
    var solution = copy paused
    solution.set_tolerance(1e-9)
    matrix.resume(edit solution, whole * 2 / 3)
    matrix.expect_solved(tight, solution)
  }
}

test "a search finishes though its tolerance changes after every product" {
  matrix = Matrix.chain(24)
  var request = Request { ..lowest, basis_limit: 8 }
  var solution = matrix.find(random_vector(24, 1), request, budget: 0)
  factors = each([0.99, 0.99], [1.01, 1.01], [0.1, 10.0])
  while solution.missing > 0 {
    request.tolerance *= factors[solution.products() % 2]
    solution.set_tolerance(request.tolerance)
    matrix.resume(edit solution, 1)
    expect solution.products() < 500
  }

  matrix.expect_solved(request, solution)
}

// Polishing the first pair leaves some of these searches with nothing at all of the second.
test "a trusted start loses no wanted vector to a tolerance that was out of reach" {
  set_time_limit(120s)
  matrix = Matrix.diagonal(List.filled_by(26, i => (-0.8).powi(i)))
  request = Request { count: 2, end: :largest, tolerance: 1e-9, trusts_start: true }
  for seed in 0..300 {
    var start = random_vector(26, seed)
    for i, value in matrix.spectrum {
      if value < 0.6 { start[i] *= 1e-18 }
    }

    var solution = matrix.find(start, Request { ..request, tolerance: 1e-20 }, budget: 100)
    solution.set_tolerance(1e-9)
    matrix.resume(edit solution)
    matrix.expect_solved(request, solution)
  }
}

// A failure leaves `pairs` behind the search, which may have locked or unlocked some since.
test "the tolerance can be changed after a failure at any product" {
  set_time_limit(120s)
  matrix = Matrix.rings(2, 12)
  start = random_vector(24, 1)
  loose = Request { count: 3, end: :smallest, tolerance: 1e-4, basis_limit: 7 }
  wanted = Request { ..loose, tolerance: each(1e-2, 1e-10) }
  for good_calls in 0..matrix.find(start, loose).products() {
    var solution = matrix.find(start, loose, budget: good_calls / 2)
    var calls = 0
    solution.resume((x, edit y) => {
      calls += 1
      if calls > good_calls / 2 { fail Unplugged {} }
      matrix.multiply(x, edit y)
    }, 1000) catch Unplugged(_) {}

    solution.set_tolerance(wanted.tolerance)
    matrix.expect_honest(wanted, solution)
    matrix.resume(edit solution)
    matrix.expect_solved(wanted, solution)
  }
}

test "any changes at any pauses end with the extreme pairs" (
  end: End,
  trusts_start: Bool,
  seed: u32,
) {
  var rng = random.new(seed)
  size = 1 + rng.below(30)
  count = 1 + rng.below(min(size, 8))

  // Only a start that isn't trusted may meet repeated values.
  spectrum = List.filled_by(size, i => {
    if trusts_start { (F64(i) + rng.float() / 2.0) / 30.0 } else { F64(rng.between(-9, 9)) / 9.0 }
  })

  matrix = if rng.below(2) == 0 {
    Matrix.diagonal(spectrum)
  } else {
    Matrix.with_spectrum(spectrum, seed)
  }

  limit = count + 2 + rng.below(12)
  var request = Request { count, end, tolerance: 1e-3, basis_limit: limit, trusts_start }
  var solution = matrix.find(random_vector(size, seed), request, budget: 0)
  for _ in 0..1 + rng.below(6) {
    request.tolerance = (0.1).pow(20.0 * rng.float())
    solution.set_tolerance(request.tolerance)
    matrix.expect_honest(request, solution)
    matrix.resume(edit solution, rng.below(200))
    expect solution.basis_size() <= limit
  }

  request.tolerance = (0.1).powi(6 + rng.below(8))
  solution.set_tolerance(request.tolerance)
  matrix.resume(edit solution)
  matrix.expect_solved(request, solution)
}

test "a function that answers at random causes no panic, whatever the tolerances" (seed: u32) {
  var rng = random.new(seed)
  size = 1 + rng.below(12)
  count = 1 + rng.below(size)
  request = Request {
    ..lowest,
    count,
    basis_limit: count + 2 + rng.below(4),
    trusts_start: rng.below(2) == 0,
  }

  var solution = Matrix.chain(size).find(random_vector(size, seed), request, budget: 0)
  for _ in 0..12 {
    solution.set_tolerance([5e-324, 1e-160, 1e-9, 1.0, F64.max_value()][rng.below(5)])
    solution.resume((_, edit y) => answer_at_random(edit y, edit rng), rng.below(30))

    expect_perpendicular(solution.pairs, 1e-14)
  }
}
