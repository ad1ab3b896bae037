import lanczos { BadProduct, End, Request }
import random
import ./faults { Unplugged }
import ./model { Matrix, random_vector }

const chain = Matrix.chain(24)
const start = random_vector(24, 1)
const request = Request { count: 3, end: :smallest, tolerance: 1e-8, basis_limit: 10 }

test "every budget is kept, and is only left unspent when nothing is missing" {
  for budget in 0..chain.find(start, request).products() + 5 {
    var calls = 0
    solution = lanczos.find((x, edit y) => {
      calls += 1
      chain.multiply(x, edit y)
    }, start, request, budget)

    chain.expect_honest(request, solution)
    expect calls == solution.products() and calls <= budget
    expect solution.missing == 0 or calls == budget
    expect solution.basis_size() <= 10
  }
}

test "a budget that ends early gives approximations with their residuals" {
  solution = chain.find(start, request, budget: 12)
  expect solution.missing == 3 and solution.pairs.size == 3
  expect solution.pairs.all(pair => not pair.is_converged and 1e-8 < pair.residual < 1.0)
}

test "measuring approximations takes at most half of a budget" {
  budget = each(0..=12)
  var solution = chain.find(start, request, budget: each(0, 12))
  chain.resume(edit solution, budget)
  expect solution.pairs.size == min(budget / 2, request.count)
}

test "any pauses lead to the very same pairs as one run" (budgets: List<u8>) {
  var solution = chain.find(start, request, budget: 0)
  for budget in budgets {
    chain.resume(edit solution, budget % 16)
    chain.expect_honest(request, solution)
  }

  chain.resume(edit solution, 1000)
  expect solution.pairs == chain.find(start, request).pairs
}

test "one product at a time wastes nothing" {
  whole = chain.find(start, request)
  var solution = chain.find(start, request, budget: 0)
  for _ in 0..whole.products() { chain.resume(edit solution, 1) }
  chain.expect_solved(request, solution)
}

test "a finished solution makes no more products" {
  var solution = chain.find(start, request)
  solution.resume((_, edit _y) => panic("it was called"), 100)
  chain.expect_solved(request, solution)
}

test "the search survives an operator that fails or returns NaN at any call" {
  whole = chain.find(start, request)
  is_nan = each(false, true)
  var solution = chain.find(start, request, budget: 0), failures = 0

  // Each try makes one good product, and then a bad one.
  while solution.missing > 0 {
    before = solution.products()
    var calls = 0
    solution.resume((x, edit y) => {
      calls += 1
      chain.multiply(x, edit y)
      if calls == 2 {
        if is_nan { y[5] = F64.nan() } else { fail Unplugged {} }
      }
    }, 1000) catch e {
      expect (e is BadProduct(_)) == is_nan
      failures += 1
    }

    expect solution.products() == before + calls
    chain.expect_honest(request, solution)
  }

  expect failures == whole.products() - 1
  expect solution.pairs == whole.pairs
}

test "a failure while approximations are measured loses nothing either" {
  var solution = chain.find(start, request, budget: 12), calls = 0
  before = solution.pairs
  failing_call = each(8..=10)
  expect solution.resume((x, edit y) => {
    calls += 1
    if calls == failing_call { fail Unplugged {} }
    chain.multiply(x, edit y)
  }, 10) fails Unplugged {}

  expect solution.pairs == before and solution.products() == 12 + failing_call
  chain.resume(edit solution, 1000)
  expect solution.pairs == chain.find(start, request).pairs
}

test "a tolerance that rounding rules out leaves good approximations, and says they're missing" {
  size = each(3, 24)
  matrix = Matrix.chain(size)
  hopeless = Request { ..request, tolerance: 1e-30 }
  solution = matrix.find(random_vector(size, 2), hopeless, budget: 600)
  matrix.expect_honest(hopeless, solution)
  expect solution.missing == 3 and solution.pairs.size == 3
  expect solution.pairs.all(pair => pair.residual <= 1e-13)
}

// The second tolerance is half of the least that README.md advises.
test "pauses near the limit of rounding change no pair, and cost only their measuring" {
  set_time_limit(120s)
  matrix = Matrix.chain(500)
  ones = List.filled(500, 1.0)
  tight = Request { count: 6, end: :smallest, tolerance: each(5e-15, 2e-15) }
  whole = matrix.find(ones, tight, budget: 200_000)
  matrix.expect_solved(tight, whole)

  var paused = matrix.find(ones, tight, budget: 100)
  while paused.missing > 0 {
    matrix.resume(edit paused, 100)
    expect 100 * paused.products() <= 107 * whole.products()
  }

  expect paused.pairs == whole.pairs
}

// A budget of 1 takes a step and measures nothing, so it stands for the run that never pauses.
test "at any tolerance, pauses and failures change no step of a search" (end: End, seed: u32) {
  set_time_limit(120s)
  var rng = random.new(seed)
  size = 20 + rng.below(20)
  count = 1 + rng.below(12)

  // The largest magnitude is 4, so rounding leaves residuals near 2e-15.
  matrix = if rng.below(2) == 0 { Matrix.rings(1, size) } else { Matrix.chain(size) }
  drawn = Request {
    count,
    end,
    tolerance: [1e-20, 1.8e-15, 1.8e-15, 2e-15, 4e-15, 1e-6][rng.below(6)],
    basis_limit: count + 2 + rng.below(8),
    trusts_start: rng.below(4) == 0,
  }

  var plain = matrix.find(random_vector(size, seed), drawn, budget: 0)
  var paused = copy plain
  while paused.missing > 0 and plain.products() < 1000 {
    expect paused.resume((_, edit _y) => fail Unplugged {}, 10) fails Unplugged {}
    before = paused.products()
    matrix.resume(edit paused, rng.below(12))

    measured = paused.pairs.count(pair => not pair.is_converged)
    for _ in before + measured..paused.products() { matrix.resume(edit plain, 1) }
    expect paused.pairs.filter(pair => pair.is_converged) == plain.pairs
  }
}
