// The more pairs are wanted, the further inside the tolerance each is locked. That mustn't put a
// tolerance that's well above rounding out of easy reach.

import lanczos { End, ModeRequest, Pair, Request }
import random
import ./model { Matrix, random_vector }
import ./structures { Structure }

// test/many_pairs.stet has larger counts.
test "a long chain's 100 smallest pairs come quickly at a tight tolerance" {
  set_time_limit(120s)
  chain = Matrix.chain(2000)
  request = Request { count: 100, end: :smallest, tolerance: 1e-13 }
  chain.expect_solved(request, chain.find(List.filled(2000, 1.0), request, budget: 10_000))
}

// A tolerance that the pairs meet easily, and that's ten times the least that README.md advises.
fn easy_tolerance(pairs: [Pair]) -> F64 {
  max(4e-14, 3.0 * (pairs.map(pair => pair.residual).max() else panic("there are pairs")))
}

test "any count costs about the same at a tolerance that its pairs meet anyway" (
  end: End,
  seed: u32,
) {
  set_time_limit(120s)
  var rng = random.new(seed)
  size = 60 + rng.below(40)
  chain = Matrix.chain(size)
  start = random_vector(size, seed)
  request = Request { count: 10 + rng.below(50), end, tolerance: 1e-12 }
  var loose = chain.find(start, request)

  tight = Request { ..request, tolerance: easy_tolerance(loose.pairs) }
  budget = loose.products() * 3 / 2
  chain.expect_solved(tight, chain.find(start, tight, budget))

  loose.set_tolerance(tight.tolerance)
  chain.resume(edit loose, budget)
  chain.expect_solved(tight, loose)
}

test "many modes cost about the same at a tolerance that they meet anyway" {
  set_time_limit(120s)
  request = ModeRequest { count: each(60, 150), target: each(0.0, 1.0), tolerance: 1e-12 }
  var rod = Structure.rod(600).posed(request)
  loose = rod.find()
  rod.request.tolerance = easy_tolerance(loose.pairs)
  rod.expect_solved(rod.find(budget: loose.calls().total() * 3 / 2))
}

// So many pairs put the locking threshold below rounding, and every value is repeated.
fn expect_solved_in_least_room(size: Size, count: Size, seed: u32) {
  matrix = Matrix.with_spectrum(List.filled_by(size, i => F64(i % 17 - 8) / 2.0), seed)
  request = Request { count, end: :smallest, tolerance: 3e-14, basis_limit: count + 2 }
  matrix.expect_solved(request, matrix.find(List.filled(size, 1.0), request, budget: 5000))
}

test "an estimate that stops just short of the locking threshold doesn't stall the search" {
  expect_solved_in_least_room(48, 40, 11498)
}

test "nearly all the pairs of any matrix with repeated values are found" (seed: u32) {
  set_time_limit(120s)
  var rng = random.new(seed)
  size = 40 + rng.below(15)
  expect_solved_in_least_room(size, size - 5 - rng.below(10), seed)
}
