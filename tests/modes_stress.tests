import lanczos { ModeRequest }
import random
import ./model { random_vector }
import ./structures { Structure, expect_values }

test "any count, limit and target works on a small rod or ring" (is_ring: Bool, seed: u32) {
  var rng = random.new(seed)
  size = 3 + rng.below(30)
  count = 1 + rng.below(min(size, 8))
  request = ModeRequest {
    count,
    target: 13.0 * rng.float() - 0.5,
    tolerance: (0.1).powi(4 + rng.below(10)),
    basis_limit: count + 2 + rng.below(8),
  }

  problem = (if is_ring { Structure.ring(size) } else { Structure.rod(size) }).posed(request)
  problem.expect_solved(problem.find())
}

test "a target that's almost on a value doesn't spoil the other modes" {
  rod = Structure.rod(50)
  target = rod.values[each(0, 20)] + each(1e-4, -1e-9, 1e-13)
  problem =
    rod.posed(ModeRequest { count: 5, target, tolerance: 1e-13, trusts_start: each(false, true) })
  problem.expect_solved(problem.find_from(random_vector(50, 1), budget: 1000))
}

test "a free beam has two modes at 0, for any target a little below it" {
  request = ModeRequest { count: 4, target: each(-1e4, -10.0, -1e-3), tolerance: 2e-5 }
  beam = Structure.beam(200, is_held: false).posed(request)
  modes = beam.find(budget: 1000)
  beam.expect_honest(modes)
  expect modes.missing == 0
  expect_values(modes.pairs, [0.0, 0.0, 500.564, 3803.537], 1e-3)
}

test "a tolerance that rounding rules out leaves good approximations, and says they're missing" {
  beam = Structure.beam(200).posed(ModeRequest { count: 4, target: 0.0, tolerance: 1e-30 })
  modes = beam.find(budget: 1000)
  beam.expect_honest(modes)
  expect modes.missing == 4 and modes.pairs.all(pair => pair.residual < 1e-4)
  expect_values(modes.pairs, [12.362, 485.519, 3806.546, 14617.273], 1e-3)
}

// The heavy modes are nearest, and are locked with errors that are small only for them.
test "heavy modes don't keep a far lighter one from the tolerance" {
  light = each(1e-4, 1e-8)
  count = each(3, 6)
  masses = List.filled_by(40, i => if i == count - 1 { light } else { 1.0 })
  request = ModeRequest { count, target: -5.0, tolerance: 1e-6, basis_limit: count + each(2, 4) }
  problem = Structure.diagonal(List.filled_by(40, i => F64(i)), masses).posed(request)
  problem.expect_solved(problem.find(budget: 3000))
}
