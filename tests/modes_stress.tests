import lanczos { ModeRequest }
import random
import ./model { random_vector }
import ./structures { Structure, expect_values }

test "any count, limit and target works on a small rod or ring" (is_ring: Bool, seed: u32) {
  var rng = random.new(seed)
  size = 3 + rng.below(30)
  count = 1 + rng.below(min(size, 8))
  request = ModeRequest {
    count,
    target: 13.0 * rng.float() - 0.5,
    tolerance: (0.1).powi(4 + rng.below(10)),
    basis_limit: count + 2 + rng.below(8),
  }

  problem = (if is_ring { Structure.ring(size) } else { Structure.rod(size) }).posed(request)
  problem.expect_solved(problem.find())
}

test "a target that's almost on a value doesn't spoil the other modes" {
  rod = Structure.rod(50)
  target = rod.values[each(0, 20)] + each(1e-4, -1e-9, 1e-13)
  problem =
    rod.posed(ModeRequest { count: 5, target, tolerance: 1e-13, trusts_start: each(false, true) })
  problem.expect_solved(problem.find_from(random_vector(50, 1), budget: 1000))
}

test "a free beam has two modes at 0, for any target a little below it" {
  request = ModeRequest { count: 4, target: each(-1e4, -10.0, -1e-3), tolerance: 2e-5 }
  beam = Structure.beam(200, is_held: false).posed(request)
  modes = beam.find(budget: 1000)
  beam.expect_honest(modes)
  expect modes.missing == 0
  expect_values(modes.pairs, [0.0, 0.0, 500.564, 3803.537], 1e-3)
}

test "a tolerance that rounding rules out leaves good approximations, and says they're missing" {
  beam = Structure.beam(200).posed(ModeRequest { count: 4, target: 0.0, tolerance: 1e-30 })
  modes = beam.find(budget: 1000)
  beam.expect_honest(modes)
  expect modes.missing == 4 and modes.pairs.all(pair => pair.residual < 1e-4)
  expect_values(modes.pairs, [12.362, 485.519, 3806.546, 14617.273], 1e-3)
}

// The heavy modes are nearest, and are locked with errors that are small only for them.
test "heavy modes don't keep a far lighter one from the tolerance" {
  light = each(1e-4, 1e-8)
  count = each(3, 6)
  masses = List.filled_by(40, i => if i == count - 1 { light } else { 1.0 })
  request = ModeRequest { count, target: -5.0, tolerance: 1e-6, basis_limit: count + each(2, 4) }
  problem = Structure.diagonal(List.filled_by(40, i => F64(i)), masses).posed(request)
  problem.expect_solved(problem.find(budget: 3000))
}

type Shape = repeated | uniform | growing

fn draw_values(shape: Shape, size: Size, edit rng: random.Rng) -> List<F64> {
  List.filled_by(size, i => match shape {
    :repeated => F64(rng.between(-5, 5))
    :uniform => F64(i - size / 2) / 3.0 + rng.float() / 6.0
    :growing => (1.3).powi(i) / 100.0
  })
}

// Halfway between two repeated values, every distance is tied with one across the target.
test "awkward values and masses are solved from a poor start" (shape: Shape, seed: u32) {
  var rng = random.new(seed)
  size = 1 + rng.below(30)
  count = 1 + rng.below(min(size, 8))
  orders = F64(rng.below(7))
  masses = List.filled_by(size, _ => (10.0).pow(orders * rng.float()))
  request = ModeRequest {
    count,
    target: F64(rng.between(-6, 6)) + 0.5,
    tolerance: 1e-9,
    basis_limit: count + 4 + rng.below(12),
  }

  problem = Structure.diagonal(draw_values(shape, size, edit rng), masses).posed(request)
  problem.expect_solved(problem.find_from(List.filled_by(size, i => F64(Int(i % 3 == 0)))))
}

test "the scale of the values doesn't matter" {
  scale = each(1e-200, 1e200)
  unit = each(1e-50, 1.0, 1e50)
  masses = List.filled_by(30, i => unit * F64(1 + i % 5))
  request = ModeRequest { count: 3, target: 10.4 * scale, tolerance: 1e-10 * scale, basis_limit: 8 }
  problem = Structure.diagonal(List.filled_by(30, i => scale * F64(i)), masses).posed(request)
  problem.expect_solved(problem.find_from(List.filled(30, each(5e-324, 1e308))))
}

// A far target leaves the values close together, and the least room takes a restart for each step.
test "the modes stay perpendicular through thousands of restarts, finished or not" {
  set_time_limit(120s)
  request = ModeRequest { count: 3, target: -20.0, tolerance: 1e-12, basis_limit: 5 }
  rod = Structure.rod(60).posed(request)
  var modes = rod.find(budget: 0)
  while modes.missing > 0 {
    rod.resume(edit modes, 1000)
    rod.expect_honest(modes)
    expect modes.calls().total() < 200_000
  }

  rod.expect_solved(modes)
  expect modes.calls().solver > 2000
}
