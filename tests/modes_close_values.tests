// A mode that has almost no part of the fresh search's random start, behind a close neighbor.
// test/modes_passed_over.stet counts how often that goes wrong by chance.

import lanczos { ModeRequest }
import random
import ./families { coupled, coupled_with, uneven }
import ./faults { Unplugged }
import ./structures { Structure, expect_values }

const nearest = ModeRequest { count: 1, target: 0.0, tolerance: 1e-3 }

test "a light mode isn't passed over when the masses are coupled" {
  modes = Structure.of(coupled(99)).posed(nearest).find()
  expect modes.missing == 0
  expect_values(modes.pairs, [100.0], 1e-3)

  vector = modes.pairs[0].vector
  expect ((vector[0] - vector[1]).abs() / (2.0).sqrt()).is_near(1.0, 1e-4)
}

test "a tighter tolerance finds the mode that a heavy one hid" {
  var modes = Structure.of(uneven(55)).posed(nearest).find()
  tight = Structure.of(uneven(55)).posed(ModeRequest { ..nearest, tolerance: 1e-6 })
  modes.set_tolerance(1e-6)
  tight.resume(edit modes, tight.find().calls().total())
  tight.expect_solved(modes)
}

// A trusted start has no lookout, so this rests on what the change of tolerance takes back.
test "whatever the masses, a tighter tolerance does as well as a new search" (seed: u32) {
  var rng = random.new(seed)
  size = 40 + rng.below(60)
  heavy = (10.0).powi(2 + rng.below(7))
  structure = Structure.of(uneven(size, heavy))
  start = [0.01 + 0.02 * rng.float(), 1.0 / heavy.sqrt()] + List.filled(size - 2, 1.0)
  loose = ModeRequest { ..nearest, trusts_start: true }
  tight = structure.posed(ModeRequest { ..loose, tolerance: 1e-6 })
  tight.expect_solved(tight.find_from(start))

  var modes = structure.posed(loose).find_from(start)
  modes.set_tolerance(1e-6)
  tight.resume(edit modes, 20_000)
  tight.expect_solved(modes)
}

// The side below the target looks settled once -100.1 has converged.
test "a light mode isn't passed over on the other side of the target" {
  set_time_limit(120s)
  values = [-100.0, 200.0, -100.1, 100.0999] + List.filled_by(each(50..100), i => F64(101 + i))
  problem = Structure.of(coupled_with(values, 5000.0)).posed(nearest)
  var modes = problem.structure.posed(ModeRequest { ..nearest, tolerance: each(1e-3, 0.2) }).find()
  modes.set_tolerance(1e-3)
  problem.resume(edit modes, 20_000)
  expect modes.missing == 0
  expect_values(modes.pairs, [-100.0], 1e-3)
}

// Both -100.1 and, across the target, 100.05 could pass for the nearest.
test "a light mode with a neighbor on each side is hardly ever passed over, in any size" {
  set_time_limit(120s)
  var wrong = 0
  for size in 50..550 {
    values = [-100.0, 200.0, 100.05, -100.1] + List.filled_by(size - 4, i => -F64(101 + i))
    modes = Structure.of(coupled_with(values, 500_000.0)).posed(nearest).find()
    expect modes.missing == 0
    wrong += Int(not modes.pairs[0].value.is_near(-100.0, 1e-3))
  }

  expect wrong <= 2
}

// The lookout is what finds the right mode here.
test "a pause or a failure at every step of the lookout changes no mode" {
  problem = Structure.of(coupled(99)).posed(nearest)
  budget = each(6, 12)
  var modes = problem.find(budget: 12)
  while modes.missing > 0 {
    problem.resume_with(
      edit modes,
      6,
      :solver,
      (_, edit _y) => fail Unplugged {},
    ) catch Unplugged(_) {}
    problem.resume(edit modes, budget)
    expect modes.missing == 1 - modes.pairs.count(pair => pair.is_converged)
  }

  expect modes.pairs == problem.find().pairs
}
