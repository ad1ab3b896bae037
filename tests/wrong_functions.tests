// What a wrong solver, or an M that isn't positive definite, can and can't do to a search for
// modes.

import lanczos { BadAnswer, Function, MassNotPositiveDefinite, ModeRequest }
import random
import ./faults { answer_at_random }
import ./structures { Structure }

test "a solver that only copies gets true residuals, and nothing that's converged" {
  beam = Structure.beam(200).posed(ModeRequest { count: 4, target: 0.0, tolerance: 1e-3 })
  var modes = beam.find(budget: 0)
  beam.resume_with(edit modes, 1000, :solver, (x, edit y) => y.copy_from(x))
  beam.expect_honest(modes)
  expect modes.missing == 4 and modes.pairs.size == 4
}

test "a solver that answers at random causes no panic and no false pair" (seed: u32) {
  var rng = random.new(seed)
  size = 1 + rng.below(12)
  count = 1 + rng.below(size)
  tolerance = [1e-9, 0.1, 100.0][rng.below(3)]
  request = ModeRequest { count, target: 0.3, tolerance, basis_limit: count + 2 + rng.below(4) }
  rod = Structure.rod(size).posed(request)
  var modes = rod.find(budget: 0)
  for _ in 0..8 {
    rod.resume_with(
      edit modes,
      rng.below(100),
      :solver,
      (_, edit y) => answer_at_random(edit y, edit rng),
    )

    rod.expect_honest(modes)
  }
}

test "a solution that overflows once it's weighed is the solver's fault" {
  request = ModeRequest { count: 1, target: 0.0, tolerance: 1e-9 }
  heavy = Structure.diagonal([1.0, 2.0], [1e100, 1e100]).posed(request)
  var modes = heavy.find(budget: 0)
  expect heavy.resume_with(edit modes, 100, :solver, (_, edit y) => y.copy_from([
    1e299, 0.0,
  ])) fails BadAnswer { function: :solver }
}

test "an answer that's too long is blamed on the function that gave it" {
  rod = Structure.rod(10).posed(ModeRequest { count: 2, target: 1.1, tolerance: 1e-9 })
  function = each(Function.all)
  var modes = rod.find(budget: 0)
  expect rod.resume_with(edit modes, 1000, function, (x, edit y) => {
    rod.answer(function, x, edit y)
    y[9] = each(F64.infinity(), 1.1e300)
  }) fails BadAnswer { function }
}

// The start's own mass is positive, so it takes a later vector to show this.
test "one negative mass among many is found out" {
  var masses = List.filled(12, 1.0)
  masses[each(0, 5, 11)] = -0.5
  request = ModeRequest { count: 3, target: 5.3, tolerance: 1e-9 }
  problem = Structure.diagonal(List.filled_by(12, i => F64(i)), masses).posed(request)
  expect problem.find() fails MassNotPositiveDefinite {}
}

test "an M of zeros isn't positive definite" {
  rod = Structure.rod(10).posed(ModeRequest { count: 2, target: 1.1, tolerance: 1e-9 })
  var modes = rod.find(budget: 0)
  expect rod.resume_with(
    edit modes,
    100,
    :mass,
    (_, edit _y) => {},
  ) fails MassNotPositiveDefinite {}
}

test "a solver for another target gives true modes, but not the nearest ones" {
  structure = Structure.diagonal(List.filled_by(20, i => F64(i)), List.filled(20, 2.0))
  problem = structure.posed(ModeRequest { count: 1, target: 3.2, tolerance: 1e-9 })
  other = structure.factor(11.9)
  var modes = problem.find(budget: 0)
  problem.resume_with(edit modes, 1000, :solver, (x, edit y) => other.solve(x, edit y))
  problem.expect_honest(modes)
  expect modes.missing == 0 and modes.pairs[0].value.is_near(12.0, 1e-9)
}

test "a K or an M that's sometimes wild may fail the search, but causes no panic" (
  is_mass: Bool,
  seed: u32,
) {
  var rng = random.new(seed)
  size = 1 + rng.below(12)
  count = 1 + rng.below(size)
  request = ModeRequest {
    count,
    target: 0.3,
    tolerance: 1e-9,
    basis_limit: count + 2 + rng.below(4),
  }

  rod = Structure.rod(size).posed(request)
  function: Function = if is_mass { :mass } else { :stiffness }
  var modes = rod.find(budget: 0)
  for _ in 0..20 {
    rod.resume_with(edit modes, rng.below(60), function, (x, edit y) => {
      rod.answer(function, x, edit y)
      if rng.below(4) > 0 { return }
      scale = [0.0, 5e-324, 1e-300, 1e-160, 1.0, 1e160, 1e299][rng.below(7)]
      for edit item in y { item *= scale * F64(rng.between(-1, 3)) }
    }) catch e {
      expect e is BadAnswer(_) or (is_mass and e is MassNotPositiveDefinite(_))
    }

    expect modes.missing == count - modes.pairs.count(pair => pair.is_converged)
  }
}
