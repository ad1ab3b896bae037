// Changing the tolerance of a search for modes.

import lanczos { ModeRequest, Modes }
import random
import ./faults { Unplugged, answer_at_random }
import ./model { random_vector }
import ./structures { Problem, Structure, expect_values }

const lowest = ModeRequest { count: 4, target: 0.0, tolerance: 1e-3 }

fn beam_at(tolerance: F64) -> Problem {
  Structure.beam(200).posed(ModeRequest { ..lowest, tolerance })
}

fn expect_beam_solved(beam: Problem, modes: Modes) {
  beam.expect_honest(modes)
  expect modes.missing == 0
  expect_values(modes.pairs, [12.362, 485.519, 3806.546, 14617.273], 1e-3)
}

// Changes the tolerance of both the search and the problem that it's checked against.
fn change(edit problem: Problem, edit modes: Modes, tolerance: F64) {
  before = modes.calls()
  problem.request.tolerance = tolerance
  modes.set_tolerance(tolerance)
  expect modes.tolerance == tolerance and modes.calls() == before
  problem.expect_honest(modes)
}

test "a tolerance that was out of reach is loosened, and the work isn't lost" {
  var beam = beam_at(1e-8)
  var modes = beam.find(budget: 1000)
  before = modes.calls().total()
  expect modes.missing == 4

  change(edit beam, edit modes, 1e-3)
  beam.resume(edit modes, 1000)
  expect_beam_solved(beam, modes)
  expect modes.calls().total() - before < beam.find().calls().total()
}

test "the same tolerance again, or a refused one, changes nothing" {
  is_refused = each(false, true)
  beam = beam_at(1e-3)
  var plain = beam.find(budget: 20), changed = beam.find(budget: 20)
  while plain.missing > 0 {
    if is_refused {
      for bad in [0.0, -1.0, F64.nan(), F64.infinity(), -F64.infinity()] {
        expect changed.set_tolerance(bad) fails :tolerance_not_positive
      }
    } else {
      changed.set_tolerance(1e-3)
    }

    expect changed.tolerance == 1e-3 and changed.pairs == plain.pairs
    beam.resume(edit plain, 20)
    beam.resume(edit changed, 20)
    expect changed.pairs == plain.pairs and changed.calls() == plain.calls()
  }

  expect_beam_solved(beam, changed)
}

test "finished modes stay finished with a looser tolerance, or one that they're well within" {
  var beam = beam_at(1e-3)
  var modes = beam.find()
  before = copy modes
  change(edit beam, edit modes, each(1.0, F64.max_value(), 5e-4))
  expect modes.missing == 0 and modes.pairs == before.pairs

  beam.resume(edit modes, 1000)
  expect modes.missing == 0 and modes.pairs == before.pairs and modes.calls() == before.calls()
}

test "a tighter tolerance that's taken back before continuing costs nothing" {
  var beam = beam_at(1e-3)
  var modes = beam.find()
  before = copy modes
  change(edit beam, edit modes, 1e-20)
  expect modes.missing == 4

  change(edit beam, edit modes, 1e-3)
  beam.resume(edit modes, 1000)
  expect modes.missing == 0 and modes.pairs == before.pairs and modes.calls() == before.calls()
}

test "a tighter tolerance reopens finished modes, and the search goes on from them" {
  request = ModeRequest {
    count: each(1, 4),
    target: -1.0,
    tolerance: 1e-7,
    trusts_start: each(false, true),
  }

  start = random_vector(200, 1)
  var rod = Structure.rod(200).posed(request)
  var modes = rod.find_from(start)
  before = copy modes
  change(edit rod, edit modes, 1e-10)
  expect modes.missing > 0
  expect modes.pairs.map(pair => pair.vector) == before.pairs.map(pair => pair.vector)

  rod.resume(edit modes, 20_000)
  rod.expect_solved(modes)
  expect modes.calls().total() - before.calls().total() < rod.find_from(start).calls().total()
}

test "a tighter tolerance holds back a last mode that meets it, to look further for a nearer one" {
  structure = Structure.diagonal(List.filled_by(100, i => F64(i + 1)), List.filled(100, 1.0))
  var problem = structure.posed(ModeRequest { count: 1, target: -100.0, tolerance: 1e-3 })
  var modes = problem.find()
  before = copy modes.pairs
  expect modes.missing == 0 and before[0].residual < 1e-5

  change(edit problem, edit modes, 1e-4)
  expect modes.missing == 1 and not modes.pairs[0].is_converged
  expect modes.pairs[0].residual == before[0].residual

  problem.resume(edit modes, 20_000)
  problem.expect_solved(modes)
  expect modes.pairs == before
}

test "the tolerance can be tightened after M has failed" {
  var rod = Structure.rod(1000).posed(ModeRequest { count: 4, target: 1.0, tolerance: 1e-3 })
  var modes = rod.find(budget: 40), calls = 0
  expect rod.resume_with(edit modes, 20_000, :mass, (x, edit y) => {
    calls += 1
    if calls == 20 { fail Unplugged {} }
    rod.answer(:mass, x, edit y)
  }) fails Unplugged {}

  change(edit rod, edit modes, 1e-9)
  rod.resume(edit modes, 20_000)
  rod.expect_solved(modes)
  expect_values(modes.pairs, [0.98815236, 0.99512859, 1.00213414, 1.00916907], 5e-9)
}

// The start sees the value 1 exactly, and none of the copies of one that's a little nearer.
test "a tighter tolerance breaks a tie, even between modes that meet it" {
  count = each(2, 3)
  values = [1.0] + List.filled(count, 1.0 - 1e-5) + List.filled_by(50, i => 5.0 + F64(i))
  var problem =
    Structure.diagonal(values, List.filled(values.size, 2.0)).posed(ModeRequest { ..lowest, count })
  var modes = problem.find_from([1.0] + List.filled(count, 0.0) + List.filled(50, 1.0))
  expect modes.pairs.all(pair => pair.residual < 1e-10)

  change(edit problem, edit modes, 1e-9)
  expect modes.missing > 0
  problem.resume(edit modes, 20_000)
  problem.expect_solved(modes)
}

// At the loose tolerance, a blur of the crowd passes for that side's best mode. The lone value is
// exact long before then, so its residual shows nothing amiss.
test "a tighter tolerance looks again at the other side of the target, after any pause" {
  set_time_limit(120s)
  values = [1.0 + 1e-7] + List.filled_by(80, i => -1.0 - F64(i) * 1e-4)
  request = ModeRequest { count: 1, target: 0.0, tolerance: 0.1, trusts_start: each(false, true) }
  loose = Structure.diagonal(values, List.filled(values.size, 2.0)).posed(request)
  var paused = loose.find(budget: 0)
  while paused.missing > 0 {
    loose.resume(edit paused, lanczos.least_mode_budget)
    var problem = copy loose, modes = copy paused
    change(edit problem, edit modes, 1e-9)
    problem.resume(edit modes, 20_000)
    problem.expect_solved(modes)
  }

  expect_values(paused.pairs, [1.0 + 1e-7], 1e-12)
}

test "any changes at any pauses end with the nearest modes" (trusts_start: Bool, seed: u32) {
  var rng = random.new(seed)
  size = 3 + rng.below(30)
  count = 1 + rng.below(min(size, 8))

  // Only a start that isn't trusted may meet a ring's repeated values.
  structure = if trusts_start { Structure.rod(size) } else { Structure.ring(size) }
  var problem = structure.posed(ModeRequest {
    count,
    target: 13.0 * rng.float() - 0.5,
    tolerance: 1e-3,
    basis_limit: count + 3 + rng.below(12),
    trusts_start,
  })

  var modes = problem.find_from(random_vector(size, seed), budget: 0)
  for _ in 0..1 + rng.below(6) {
    change(edit problem, edit modes, (0.1).pow(20.0 * rng.float()))
    problem.resume(edit modes, rng.below(400))
  }

  change(edit problem, edit modes, (0.1).powi(8 + rng.below(5)))
  problem.resume(edit modes, 20_000)
  problem.expect_solved(modes)
}

test "a solver that answers at random gives no false pair, whatever the tolerances" (seed: u32) {
  var rng = random.new(seed)
  size = 1 + rng.below(12)
  count = 1 + rng.below(size)
  request = ModeRequest {
    count,
    target: 0.3,
    tolerance: 1.0,
    basis_limit: count + 2 + rng.below(4),
  }

  var rod = Structure.rod(size).posed(request)
  var modes = rod.find(budget: 0)
  for _ in 0..12 {
    change(edit rod, edit modes, [5e-324, 1e-9, 0.1, 100.0, F64.max_value()][rng.below(5)])
    rod.resume_with(
      edit modes,
      rng.below(100),
      :solver,
      (_, edit y) => answer_at_random(edit y, edit rng),
    )

    rod.expect_honest(modes)
  }
}
