import lanczos { BadAnswer, Calls, Function, ModeRequest, least_mode_budget }
import random
import ./faults { Unplugged }
import ./structures { Structure }

const request = ModeRequest { count: 3, target: 1.0, tolerance: 1e-9, basis_limit: 8 }
const rod = Structure.rod(24).posed(request)

test "every budget is kept, every call is counted, and only a few are left unspent" {
  for budget in 0..rod.find().calls().total() + 2 * least_mode_budget {
    var stiffness = 0, mass = 0, solver = 0
    modes = lanczos.find_modes(
      (x, edit y) => {
        stiffness += 1
        rod.answer(:stiffness, x, edit y)
      },
      (x, edit y) => {
        mass += 1
        rod.answer(:mass, x, edit y)
      },
      (x, edit y) => {
        solver += 1
        rod.answer(:solver, x, edit y)
      },
      [1.0; 24],
      request,
      budget,
    )

    rod.expect_honest(modes)
    unspent = budget - stiffness - mass - solver
    expect modes.calls() == Calls { stiffness, mass, solver }
    expect unspent >= 0 and (modes.missing == 0 or unspent < least_mode_budget)
  }
}

test "measuring approximations keeps back at most half of a budget" {
  budget = each(0..=48)
  var modes = rod.find(budget: 30)
  rod.resume(edit modes, budget)
  if modes.missing == 3 { expect modes.pairs.size == min(budget / 12, 3) }
}

test "the least budget is 6, and it wastes nothing" {
  whole = rod.find()
  var modes = rod.find(budget: 5)
  expect least_mode_budget == 6 and modes.calls().total() == 0

  while modes.missing > 0 {
    before = modes.calls().total()
    rod.resume(edit modes, 6)
    expect before < modes.calls().total() <= whole.calls().total()
  }

  expect modes.pairs == whole.pairs and modes.calls() == whole.calls()
}

test "any pauses lead to the very same modes as one run" (budgets: List<u8>) {
  var modes = rod.find(budget: 0)
  for budget in budgets {
    rod.resume(edit modes, budget % 48)
    rod.expect_honest(modes)
  }

  rod.resume(edit modes, 20_000)
  expect modes.pairs == rod.find().pairs
}

test "pauses change no mode near the limit of rounding either" (is_ring: Bool, seed: u32) {
  set_time_limit(120s)
  var rng = random.new(seed)
  size = 10 + rng.below(20)
  count = 1 + rng.below(4)
  problem = (if is_ring { Structure.ring(size) } else { Structure.rod(size) }).posed(ModeRequest {
    count,
    target: rng.float() - 0.5,
    tolerance: [2e-16, 4e-16, 1e-15, 5e-15][rng.below(4)],
    basis_limit: count + 2 + rng.below(8),
  })

  // Only the last tolerance is sure to be in reach.
  whole = problem.find(budget: 2000)
  if whole.missing > 0 { return }

  var modes = problem.find(budget: 0)
  while modes.missing > 0 {
    problem.resume(edit modes, rng.below(48))
    expect modes.calls().total() < 6000
  }

  expect modes.pairs == whole.pairs
}

test "finished modes make no more calls" {
  var modes = rod.find()
  before = modes.calls()
  rod.resume(edit modes, 100)
  expect modes.missing == 0 and modes.calls() == before
}

// Short budgets put some of the failures among the calls that measure approximations.
test "the search survives any function that fails or returns NaN, at any call" {
  set_time_limit(120s)
  whole = rod.find()
  function = each(Function.all)
  is_nan = each(false, true)
  budget = each(30, 20_000)
  for failing_call in 1..whole.calls().total() {
    var modes = rod.find(budget: 0), calls = 0
    while modes.missing > 0 {
      before = copy modes
      rod.resume_with(edit modes, budget, function, (x, edit y) => {
        calls += 1
        rod.answer(function, x, edit y)
        if calls == failing_call {
          if is_nan { y[5] = F64.nan() } else { fail Unplugged {} }
        }
      }) catch e {
        expect if is_nan {
          e is BadAnswer(bad) and bad.function == function
        } else {
          e is Unplugged(_)
        }

        expect modes.pairs == before.pairs and modes.missing == before.missing
      }
    }

    expect modes.pairs == whole.pairs and calls == calls_of(function, modes.calls())
    if budget > 30 {
      expect modes.calls().total() <= whole.calls().total() + least_mode_budget
    }

    if calls < failing_call { return }
  }
}

fn calls_of(function: Function, calls: Calls) -> Int {
  match function {
    :stiffness => calls.stiffness
    :mass => calls.mass
    :solver => calls.solver
  }
}
