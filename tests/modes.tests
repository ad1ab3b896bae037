import lanczos { BadAnswer, BadTarget, Function, MassNotPositiveDefinite, ModeRequest }
import ./faults { Unplugged }
import ./structures { Structure, expect_values }

// K is diagonal with 4, 36, 9 and 400, times the scale.
fn four_masses(scale: F64) -> Structure {
  Structure.diagonal([1.0, 4.0, 9.0, 16.0], [4.0, 9.0, 1.0, 25.0].map(mass => scale * mass))
}

const near_seven = ModeRequest { count: 2, target: 7.0, tolerance: 1e-10 }

test "it finds the modes on both sides of a target, with unit mass, at any scale" {
  scale = each(1.0, 1e-12, 1e-280, 1e280)
  problem = four_masses(scale).posed(near_seven)
  modes = problem.find()
  problem.expect_solved(modes)
  expect_values(modes.pairs, [4.0, 9.0], 1e-10)

  for at, vector in [[0.0, 1.0 / 3.0, 0.0, 0.0], [0.0, 0.0, 1.0, 0.0]] {
    for i, x in modes.pairs[at].vector { expect (x.abs() * scale.sqrt()).is_near(vector[i], 1e-10) }
  }
}

test "a target past every value gives the highest ones, lowest first" {
  problem = four_masses(each(1.0, 1e-12)).posed(ModeRequest { ..near_seven, target: 100.0 })
  modes = problem.find()
  problem.expect_solved(modes)
  expect_values(modes.pairs, [9.0, 16.0], 1e-10)
}

test "a beam's four lowest modes take fewer than 1,000 calls" {
  beam = Structure.beam(200).posed(ModeRequest { count: 4, target: 0.0, tolerance: 1e-3 })
  modes = beam.find(budget: 1000)
  beam.expect_honest(modes)
  expect modes.missing == 0
  expect_values(modes.pairs, [12.362, 485.519, 3806.546, 14617.273], 1e-3)
}

test "a rod's modes near 1 are the same in the least steps, and after each function fails" {
  set_time_limit(120s)
  rod = Structure.rod(1000).posed(ModeRequest { count: 4, target: 1.0, tolerance: 1e-9 })
  whole = rod.find()
  rod.expect_solved(whole)
  expect_values(whole.pairs, [0.98815236, 0.99512859, 1.00213414, 1.00916907], 5e-9)

  var stepped = rod.find(budget: 0), failed = rod.find(budget: 40)
  for _ in 0..whole.calls().total() { rod.resume(edit stepped, lanczos.least_mode_budget) }
  for function in Function.all {
    expect rod.resume_with(
      edit failed,
      1000,
      function,
      (_, edit _y) => fail Unplugged {},
    ) fails Unplugged {}
  }

  rod.resume(edit failed, 20_000)
  expect stepped.pairs == whole.pairs and failed.pairs == whole.pairs
}

test "a solver that divides by zero is named" {
  problem = four_masses(1.0).posed(ModeRequest { ..near_seven, target: 4.0 })
  expect problem.find() fails BadAnswer { function: :solver }
}

test "a negated M is found out" {
  expect four_masses(-1.0).posed(near_seven).find() fails MassNotPositiveDefinite {}
}

test "a bad request is refused before any call" {
  request =
    each(ModeRequest { ..near_seven, target: F64.nan() }, ModeRequest { ..near_seven, count: 5 })
  _ = lanczos.find_modes(
    (_, edit _y) => panic("K was called"),
    (_, edit _y) => panic("M was called"),
    (_, edit _y) => panic("the solver was called"),
    [1.0; 4],
    request,
    100,
  ) catch e {
    expect if request.count == 5 {
      e is lanczos.BadRequest.count_out_of_range(4)
    } else {
      e is BadTarget(_)
    }

    return
  }

  panic("it wasn't refused")
}
