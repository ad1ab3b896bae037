// A function that takes a closure is only proved for the closures that it's given. This module
// gives it one that may answer anything, or fail, so that the proofs cover every operator.

import ./lanczos { Calls, Function, ModeRequest, Modes, Request, Solution }
import ./src/pair
import ./src/structure

pub data OperatorFailed {}

pub port Operator {
  multiply(x: [F64], edit y: [F64]) fails OperatorFailed
}

// One `find`, and then a `resume` for each later budget, whether or not the one before it failed.
// Before each, it may try another tolerance.
pub fn find_and_resume(
  start: [F64],
  wanted: Request,
  budget: Size,
  later: [Size],
  tolerances: [F64],
) -> Solution {
  claim pair.apply.calls.size <= budget + later.sum()
  claim if succeeds { result.products() == pair.apply.calls.size }
  claim if succeeds {
    every found in result.pairs { pair.was_measured(found) }
  }

  var solution = lanczos.find((x, edit y) => Operator.multiply(x, edit y), start, wanted, budget)
  for done, more in later {
    invariant solution.products() == pair.apply.calls.size
    invariant solution.products() <= budget + later[..done].sum()
    invariant every found in solution.pairs { pair.was_measured(found) }
    invariant every found in solution.locked() { pair.was_measured(found) }

    if tolerances.get(done) is some(tolerance) {
      solution.set_tolerance(tolerance) catch _ {}
    }

    solution.resume((x, edit y) => Operator.multiply(x, edit y), more) catch _ {}
  }

  solution
}

// A claim can't name a closure's calls, so the others are about `pair.apply`. These two show that
// it stands for the operator: their calls are as many, and a residual uses the operator's answer.
pub fn find_once(start: [F64], wanted: Request, budget: Size) {
  claim Operator.multiply.calls.size == pair.apply.calls.size
  claim before pair.residual_of(product, _, vector) { was_answered(vector, product) }

  _ = lanczos.find((x, edit y) => Operator.multiply(x, edit y), start, wanted, budget)
}

pub fn resume_once(take solution: Solution, budget: Size) {
  claim Operator.multiply.calls.size == pair.apply.calls.size
  claim before pair.residual_of(product, _, vector) { was_answered(vector, product) }

  solution.resume((x, edit y) => Operator.multiply(x, edit y), budget)
}

spec fn was_answered(vector: [F64], product: [F64]) -> Bool {
  any Operator.multiply(x, y) returned _ { identical(x, vector) and identical(y, product) }
}

pub port Structure {
  stiffness(x: [F64], edit y: [F64]) fails OperatorFailed
  mass(x: [F64], edit y: [F64]) fails OperatorFailed
  solve(x: [F64], edit y: [F64]) fails OperatorFailed
}

// The same for modes, with a K, an M and a solver that may each answer anything, or fail.
pub fn find_modes_and_resume(
  start: [F64],
  wanted: ModeRequest,
  budget: Size,
  later: [Size],
  tolerances: [F64],
) -> Modes {
  claim structure.apply.calls.size <= budget + later.sum()
  claim if succeeds { result.calls().has_counted_since(Calls {}) }
  claim if succeeds {
    every found in result.pairs { pair.was_measured_as_mode(found) }
  }

  var modes = lanczos.find_modes(
    (x, edit y) => Structure.stiffness(x, edit y),
    (x, edit y) => Structure.mass(x, edit y),
    (x, edit y) => Structure.solve(x, edit y),
    start,
    wanted,
    budget,
  )

  for done, more in later {
    invariant structure.apply.calls.size <= budget + later[..done].sum()
    invariant every found in modes.locked() { pair.was_measured_as_mode(found) }

    if tolerances.get(done) is some(tolerance) {
      modes.set_tolerance(tolerance) catch _ {}
    }

    modes.resume(
      (x, edit y) => Structure.stiffness(x, edit y),
      (x, edit y) => Structure.mass(x, edit y),
      (x, edit y) => Structure.solve(x, edit y),
      more,
    ) catch _ {}
  }

  modes
}

// This shows that a call of `structure.apply` stands for one call of the function that it names.
pub fn apply_once(function: Function, vector: [F64]) -> List<F64> {
  claim Structure.stiffness.calls.size == Int(function == :stiffness)
  claim Structure.mass.calls.size == Int(function == :mass)
  claim Structure.solve.calls.size == Int(function == :solver)
  claim if succeeds {
    every Structure.stiffness(x, y) returned _ { identical(x, vector) and identical(y, result[..]) }
  }

  claim if succeeds {
    every Structure.mass(x, y) returned _ { identical(x, vector) and identical(y, result[..]) }
  }

  var calls = Calls {}
  structure.apply(
    (named, input, edit output) => structure.call_named(
      (x, edit y) => Structure.stiffness(x, edit y),
      (x, edit y) => Structure.mass(x, edit y),
      (x, edit y) => Structure.solve(x, edit y),
      named,
      input,
      edit output,
    ),
    edit calls,
    function,
    vector,
  )
}
