// A function that takes a closure is only proved for the closures that it's given. This module
// gives it one that may answer anything, or fail, so that the proofs cover every operator.

import ./lanczos { Request, Solution }
import ./src/pair

pub data OperatorFailed {}

pub port Operator {
  multiply(x: [F64], edit y: [F64]) fails OperatorFailed
}

// One `find`, and then a `resume` for each later budget, whether or not the one before it failed.
pub fn find_and_resume(start: [F64], wanted: Request, budget: Size, later: [Size]) -> Solution {
  claim pair.apply.calls.size <= budget + later.sum()
  claim if succeeds { result.products() == pair.apply.calls.size }
  claim if succeeds {
    every found in result.pairs { pair.was_measured(found) }
  }

  var solution = lanczos.find((x, edit y) => Operator.multiply(x, edit y), start, wanted, budget)
  for done, more in later {
    invariant solution.products() == pair.apply.calls.size
    invariant solution.products() <= budget + later[..done].sum()
    invariant every found in solution.pairs { pair.was_measured(found) }
    invariant every found in solution.locked() { pair.was_measured(found) }

    solution.resume((x, edit y) => Operator.multiply(x, edit y), more) catch _ {}
  }

  solution
}

// A claim can't name a closure's calls, so the others are about `pair.apply`. These two show that
// it stands for the operator: their calls are as many, and a residual uses the operator's answer.
pub fn find_once(start: [F64], wanted: Request, budget: Size) {
  claim Operator.multiply.calls.size == pair.apply.calls.size
  claim before pair.residual_of(product, _, vector) { was_answered(vector, product) }

  _ = lanczos.find((x, edit y) => Operator.multiply(x, edit y), start, wanted, budget)
}

pub fn resume_once(take solution: Solution, budget: Size) {
  claim Operator.multiply.calls.size == pair.apply.calls.size
  claim before pair.residual_of(product, _, vector) { was_answered(vector, product) }

  solution.resume((x, edit y) => Operator.multiply(x, edit y), budget)
}

spec fn was_answered(vector: [F64], product: [F64]) -> Bool {
  any Operator.multiply(x, y) returned _ { identical(x, vector) and identical(y, product) }
}
