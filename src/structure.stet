// The only place that calls the three functions that describe a structure. Inside the package they
// travel as one, whose first argument says which is meant.

import ./vectors

// They multiply by K, multiply by M, and solve (K - target * M) * y = x.
pub type Function = stiffness | mass | solver

// How many times each function has been called.
pub data Calls { stiffness: Int = 0, mass: Int = 0, solver: Int = 0 }

pub fn Calls.total(self) -> Int { @stiffness + @mass + @solver }

// A function returned NaN, an infinity or a vector longer than 1e300, or one that would give a
// number too large for a float once it's weighed by M.
pub data BadAnswer { function: Function }

BadAnswer is Shown {
  fn text(self) -> Text {
    "the {@function.name} function's answer isn't finite, or is too long"
  }
}

// The search met a vector v that isn't zero, but for which v * M * v isn't above 0.
pub data MassNotPositiveDefinite {}

MassNotPositiveDefinite is Shown {
  fn text(self) -> Text { "the mass matrix isn't positive definite" }
}

pub fn call_named<E>(
  stiffness: fn([F64], edit [F64]) fails E,
  mass: fn([F64], edit [F64]) fails E,
  solve: fn([F64], edit [F64]) fails E,
  function: Function,
  x: [F64],
  edit y: [F64],
) {
  match function {
    :stiffness => stiffness(x, edit y)
    :mass => mass(x, edit y)
    :solver => solve(x, edit y)
  }
}

// Makes exactly one call, and counts it even if it fails.
pub fn apply<E>(
  functions: fn(Function, [F64], edit [F64]) fails E,
  edit calls: Calls,
  function: Function,
  vector: [F64],
) -> List<F64> {
  match function {
    :stiffness => calls.stiffness += 1
    :mass => calls.mass += 1
    :solver => calls.solver += 1
  }

  var answer = List.filled(vector.size, 0.0)
  functions(function, vector, edit answer)
  if not vectors.is_workable(answer) { fail BadAnswer { function } }
  answer
}

// Whether each total has grown by the number of calls that its function has had.
pub spec fn Calls.has_counted_since(self, before: Calls) -> Bool {
  @stiffness == before.stiffness + apply(function: :stiffness).calls.size
    and @mass == before.mass + apply(function: :mass).calls.size
    and @solver == before.solver + apply(function: :solver).calls.size
    and @stiffness + @mass + @solver
      == before.stiffness + before.mass + before.solver + apply.calls.size
}

// `mass` is vector * M * vector, and `product` is M * vector.
internal data Weighed { mass: F64, product: List<F64> }

// Multiplies a vector that isn't zero by M, with one call.
internal fn weigh<E>(
  functions: fn(Function, [F64], edit [F64]) fails E,
  edit calls: Calls,
  vector: [F64],
) -> Weighed {
  product = apply(functions, edit calls, :mass, vector)
  mass = vectors.dot(vector, product)
  if not mass.is_finite() { fail BadAnswer { function: :mass } }
  if mass <= 0.0 { fail MassNotPositiveDefinite {} }
  Weighed { mass, product }
}
