// The only place that calls the user's operator, and the only place that can make a Pair.

import ./vectors

// The operator returned NaN, an infinity or a vector longer than 1e300.
pub data BadProduct {}

BadProduct is Shown {
  fn text(self) -> Text {
    "the operator's product isn't finite, or is longer than 1e300"
  }
}

// This leaves room for the sums of products that the search forms.
const longest_product = 1e300

// An approximate eigenpair of the operator A.
pub type Pair {
  pub readonly value: F64,
  // Its length is 1.
  pub readonly vector: List<F64>,
  // The length of A * vector - value * vector. Some true eigenvalue is at least this close to
  // `value`.
  pub readonly residual: F64,
  pub readonly is_converged: Bool,
} where value.is_finite()

// Makes exactly one call of the operator.
internal fn apply<E>(multiply: fn([F64], edit [F64]) fails E, vector: [F64]) -> List<F64> {
  var product = List.filled(vector.size, 0.0)
  multiply(vector, edit product)
  if not (vectors.length(product) <= longest_product) { fail BadProduct {} }
  product
}

// Multiplies a vector that isn't zero, to find the value that suits it best and their residual.
internal fn Pair.measure<E>(
  multiply: fn([F64], edit [F64]) fails E,
  take vector: List<F64>,
) -> Pair {
  _ = vectors.normalize(edit vector)
  var product = apply(multiply, vector)
  value = vectors.dot(vector, product)
  vectors.add_multiple(edit product, -value, vector)
  Pair { value, vector, residual: vectors.length(product), is_converged: false }
}

// Returns the pair marked as converged, or none if its residual doesn't meet the tolerance.
internal fn Pair.converged(take self, tolerance: F64) -> Pair? {
  if @residual <= tolerance { Pair { ..self, is_converged: true } } else { none }
}
