// The only place that calls the user's operator, and the only place that can make a Pair.

import ./structure { BadAnswer, Calls, Function }
import ./vectors

// The operator returned NaN, an infinity or a vector longer than 1e300.
pub data BadProduct {}

BadProduct is Shown {
  fn text(self) -> Text {
    "the operator's product isn't finite, or is longer than 1e300"
  }
}

// An approximate eigenpair of the operator A, or a mode of a structure with stiffness K and mass M.
pub type Pair {
  pub readonly value: F64,
  // Its length is 1. For a mode, it's vector * M * vector that's 1.
  pub readonly vector: List<F64>,
  // The length of A * vector - value * vector. Some true eigenvalue is at least this close to
  // `value`. For a mode, it's the length of K * vector - value * M * vector, over that of
  // M * vector.
  pub readonly residual: F64,
  pub readonly is_converged: Bool,
} where value.is_finite()

// Makes exactly one call of the operator.
internal fn apply<E>(multiply: fn([F64], edit [F64]) fails E, vector: [F64]) -> List<F64> {
  var product = List.filled(vector.size, 0.0)
  multiply(vector, edit product)
  if not vectors.is_workable(product) { fail BadProduct {} }
  product
}

// Multiplies a vector that isn't zero, to find the value that suits it best and their residual.
internal fn Pair.measure<E>(
  multiply: fn([F64], edit [F64]) fails E,
  take vector: List<F64>,
) -> Pair {
  claim apply.calls.size == 1
  claim if succeeds { was_measured(result) and not result.is_converged }

  _ = vectors.normalize(edit vector)
  product = apply(multiply, vector)
  value = vectors.dot(vector, product)
  residual = residual_of(product, value, vector)
  Pair { value, vector, residual, is_converged: false }
}

// A mode, and K and M times its vector.
internal data MeasuredMode { pair: Pair, stiffness_product: List<F64>, mass_product: List<F64> }

// Multiplies a vector of unit mass by M and by K, to find the value that suits it best and their
// residual. The solver has no part in this.
internal fn Pair.measure_mode<E>(
  functions: fn(Function, [F64], edit [F64]) fails E,
  edit calls: Calls,
  take vector: List<F64>,
) -> MeasuredMode {
  claim structure.apply.calls.size <= 2 and calls.has_counted_since(old calls)
  claim if succeeds {
    was_measured_as_mode(result.pair) and not result.pair.is_converged
  }

  weighed = structure.weigh(functions, edit calls, vector)
  product = structure.apply(functions, edit calls, :stiffness, vector)
  value = vectors.dot(vector, product) / weighed.mass
  residual = residual_of(product, value, weighed.product) / vectors.length(weighed.product)
  if not (value.is_finite() and residual.is_finite()) { fail BadAnswer { function: :stiffness } }
  MeasuredMode {
    pair: Pair { value, vector, residual, is_converged: false },
    stiffness_product: product,
    mass_product: weighed.product,
  }
}

fn residual_of(take product: List<F64>, value: F64, vector: [F64]) -> F64 {
  require product.size == vector.size

  claim identical(result, vectors.length(errors_of(old product, value, vector)))

  spec errors = errors_of(product, value, vector)
  vectors.add_multiple(edit product, -value, vector)
  prove identical(product[..], errors)
  vectors.length(product)
}

// Returns the pair marked as converged, or none if its residual doesn't meet the tolerance.
internal fn Pair.converged(take self, tolerance: F64) -> Pair? {
  if @residual <= tolerance { Pair { ..self, is_converged: true } } else { none }
}

// A finished pair. `estimate` is what its residual would be without rounding.
pub data LockedPair { pair: Pair, estimate: F64 }

// Takes the mark of convergence from each of the pairs that isn't one of those that are kept.
pub fn unmark_all_but(edit pairs: List<Pair>, kept: [LockedPair]) {
  claim differ_only_in_marks(pairs, old pairs)
  claim every found in pairs {
    if found.is_converged { kept.any(locked => locked.pair == found) }
  }

  for edit found in pairs {
    if not kept.any(locked => locked.pair == found) { found.is_converged = false }
  }
}

pub spec fn differ_only_in_marks(pairs: [Pair], earlier: [Pair]) -> Bool {
  pairs.size == earlier.size and every i in 0..pairs.size {
    identical(pairs[i].value, earlier[i].value)
      and identical(pairs[i].vector, earlier[i].vector)
      and identical(pairs[i].residual, earlier[i].residual)
  }
}

// Whether the operator has been called on this very vector, and the residual is the length of
// that product - value * vector.
pub spec fn was_measured(found: Pair) -> Bool {
  any apply(_, vector) returned product { identical(vector, found.vector) and found.fits(product) }
}

// Whether each of the pairs was measured during this call, or is one of the earlier ones.
pub spec fn are_measured(pairs: [Pair], earlier: [Pair]) -> Bool {
  every found in pairs { was_measured(found) or found.is_among(earlier) }
}

// Whether K and M have each been called on this very vector, and the residual comes from their
// answers.
pub spec fn was_measured_as_mode(found: Pair) -> Bool {
  any structure.apply(_, _, first, x) returned mass_product {
    first == :mass
      and identical(x, found.vector)
      and any structure.apply(_, _, second, y) returned product {
        second == :stiffness
          and identical(y, found.vector)
          and found.fits_as_mode(product, mass_product)
      }
  }
}

pub spec fn are_measured_as_modes(pairs: [Pair], earlier: [Pair]) -> Bool {
  every found in pairs { was_measured_as_mode(found) or found.is_among(earlier) }
}

pub spec fn Pair.fits_as_mode(self, product: [F64], mass_product: [F64]) -> Bool {
  product.size == mass_product.size
    and identical(
      @residual,
      vectors.length(errors_of(product, @value, mass_product)) / vectors.length(mass_product),
    )
}

pub spec fn Pair.is_among(self, pairs: [Pair]) -> Bool {
  any other in pairs { identical(other, self) }
}

pub spec fn Pair.fits(self, product: [F64]) -> Bool {
  product.size == @vector.size
    and identical(@residual, vectors.length(errors_of(product, @value, @vector)))
}

spec fn errors_of(product: [F64], value: F64, vector: [F64]) -> [F64] {
  require product.size == vector.size

  range_list(0, product.size).map(i => product[i] - value * vector[i])
}
