// Checks for the scripts that run a search on a million rows.

import lanczos { Pair }
import unix { Process }
import /tests/arithmetic { dot }

// The true values, how far off a pair may be, and how far from 0 the product of two may be.
pub data Expected { values: List<F64>, tolerance: F64, overlap: F64 }

// Says what's wrong with the pairs of K * v = value * M * v, if anything is.
pub fn fault_in(
  pairs: [Pair],
  expected: Expected,
  stiffness: fn([F64], edit [F64]),
  mass: fn([F64], edit [F64]),
) -> Text? {
  Expected { values, tolerance, overlap } = expected
  for i, value in values {
    pair = pairs[i]
    if not pair.value.is_near(value, tolerance) { return "pair {i} has the value {pair.value}" }

    var product = List.filled(pair.vector.size, 0.0), weighed = List.filled(pair.vector.size, 0.0)
    stiffness(pair.vector, edit product)
    mass(pair.vector, edit weighed)
    if not (residual_of(product, value, weighed) <= tolerance) {
      return "pair {i} has the wrong vector"
    }

    // A plain sum of a million items is only good to about 1e-10.
    residual = residual_of(product, pair.value, weighed)
    if not (residual <= tolerance and pair.residual.is_near(residual, 1e-10 * residual)) {
      return "pair {i} gives its residual as {pair.residual}, and it's {residual}"
    }

    if not dot(pair.vector, weighed).is_near(1.0, 1e-10) {
      return "pair {i} doesn't have a length or a mass of 1"
    }

    if not pairs[..i].all(other => dot(other.vector, weighed).is_near(0.0, overlap)) {
      return "pair {i} isn't perpendicular to the others"
    }
  }

  none
}

fn residual_of(product: [F64], value: F64, weighed: [F64]) -> F64 {
  errors = List.filled_by(product.size, i => product[i] - value * weighed[i])
  (dot(errors, errors) / dot(weighed, weighed)).sqrt()
}

pub fn peak_bytes() -> Int {
  :ok(_, _, peak) = Process.resource_usage() else panic("a process can read its own usage")
  peak
}
