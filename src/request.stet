// What the caller asks for, and why it may be refused.

// An end of the spectrum. Values keep their signs, so -9 is smaller than 1.
pub type End = largest | smallest

// Grows as a value gets closer to this end.
pub fn End.extremity(self, value: F64) -> F64 {
  match self {
    :largest => value
    :smallest => -value
  }
}

pub data Request {
  // How many pairs to find, from 1 to the size of the starting vector.
  count: Int,
  end: End,
  // The largest residual that a converged pair may have. It's absolute, and rounding keeps
  // residuals above about 1e-15 times the operator's largest magnitude.
  tolerance: F64,
  // The most vectors that the basis may hold, locked ones included. It has to be at least
  // count + 2, or the size of the starting vector. If it's none, it's 2 * count + 20.
  basis_limit: Int? = none,
  // Skips the search from a random vector that guards against overlooked pairs, which often saves
  // half of the products, and far more from a start that's nearly right. But copies of a
  // repeated value, and vectors perpendicular to the start, may then be passed over without a sign.
  trusts_start: Bool = false,
}

// Asks for the pairs of K * v = value * M * v whose values are nearest a target, on either side.
// The fields that a Request has too mean the same here.
pub data ModeRequest {
  count: Int,
  // It has to be the one that the solver was made for.
  target: F64,
  // The largest that the length of K * v - value * M * v may be, over the length of M * v.
  tolerance: F64,
  basis_limit: Int? = none,
  trusts_start: Bool = false,
}

pub type BadRequest =
  | start_not_finite
  | start_is_zero
  | count_out_of_range(Size)  // It holds the largest count that's allowed.
  | tolerance_not_positive
  | basis_limit_too_small(Int)  // It holds the smallest limit that's allowed.

BadRequest is Shown {
  fn text(self) -> Text {
    match self {
      :start_not_finite => "the starting vector has an item that isn't finite"
      :start_is_zero => "the starting vector is empty or all zeros"
      :count_out_of_range(most) => "count must be from 1 to {most}, the starting vector's size"
      :tolerance_not_positive => "tolerance must be finite and above 0"
      :basis_limit_too_small(least) => "basis_limit must be at least {least}"
    }
  }
}

// The target is NaN or an infinity. It isn't a case of BadRequest, since `find` can't fail with it.
pub data BadTarget {}

BadTarget is Shown {
  fn text(self) -> Text { "target must be finite" }
}

internal fn limit_for(count: Int, basis_limit: Int?) -> Int { basis_limit else (2 * count + 20) }

internal fn Request.check(self, start: [F64]) fails BadRequest {
  check_common(start, @count, @tolerance, @basis_limit)
}

internal fn ModeRequest.check(self, start: [F64]) fails BadRequest | BadTarget {
  check_common(start, @count, @tolerance, @basis_limit)
  if not @target.is_finite() { fail BadTarget {} }
}

fn check_common(start: [F64], count: Int, tolerance: F64, basis_limit: Int?) fails BadRequest {
  if not start.all(x => x.is_finite()) { fail :start_not_finite }
  if start.all(x => x == 0.0) { fail :start_is_zero }
  if not (1 <= count <= start.size) { fail :count_out_of_range(start.size) }
  check_tolerance(tolerance)

  // Improving the last pair takes its own vector, one to mix with it and the next after that.
  least = min(count + 2, start.size)
  if limit_for(count, basis_limit) < least { fail :basis_limit_too_small(least) }
}

pub fn check_tolerance(tolerance: F64) fails BadRequest {
  if not (0.0 < tolerance < F64.infinity()) { fail :tolerance_not_positive }
}
