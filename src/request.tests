const ones = [1.0; 10]
const three = Request { count: 3, end: :largest, tolerance: 1e-9 }

test "a start has to have a direction" {
  expect three.check([]) fails :start_is_zero
  expect three.check([0.0, -0.0, 0.0]) fails :start_is_zero
  expect three.check([1.0, each(F64.nan(), F64.infinity()), 0.0]) fails :start_not_finite
  expect three.check([0.0, 5e-324, 0.0]) succeeds
}

test "the count is from 1 to the size" {
  count = each(Int.min_value(), 0, 11, Int.max_value())
  expect Request { ..three, count }.check(ones) fails :count_out_of_range(10)
  expect Request { ..three, count: each(1, 10) }.check(ones) succeeds
}

test "the tolerance is finite and positive" {
  tolerance = each(0.0, -1.0, F64.nan(), F64.infinity())
  expect Request { ..three, tolerance }.check(ones) fails :tolerance_not_positive
}

test "the limit leaves room to work, or covers the whole space" {
  expect Request { ..three, basis_limit: 4 }.check(ones) fails :basis_limit_too_small(5)
  expect Request { ..three, basis_limit: 5 }.check(ones) succeeds
  expect Request { ..three, count: 10, basis_limit: 9 }.check(ones) fails :basis_limit_too_small(10)
  expect Request { ..three, count: 10, basis_limit: 10 }.check(ones) succeeds
}

const near_seven = ModeRequest { count: 3, target: 7.0, tolerance: 1e-9 }

test "a target is finite" {
  target = each(F64.nan(), F64.infinity(), -F64.infinity())
  expect ModeRequest { ..near_seven, target }.check(ones) fails BadTarget {}
  expect ModeRequest { ..near_seven, target: each(0.0, -F64.max_value()) }.check(ones) succeeds
}

test "a request for modes has the same limits as any other" {
  expect near_seven.check([0.0; 10]) fails :start_is_zero
  expect ModeRequest { ..near_seven, count: 11 }.check(ones) fails :count_out_of_range(10)
  expect ModeRequest { ..near_seven, tolerance: 0.0 }.check(ones) fails :tolerance_not_positive
  expect ModeRequest { ..near_seven, basis_limit: 4 }.check(ones) fails :basis_limit_too_small(5)
}
