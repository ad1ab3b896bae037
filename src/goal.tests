test "both kinds of request have the same default limit" {
  expect Goal.for_extremes(Request { count: 3, end: :largest, tolerance: 1e-9 }).limit() == 26
  expect Goal.for_modes(ModeRequest { count: 3, target: 7.0, tolerance: 1e-9 }).limit() == 26
}
