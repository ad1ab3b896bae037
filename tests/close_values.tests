// A value that has almost no part of the fresh search's random start, behind a close neighbor.
// test/passed_over.stet counts how often that goes wrong by chance.

import lanczos { Request }
import ./model { Matrix }

fn close_pair(size: Size) -> Matrix {
  Matrix.diagonal([1.0, 1.001] + List.filled_by(size - 2, i => F64(i + 2)))
}

test "the smaller of two close values isn't passed over" {
  (size, tolerance) = each((964, 1e-6), (378, 1e-5), (810, 1e-5), (964, 1e-5))
  matrix = close_pair(size)
  request = Request { count: 1, end: :smallest, tolerance }
  matrix.expect_solved(request, matrix.find(List.filled(size, 1.0), request))
}
