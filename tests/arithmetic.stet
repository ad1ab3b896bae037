// The plain sums that the tests and scripts check with. They mustn't use src/vectors.stet, or one
// slip would change both the answer and its check.

pub fn dot(a: [F64], b: [F64]) -> F64 {
  var total = 0.0
  for i, x in a { total += x * b[i] }
  total
}

pub fn length(vector: [F64]) -> F64 {
  var total = 0.0
  for x in vector { total = total.hypot(x) }
  total
}
