// The more pairs are wanted, the further inside the tolerance each is locked. That mustn't put a
// tolerance that's well above rounding out of easy reach.

import lanczos { Request }
import ./model { Matrix }

// test/many_pairs.stet has larger counts.
test "a long chain's 100 smallest pairs come quickly at a tight tolerance" {
  set_time_limit(120s)
  chain = Matrix.long_chain(2000)
  request = Request { count: 100, end: :smallest, tolerance: 1e-13 }
  chain.expect_solved(request, chain.find(List.filled(2000, 1.0), request, budget: 10_000))
}
