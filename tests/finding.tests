import lanczos { End, Request }
import ./model { Matrix, expect_perpendicular, random_vector }

test "it finds a chain's slowest and fastest modes, with a basis much smaller than the chain" {
  chain = Matrix.chain(60)
  request = Request { count: 4, end: each(End.all), tolerance: 1e-10, basis_limit: 14 }
  chain.expect_solved(request, chain.find(random_vector(60, 1), request))
}

test "largest and smallest go by sign, and not by magnitude" {
  matrix = Matrix.diagonal([-9.0, 1.0, 0.0, 3.0, -2.0])
  request = Request { count: 2, end: each(End.all), tolerance: 1e-12 }
  matrix.expect_solved(request, matrix.find([1.0; 5], request))
}

test "every count and limit works on a tiny matrix" {
  size = each(1..=6)
  count = each(1..=size)
  basis_limit = each(min(count + 2, size), size, Int.max_value())
  chain = Matrix.chain(size)
  request = Request { count, end: :smallest, tolerance: 1e-12, basis_limit }
  chain.expect_solved(request, chain.find(random_vector(size, 2), request))
}

test "the operator's scale doesn't matter" {
  scale = each(1e-280, 1e-20, 1e20, 1e280)
  matrix = Matrix.with_spectrum(List.filled_by(30, i => scale * F64(i - 10)), 3)
  request = Request { count: 3, end: each(End.all), tolerance: scale * 1e-10, basis_limit: 12 }
  matrix.expect_solved(request, matrix.find(random_vector(30, 3), request))
}

test "a start whose tail has nearly underflowed is as good as any other" {
  matrix = Matrix.diagonal(List.filled_by(12, i => F64(i + 1)))
  start = [1.0] + List.filled(4, 5e-324) + List.filled(7, 0.0)
  request = Request { count: 3, end: :largest, tolerance: 1e-9, basis_limit: 7 }
  matrix.expect_solved(request, matrix.find(start, request))
}

test "many locked pairs don't keep the last ones from a loose tolerance" {
  matrix = Matrix.diagonal(List.filled_by(60, i => F64(i)))
  request = Request { count: 30, end: :smallest, tolerance: 1e-2, basis_limit: 36 }
  matrix.expect_solved(request, matrix.find(random_vector(60, 4), request))
}

test "the errors of many locked pairs, taken together, leave room for another" {
  matrix = Matrix.diagonal(List.filled_by(100, i => F64(i)))
  request = Request { count: 50, end: :smallest, tolerance: 1e-2, basis_limit: 54 }
  solution = matrix.find(random_vector(100, 4), request)
  matrix.expect_solved(request, solution)
  expect solution.pairs.sum(pair => pair.residual * pair.residual).sqrt() < request.tolerance / 2.0
}

test "a generous limit isn't filled when the pairs come easily" {
  matrix = Matrix.diagonal([100.0, 50.0] + List.filled_by(198, i => F64(i) / 200.0))
  request = Request { count: 2, end: :largest, tolerance: 1e-9, basis_limit: 200 }
  matrix.expect_solved(request, matrix.find(random_vector(200, 5), request, budget: 50))
}

test "an operator that isn't symmetric gets no false pairs" {
  // This turns each plane by a right angle, so it has no real eigenvector.
  request = Request { count: 2, end: :largest, tolerance: 1e-6 }
  solution = lanczos.find((x, edit y) => {
    for i in 0..x.size by 2 { (y[i], y[i + 1]) = (-x[i + 1], x[i]) }
  }, random_vector(30, 6), request, 200)

  expect solution.missing == 2 and not solution.pairs.any(pair => pair.is_converged)
}

test "the operator always gets a y of zeros, and every returned vector has been its x" {
  chain = Matrix.chain(30)
  request = Request { count: 3, end: :smallest, tolerance: 1e-8, basis_limit: 8 }
  var multiplied = List<List<F64>>()
  solution = lanczos.find(
    (x, edit y) => {
      expect x.size == 30 and y == List.filled(30, 0.0)
      multiplied.push(x)
      chain.multiply(x, edit y)
    },
    random_vector(30, 9),
    request,
    each(20, 60, 1000),
  )

  expect solution.pairs.size == 3 and solution.pairs.all(pair => multiplied.has(pair.vector))
}

test "a bad request is refused before any product" {
  request = Request { count: 3, end: :largest, tolerance: 1e-9 }
  expect lanczos.find(
    (_, edit _y) => panic("it was called"),
    [1.0, 1.0],
    request,
    10,
  ) fails lanczos.BadRequest.count_out_of_range(2)
}

test "rounding errors from thousands of restarts don't put a tight tolerance out of reach" {
  chain = Matrix.chain(80)
  request = Request { count: 3, end: :largest, tolerance: 2e-14, basis_limit: 6 }
  chain.expect_solved(request, chain.find(random_vector(80, 7), request))
}

test "restarts don't fall into a rut on close values" {
  chain = Matrix.chain(100)
  request = Request { count: 4, end: :largest, tolerance: 1e-8, basis_limit: 8 }
  chain.expect_solved(request, chain.find(random_vector(100, 8), request, budget: 1000))
}

// Close values and the least room take a restart for nearly every product.
test "the vectors stay perpendicular through thousands of restarts, finished or not" {
  set_time_limit(120s)
  spectrum = List.filled_by(10, i => if i < 5 { 1.0 + 1e-4 * F64(i) } else { F64(i) / 30.0 })
  matrix = Matrix.diagonal(spectrum)
  request = Request { count: 3, end: :largest, tolerance: 1e-7, basis_limit: 5 }
  var solution = matrix.find([1.0; 10], request, budget: 0)
  while solution.missing > 0 {
    matrix.resume(edit solution, 1000)
    expect_perpendicular(solution.pairs, 2e-15)
    expect solution.products() < 100_000  // It takes 30,000 to 70,000, by the luck of the noise.
  }

  matrix.expect_solved(request, solution)
}

test "pairs that barely meet the tolerance don't keep the next one from it" {
  chain = Matrix.chain(20)
  count = each(5, 8)
  request = Request { count, end: :largest, tolerance: 8e-15, basis_limit: count + 4 }
  chain.expect_solved(request, chain.find(random_vector(20, 20), request))
}

test "a polish that didn't help isn't the last" {
  size = each(29, 35, 41, 50)
  ring = Matrix.rings(1, size)
  request = Request { count: each(5, 8), end: :largest, tolerance: 4e-15 }
  ring.expect_solved(request, ring.find(random_vector(size, size), request))
}

// Each group of five is fully joined, and one edge joins the fifth node to the sixth.
test "the second vector of a graph's Laplacian tells its two groups apart" {
  rows = List.filled_by(10, i => {
    var row = List.filled_by(10, j => -F64(Int(i / 5 == j / 5 or (min(i, j), max(i, j)) == (4, 5))))
    row[i] = if i is 4 | 5 { 5.0 } else { 4.0 }
    row
  })

  root = (41.0).sqrt()
  spectrum = [0.0, (7.0 - root) / 2.0, (7.0 + root) / 2.0] + List.filled(7, 5.0)
  graph = Matrix { form: :rows(rows), spectrum }
  request = Request { count: 2, end: :smallest, tolerance: 1e-10 }
  solution = graph.find([1.0; 10], request)
  graph.expect_solved(request, solution)

  second = solution.pairs[1]
  expect second.value.is_near(0.29843788, 5e-9)
  for i, x in second.vector {
    expect if i < 5 { x * second.vector[0] > 0.0 } else { x * second.vector[0] < 0.0 }
  }
}
