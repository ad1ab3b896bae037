import random

// A full set of perpendicular vectors that each satisfy their equation is the whole answer.
fn expect_solved(triangle: [List<F64>], scale: F64) {
  size = triangle.size
  pairs = eigenpairs(triangle)
  expect pairs.size == size
  for at, pair in pairs {
    for i in 0..size {
      var product = 0.0
      for j in 0..size { product += triangle[max(i, j)][min(i, j)] * pair.vector[j] }
      expect (product - pair.value * pair.vector[i]).abs() <= 1e-13 * scale

      overlap = vectors.dot(pair.vector, pairs[i].vector)
      expect (overlap - if i == at { 1.0 } else { 0.0 }).abs() <= 1e-13
    }
  }
}

fn triangle_of(size: Size, item: fn(Int, Int) -> F64) -> List<List<F64>> {
  List.filled_by(size, i => List.filled_by(i + 1, j => item(i, j)))
}

test "a 2 by 2 matrix has its known values" {
  values = eigenpairs([[2.0], [1.0, 2.0]]).map(pair => pair.value).sorted_by(value => value)
  expect values[0].is_near(1.0, 1e-15) and values[1].is_near(3.0, 1e-15)
}

test "random matrices are solved at any scale" (seed: u32, size: u8) {
  var rng = random.new(seed)
  for scale in [1e-290, 1.0, 1e290] {
    expect_solved(triangle_of(size % 14, (_, _) => scale * rng.normal()), scale)
  }
}

fn expect_uneven_matrices_solved(seed: u32, size: Size) {
  var rng = random.new(seed)
  items = [0.0, 0.0, 0.0, 0.0, 1.0, -1.0, 1e-8, 1e-16, 1e-31, 1e-160, 5e-324]
  for _ in 0..10 {
    expect_solved(triangle_of(size, (_, _) => items[rng.below(items.size)]), 1.0)
  }
}

test "sparse matrices with ties and wildly different items are solved" (seed: u32, size: u8) {
  expect_uneven_matrices_solved(seed, size % 10)
}

test "a block that cancels down to rounding errors still converges" {
  expect_uneven_matrices_solved(4105434746, 9)
}

test "Wilkinson's matrix, whose values come in very close pairs, is solved" {
  triangle = triangle_of(21, (i, j) => {
    if i == j { F64((i - 10).abs()) } else if i == j + 1 { 1.0 } else { 0.0 }
  })

  expect_solved(triangle, 10.0)
}

test "a constant matrix is solved" {
  item = each(0.0, 1.0)
  expect_solved(triangle_of(12, (_, _) => item), 1.0)
}
