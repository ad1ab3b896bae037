test "a length is right at any scale" {
  scale = each(1e-310, 1e-200, 1.0, 1e200, 1e307)
  expect (length([3.0 * scale, -4.0 * scale]) / scale).is_near(5.0, 1e-12)
}

test "a vector with a bad item has no finite length" {
  bad = each(F64.nan(), F64.infinity(), -F64.infinity())
  expect not length([0.0, bad, 1.0]).is_finite()
}

test "normalizing returns the old length, and leaves zero alone" {
  var vector = [0.0, -2.0], zero = [0.0, 0.0]
  expect normalize(edit vector) == 2.0 and vector == [0.0, -1.0]
  expect normalize(edit zero) == 0.0 and zero == [0.0, 0.0]
}

test "normalizing keeps any direction and gives it length 1, at any scale" (items: [i8; 5]) {
  if items.all(item => item == 0) { return }
  size = F64(items.sum(item => Int(item) * Int(item))).sqrt()

  for scale in [5e-324, 1e-320, 1e-313, 1e-308, 1e-160, 1.0, 1e160, 1.4e306] {
    var vector = items.map(item => F64(item) * scale)
    _ = normalize(edit vector)
    for i, item in items { expect vector[i].is_near(F64(item) / size, 1e-15) }
  }
}

// Small whole numbers, so that sums are exact in any order.
fn whole_numbers(rows: Size, columns: Size) -> List<List<F64>> {
  List.filled_by(rows, i => List.filled_by(columns, j => F64((i * 7 + j * j) % 11 - 5)))
}

test "combinations match plain sums, on both sides of a stripe's edge" {
  size = each(1, 19, stripe_size, 2 * stripe_size + 37)
  count = each(1, 4, 7)
  before = whole_numbers(count, size)
  weights = whole_numbers(each(0, 1, count), count)
  var after = copy before
  recombine(edit after, weights)

  for i, row in weights {
    var plain = List.filled(size, 0.0), added = List.filled(size, 0.0)
    for at in 0..size {
      for j in 0..count { plain[at] += row[j] * before[j][at] }
    }

    add_combination(edit added, row, before.map(vector => vector[..]))
    expect after[i] == plain and added == plain
  }

  expect after[weights.size..] == before[weights.size..]
}

test "components match plain sums, on both sides of a stripe's edge" {
  size = each(1, 19, stripe_size, 2 * stripe_size + 37)
  rows = whole_numbers(each(1, 4, 7), size)
  var plain = List.filled(rows.size, 0.0)
  for i, row in rows {
    for at in 0..size { plain[i] += rows[0][at] * row[at] }
  }

  expect components(rows[0], rows.map(row => row[..])) == plain
}

test "no sum loses accuracy as its vectors get longer" {
  size = each(100, 5003, 60_001, 200_003)
  item = each(0.1, 0.7, 1.0 / 3.0)
  level = List.filled(size, item)
  squares = F64(size) * item * item
  expect (dot(level, level) / squares).is_near(1.0, 1e-15)
  expect (components(level, [level[..]])[0] / squares).is_near(1.0, 1e-15)

  for scale in [1e-200, 1.0, 1e200] {
    peaked = [scale] + List.filled(size, scale * item)
    expect (length(peaked) / scale / (1.0 + squares).sqrt()).is_near(1.0, 1e-15)
  }
}
