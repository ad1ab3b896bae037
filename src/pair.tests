fn stretch(x: [F64], edit y: [F64], scale: F64) {
  y[0] += scale * x[0]
  y[1] += 3.0 * scale * x[1]
}

test "an eigenvector has its value and no residual" {
  pair = Pair.measure((x, edit y) => stretch(x, edit y, 1.0), [0.0, 5.0])
  expect pair.value == 3.0 and pair.vector == [0.0, 1.0] and pair.residual == 0.0
  expect not pair.is_converged
}

test "a mix of two eigenvectors has a residual, at any scale" {
  scale = each(1e-250, 1.0, 1e250)
  pair = Pair.measure((x, edit y) => stretch(x, edit y, scale), [1.0, 1.0])
  expect (pair.value / scale).is_near(2.0, 1e-15) and (pair.residual / scale).is_near(1.0, 1e-15)
  expect pair.converged(pair.residual)?.is_converged == true
  expect pair.converged(pair.residual.nextafter(0.0)) is none
}

test "a product that can't be worked with is refused" {
  scale = each(F64.nan(), F64.infinity(), 1e301)
  expect Pair.measure((x, edit y) => stretch(x, edit y, scale), [1.0, 1.0]) fails BadProduct {}
}
