fn stretch(x: [F64], edit y: [F64], scale: F64) {
  y[0] += scale * x[0]
  y[1] += 3.0 * scale * x[1]
}

test "an eigenvector has its value and no residual" {
  pair = Pair.measure((x, edit y) => stretch(x, edit y, 1.0), [0.0, 5.0])
  expect pair.value == 3.0 and pair.vector == [0.0, 1.0] and pair.residual == 0.0
  expect not pair.is_converged
}

test "a mix of two eigenvectors has a residual, at any scale" {
  scale = each(1e-250, 1.0, 1e250)
  pair = Pair.measure((x, edit y) => stretch(x, edit y, scale), [1.0, 1.0])
  expect (pair.value / scale).is_near(2.0, 1e-15) and (pair.residual / scale).is_near(1.0, 1e-15)
  expect pair.converged(pair.residual)?.is_converged == true
  expect pair.converged(pair.residual.nextafter(0.0)) is none
}

test "a product that can't be worked with is refused" {
  scale = each(F64.nan(), F64.infinity(), 1e301)
  expect Pair.measure((x, edit y) => stretch(x, edit y, scale), [1.0, 1.0]) fails BadProduct {}
}

// K is diagonal with 4 and 36, and M with 4 and 9, before they're scaled.
fn measure_scaled(vector: [F64], stiffness: F64, mass: F64) -> Pair {
  var calls = Calls {}
  measured = Pair.measure_mode(
    (function, x, edit y) => match function {
      :stiffness => y.copy_from([4.0 * stiffness * x[0], 36.0 * stiffness * x[1]])
      :mass => y.copy_from([4.0 * mass * x[0], 9.0 * mass * x[1]])
      :solver => panic("the solver was called")
    },
    edit calls,
    vector.map(x => x / mass.abs().sqrt()),
  )

  expect calls == Calls { stiffness: 1, mass: 1 }
  measured.pair
}

test "scaling K and M alike changes neither a mode's value nor its residual" {
  scale = each(1e-280, 1e-12, 1.0, 1e280)
  pair = measure_scaled([0.4, 0.2], scale, scale)

  // K * v is (1.6, 7.2), and M * v is (1.6, 1.8).
  expect pair.value.is_near(2.08, 1e-14) and not pair.is_converged
  expect pair.residual.is_near((1.728).hypot(3.456) / (1.6).hypot(1.8), 1e-14)
}

test "a mode's bad product is blamed on the function that gave it" {
  bad = each(F64.nan(), F64.infinity(), 1e301)
  expect measure_scaled([0.4, 0.2], bad, 1.0) fails BadAnswer { function: :stiffness }
  expect measure_scaled([0.4, 0.2], 1.0, F64.nan()) fails BadAnswer { function: :mass }
}

test "a value that no float can hold is refused" {
  expect measure_scaled([0.4, 0.2], 1e180, 1e-180) fails BadAnswer { function: :stiffness }
}

test "a vector of negative mass is refused" {
  expect measure_scaled([0.4, 0.2], 1.0, -1.0) fails structure.MassNotPositiveDefinite {}
}
