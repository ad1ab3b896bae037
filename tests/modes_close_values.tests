// A mode that has almost no part of the fresh search's random start, behind a close neighbor.

import lanczos { ModeRequest }
import ./structures { Structure, expect_values }

const nearest = ModeRequest { count: 1, target: 0.0, tolerance: 1e-3 }

fn coupled(size: Size) -> Structure {
  Structure.coupled([100.0, 200.0, 100.1] + List.filled_by(size - 3, i => F64(101 + i)), 5000.0)
}

test "a light mode isn't passed over when the masses are coupled" {
  modes = coupled(99).posed(nearest).find()
  expect modes.missing == 0
  expect_values(modes.pairs, [100.0], 1e-3)

  vector = modes.pairs[0].vector
  expect ((vector[0] - vector[1]).abs() / (2.0).sqrt()).is_near(1.0, 1e-4)
}

fn uneven(size: Size) -> Structure {
  values = [10.0, 10.0001] + List.filled_by(size - 2, i => F64(11 + i))
  Structure.diagonal(values, List.filled_by(size, i => if i == 1 { 1e6 } else { 1.0 }))
}

test "a tighter tolerance finds the mode that a heavy one hid" {
  var modes = uneven(55).posed(nearest).find()
  tight = uneven(55).posed(ModeRequest { ..nearest, tolerance: 1e-6 })
  modes.set_tolerance(1e-6)
  tight.resume(edit modes, tight.find().calls().total())
  tight.expect_solved(modes)
}
