// A mode that has almost no part of the fresh search's random start, behind a close neighbor.

import lanczos { ModeRequest }
import ./structures { Structure, expect_values }

const nearest = ModeRequest { count: 1, target: 0.0, tolerance: 1e-3 }

fn coupled(size: Size) -> Structure {
  Structure.coupled([100.0, 200.0, 100.1] + List.filled_by(size - 3, i => F64(101 + i)), 5000.0)
}

test "a light mode isn't passed over when the masses are coupled" {
  modes = coupled(99).posed(nearest).find()
  expect modes.missing == 0
  expect_values(modes.pairs, [100.0], 1e-3)

  vector = modes.pairs[0].vector
  expect ((vector[0] - vector[1]).abs() / (2.0).sqrt()).is_near(1.0, 1e-4)
}
