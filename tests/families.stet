// Problems in any size whose best value can hide behind a close neighbor. The tests take single
// ones, and the scripts count how often a whole family goes wrong.

// The diagonal 1, 1.001, 2, 3 and so on.
pub fn close_pair(size: Size) -> List<F64> {
  [1.0, 1.001] + List.filled_by(size - 2, i => F64(i + 2))
}

// A diagonal matrix, but for one item that joins the first two rows.
pub data Joined { diagonal: List<F64>, joint: F64 = 0.0 }

pub fn Joined.multiply(self, x: [F64], edit y: [F64]) {
  for i, item in @diagonal { y[i] = item * x[i] }
  y[0] += @joint * x[1]
  y[1] += @joint * x[0]
}

pub fn Joined.solve(self, x: [F64], edit y: [F64]) {
  for i, item in @diagonal { y[i] = x[i] / item }
  ratio = @joint / @diagonal[0]
  y[1] = (x[1] - ratio * x[0]) / (@diagonal[1] - ratio * @joint)
  y[0] -= ratio * y[1]
}

// `values` are those of K * v = value * M * v. The first is the nearest to 0.
pub data JoinedStructure { stiffness: Joined, mass: Joined, values: List<F64> }

// Unit masses, with a heavy one midway between the first two rows. The first value's mode, along
// (1, -1, 0, ...), leaves that one still, so it's light though its rows are heavy.
pub fn coupled_with(values: [F64], coupling: F64) -> JoinedStructure {
  together = values[1] * (2.0 * coupling + 1.0)
  own = (together + values[0]) / 2.0
  masses = List.filled_by(values.size, i => if i < 2 { coupling + 1.0 } else { 1.0 })
  JoinedStructure {
    stiffness: Joined { diagonal: [own, own] + values[2..], joint: (together - values[0]) / 2.0 },
    mass: Joined { diagonal: masses, joint: coupling },
    values,
  }
}

// Its values are 100 and 200 in the first two rows, and then 100.1, 101, 102 and so on.
pub fn coupled(size: Size, coupling: F64 = 5000.0) -> JoinedStructure {
  coupled_with([100.0, 200.0, 100.1] + List.filled_by(size - 3, i => F64(101 + i)), coupling)
}

// Its values are 10, 10.0001, 11, 12 and so on. The second has the heavy mass, and the rest have 1.
pub fn uneven(size: Size, heavy: F64 = 1e6) -> JoinedStructure {
  values = [10.0, 10.0001] + List.filled_by(size - 2, i => F64(11 + i))
  masses = List.filled_by(size, i => if i == 1 { heavy } else { 1.0 })
  JoinedStructure {
    stiffness: Joined { diagonal: List.filled_by(size, i => values[i] * masses[i]) },
    mass: Joined { diagonal: masses },
    values,
  }
}
