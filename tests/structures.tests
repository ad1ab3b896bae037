// Structures with known values, and checks that use nothing of the package's arithmetic.

import lanczos { Function, ModeRequest, Modes, Pair }
import math { pi }
import ./arithmetic { dot, length }
import ./families { JoinedStructure }

// A symmetric matrix, as the items of each row that aren't zero.
pub data Sparse { rows: List<List<(Int, F64)>> }

fn Sparse.zeros(size: Size) -> Sparse { Sparse { rows: List.filled(size, []) } }

fn Sparse.add(edit self, row: Int, column: Int, item: F64) {
  if @rows[row].find_where(((at, _)) => at == column) is some(found) {
    @rows[row][found].1 += item
  } else {
    @rows[row].push((column, item))
  }
}

pub fn Sparse.multiply(self, x: [F64], edit y: [F64]) {
  for i, row in @rows {
    for (j, item) in row { y[i] += item * x[j] }
  }
}

fn Sparse.times(self, x: [F64]) -> List<F64> {
  var y = List.filled(x.size, 0.0)
  @multiply(x, edit y)
  y
}

// `values` are those of K * v = value * M * v, where they're known.
pub data Structure { stiffness: Sparse, mass: Sparse, values: List<F64> }

fn Structure.empty(size: Size, values: [F64]) -> Structure {
  Structure { stiffness: Sparse.zeros(size), mass: Sparse.zeros(size), values }
}

fn Structure.add(edit self, row: Int, column: Int, stiffness: F64, mass: F64) {
  @stiffness.add(row, column, stiffness)
  @mass.add(row, column, mass)
}

pub fn Structure.size(self) -> Size { @mass.rows.size }

pub fn Structure.diagonal(values: [F64], masses: [F64]) -> Structure {
  var made = Structure.empty(values.size, values)
  for i, mass in masses { made.add(i, i, values[i] * mass, mass) }
  made
}

pub fn Structure.of(joined: JoinedStructure) -> Structure {
  JoinedStructure { stiffness, mass, values } = joined
  var made = Structure.empty(values.size, values)
  for i, item in stiffness.diagonal { made.add(i, i, item, mass.diagonal[i]) }
  for i in 0..2 { made.add(i, 1 - i, stiffness.joint, mass.joint) }
  made
}

pub fn Structure.rod(size: Size) -> Structure {
  values = List.filled_by(size, k => rod_value(pi * F64(k + 1) / F64(size + 1)))
  var made = Structure.empty(size, values)
  for i in 0..size {
    made.add(i, i, 2.0, 4.0 / 6.0)
    if i > 0 { made.join(i - 1, i) }
  }

  made
}

// A rod whose first and last rows are neighbors. Nearly all of its values come twice.
pub fn Structure.ring(size: Size) -> Structure {
  var made = Structure.rod(size)
  made.join(0, size - 1)
  made.values = List.filled_by(size, k => rod_value(2.0 * pi * F64(k) / F64(size)))
  made
}

fn Structure.join(edit self, a: Int, b: Int) {
  @add(a, b, -1.0, 1.0 / 6.0)
  @add(b, a, -1.0, 1.0 / 6.0)
}

fn rod_value(t: F64) -> F64 { 12.0 * (t / 2.0).sin().powi(2) / (2.0 + t.cos()) }

// A beam of length 1, with a deflection and a slope at each node. Its first node may be held fast.
pub fn Structure.beam(elements: Size, is_held: Bool = true) -> Structure {
  h = 1.0 / F64(elements)
  stiffness = [[12, 6, -12, 6], [6, 4, -6, 2], [-12, -6, 12, -6], [6, 2, -6, 4]]
  mass = [[156, 22, 54, -13], [22, 4, 13, -3], [54, 13, 156, -22], [-13, -3, -22, 4]]
  left_out = if is_held { 2 } else { 0 }
  var made = Structure.empty(2 * elements + 2 - left_out, [])
  for element in 0..elements {
    first = 2 * element - left_out
    for i in max(-first, 0)..4 {
      for j in max(-first, 0)..4 {
        slopes = h.powi(i % 2 + j % 2)
        made.add(
          first + i,
          first + j,
          F64(stiffness[i][j]) * slopes / h.powi(3),
          F64(mass[i][j]) * slopes * h / 420.0,
        )
      }
    }
  }

  made
}

// K - target * M after Gaussian elimination, with the largest item of each column as its pivot.
pub data Factors { pivots: List<Int>, lower: Sparse, upper: Sparse }

// Each row waits in `open` from its first column until it's a pivot, so a band stays cheap.
pub fn Structure.factor(self, target: F64) -> Factors {
  size = @size()
  var shifted = @stiffness, arrivals = List.filled(size, List<Int>())
  for i, row in @mass.rows {
    for (j, item) in row { shifted.add(i, j, -target * item) }
    arrivals[row.map(((j, _)) => j).min() else panic("M has a diagonal")].push(i)
  }

  var pivots = List<Int>(), lower = Sparse.zeros(size), open = List<Int>()
  for column in 0..size {
    open.extend(arrivals[column])
    best = open.find_max_by(i => shifted.item(i, column).abs()) else panic("a row is left")
    pivot = open.remove(best)
    pivots.push(pivot)
    pivot_row = copy shifted.rows[pivot]
    for i in open {
      if shifted.item(i, column) == 0.0 { continue }
      ratio = shifted.item(i, column) / shifted.item(pivot, column)
      for (j, item) in pivot_row { shifted.add(i, j, -ratio * item) }
      shifted.rows[i].retain(((j, _)) => j != column)
      lower.rows[column].push((i, ratio))
    }
  }

  Factors { pivots, lower, upper: shifted }
}

fn Sparse.item(self, row: Int, column: Int) -> F64 {
  @rows[row].first_where(((at, _)) => at == column)?.1 else 0.0
}

pub fn Factors.solve(self, x: [F64], edit y: [F64]) {
  var rest = copy x
  for column, pivot in @pivots {
    for (i, ratio) in @lower.rows[column] { rest[i] -= ratio * rest[pivot] }
  }

  for column, pivot in reverse @pivots {
    for (j, item) in @upper.rows[pivot] {
      if j > column { rest[pivot] -= item * y[j] }
    }

    y[column] = rest[pivot] / @upper.item(pivot, column)
  }
}

// A structure, a request, and a solver for the request's target.
pub data Problem { structure: Structure, request: ModeRequest, factors: Factors }

pub fn Structure.posed(self, request: ModeRequest) -> Problem {
  Problem { structure: self, request, factors: @factor(request.target) }
}

pub fn Problem.answer(self, function: Function, x: [F64], edit y: [F64]) {
  match function {
    :stiffness => @structure.stiffness.multiply(x, edit y)
    :mass => @structure.mass.multiply(x, edit y)
    :solver => @factors.solve(x, edit y)
  }
}

pub fn Problem.resume(self, edit modes: Modes, budget: Size) {
  @resume_with(edit modes, budget, :solver, (x, edit y) => @answer(:solver, x, edit y))
}

// Goes on with a stand-in for one of the three functions.
pub fn Problem.resume_with<E>(
  self,
  edit modes: Modes,
  budget: Size,
  replaced: Function,
  stand_in: fn([F64], edit [F64]) fails E,
) {
  match replaced {
    :stiffness => modes.resume(
      stand_in,
      (x, edit y) => @answer(:mass, x, edit y),
      (x, edit y) => @answer(:solver, x, edit y),
      budget,
    )
    :mass => modes.resume(
      (x, edit y) => @answer(:stiffness, x, edit y),
      stand_in,
      (x, edit y) => @answer(:solver, x, edit y),
      budget,
    )
    :solver => modes.resume(
      (x, edit y) => @answer(:stiffness, x, edit y),
      (x, edit y) => @answer(:mass, x, edit y),
      stand_in,
      budget,
    )
  }
}

pub fn Problem.find_from(self, start: [F64], budget: Size = 20_000) -> Modes {
  lanczos.find_modes(
    (x, edit y) => @answer(:stiffness, x, edit y),
    (x, edit y) => @answer(:mass, x, edit y),
    (x, edit y) => @answer(:solver, x, edit y),
    start,
    @request,
    budget,
  )
}

// Starts from all ones.
pub fn Problem.find(self, budget: Size = 20_000) -> Modes {
  @find_from(List.filled(@structure.size(), 1.0), budget)
}

// What has to hold of any result, finished or not, whatever the solver does.
pub fn Problem.expect_honest(self, modes: Modes) {
  pairs = modes.pairs
  expect pairs.size <= @request.count and pairs.map(pair => pair.value).is_sorted()
  expect modes.missing == @request.count - pairs.count(pair => pair.is_converged)
  expect modes.basis_size() <= (@request.basis_limit else (2 * @request.count + 20))

  for at, pair in pairs {
    weighed = @structure.mass.times(pair.vector)
    var errors = @structure.stiffness.times(pair.vector)
    for i, x in weighed { errors[i] -= pair.value * x }

    expect (length(errors) / length(weighed)).is_near(pair.residual, 1e-12 * pair.residual)
    if pair.is_converged { expect pair.residual <= @request.tolerance }

    expect dot(pair.vector, weighed).is_near(1.0, 1e-13)
    for earlier in pairs[..at] { expect dot(earlier.vector, weighed).is_near(0.0, 1e-13) }
  }
}

// Each pair has a true value of its own, and those are the nearest ones.
pub fn Problem.expect_solved(self, modes: Modes) {
  @expect_honest(modes)
  expect modes.missing == 0

  (target, tolerance) = (@request.target, @request.tolerance)
  var unused = @structure.values.sorted()
  for pair in modes.pairs {
    at = unused.find_where(value => value.is_near(pair.value, tolerance))
    _ = unused.remove(at else panic("{pair.value} is no value of the structure's"))
  }

  nearest = @structure.values.map(value => (value - target).abs()).sorted()
  for i, distance in modes.pairs.map(pair => (pair.value - target).abs()).sorted() {
    expect distance.is_near(nearest[i], tolerance)
  }
}

pub fn expect_values(pairs: [Pair], values: [F64], error: F64) {
  expect pairs.size == values.size
  for i, pair in pairs { expect pair.value.is_near(values[i], error) }
}
