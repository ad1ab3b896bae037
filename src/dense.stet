// Finds all the eigenpairs of a small symmetric matrix. Plane rotations make it tridiagonal, and
// implicit QR sweeps with Wilkinson's shift then make it diagonal.

import ./vectors

pub data Eigenpair { value: F64, vector: List<F64> }

// Wilkinson's shift always converges, and usually in two or three sweeps for each value.
const max_sweeps = 100

// The original matrix is always transpose(axes) * matrix * axes.
type Reduction { matrix: List<List<F64>>, axes: List<List<F64>> }

// Takes a finite matrix as its lower triangle, where row i has i + 1 items. The vectors that it
// returns are perpendicular, of length 1, and in no particular order.
pub fn eigenpairs(triangle: [List<F64>]) -> List<Eigenpair> {
  claim result.size == triangle.size

  size = triangle.size
  var scale = F64.smallest_normal()
  for row in triangle { scale = max(scale, vectors.largest_magnitude(row)) }

  var reduction = Reduction {
    matrix: square(size, (i, j) => triangle[max(i, j)][min(i, j)] / scale),
    axes: square(size, (i, j) => if i == j { 1.0 } else { 0.0 }),
  }

  reduction.tridiagonalize()
  for last in reverse 0..size { reduction.split_off(last) }
  List.filled_by(size, i => {
    Eigenpair { value: reduction.matrix[i][i] * scale, vector: reduction.axes[i] }
  })
}

fn square(size: Size, item: fn(Int, Int) -> F64) -> List<List<F64>> {
  List.filled_by(size, i => List.filled_by(size, j => item(i, j)))
}

// It starts from the bottom, since a Lanczos matrix's last rows are tridiagonal already.
fn Reduction.tridiagonalize(edit self) {
  for row in reverse 0..@matrix.size {
    for column in 0..row - 1 {
      if @matrix[row][column] == 0.0 { continue }
      @rotate(column, @matrix[row][column + 1], -@matrix[row][column], 0, row)
      @clear(row, column)
    }
  }
}

// Sweeps until the item at (last, last) is an eigenvalue.
fn Reduction.split_off(edit self, last: Int) {
  for _ in 0..max_sweeps {
    var first = last
    while first > 0 and @is_coupled(first) { first -= 1 }
    if first > 0 { @clear(first, first - 1) }
    if first == last { return }
    @sweep(first, last)
  }

  panic("QR sweeps converge on a finite symmetric matrix")
}

// Whether a row is tied to the one above it by more than rounding. The matrix is scaled to 1, so
// the last term settles a block of zeros.
fn Reduction.is_coupled(self, row: Int) -> Bool {
  neighbors = @matrix[row][row].abs() + @matrix[row - 1][row - 1].abs()
  @matrix[row][row - 1].abs() > F64.epsilon() * (neighbors / 2.0 + F64.epsilon())
}

// The first rotation puts a bulge outside the three diagonals, and the others chase it off the end.
fn Reduction.sweep(edit self, first: Int, last: Int) {
  shifted = @matrix[first][first] - @shift(last)
  @rotate(first, shifted, @matrix[first + 1][first], first, min(first + 2, last))
  for row in first + 1..last {
    @rotate(row, @matrix[row][row - 1], @matrix[row + 1][row - 1], row - 1, min(row + 2, last))
    @clear(row + 1, row - 1)
  }
}

// The eigenvalue of the last 2 by 2 block that's closer to its last item.
fn Reduction.shift(self, last: Int) -> F64 {
  corner = @matrix[last][last]
  coupling = @matrix[last][last - 1]
  half_gap = (@matrix[last - 1][last - 1] - corner) / 2.0
  corner - coupling * coupling / (half_gap + half_gap.hypot(coupling).copysign(half_gap))
}

// Turns axes `at` and `at + 1` so that (x, y) lies along the first. Their rows of the matrix have
// to be zero outside the columns first..=last.
fn Reduction.rotate(edit self, at: Int, x: F64, y: F64, first: Int, last: Int) {
  larger = max(x.abs(), y.abs())
  if larger == 0.0 { return }

  // Dividing first keeps the rotation accurate when both numbers are subnormal.
  (a, b) = (x / larger, y / larger)
  radius = (a * a + b * b).sqrt()
  (cos, sin) = (a / radius, b / radius)

  turn(edit @axes[at], edit @axes[at + 1], cos, sin)
  turn(edit @matrix[at][first..last + 1], edit @matrix[at + 1][first..last + 1], cos, sin)
  for edit row in @matrix[first..last + 1] {
    (row[at], row[at + 1]) = (cos * row[at] + sin * row[at + 1], cos * row[at + 1] - sin * row[at])
  }

  // These two were rounded differently, and a block that isn't symmetric may never converge.
  @matrix[at][at + 1] = @matrix[at + 1][at]
}

fn turn(edit xs: [F64], edit ys: [F64], cos: F64, sin: F64) {
  require xs.size == ys.size

  for i in 0..xs.size {
    (xs[i], ys[i]) = (cos * xs[i] + sin * ys[i], cos * ys[i] - sin * xs[i])
  }
}

fn Reduction.clear(edit self, row: Int, column: Int) {
  @matrix[row][column] = 0.0
  @matrix[column][row] = 0.0
}
