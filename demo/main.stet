// Finds the lowest tones of a square drum, and draws how its skin moves in the first one.
import lanczos { Request }

const side = 60

// The skin is a grid of points that's fixed at the rim. Each point is pulled by its four neighbors.
fn stiffness(x: [F64], edit y: [F64]) {
  for row in 0..side {
    for column in 0..side {
      at = row * side + column
      y[at] = 4.0 * x[at]
      if row > 0 { y[at] -= x[at - side] }
      if row < side - 1 { y[at] -= x[at + side] }
      if column > 0 { y[at] -= x[at - 1] }
      if column < side - 1 { y[at] -= x[at + 1] }
    }
  }
}

fn draw(mode: [F64]) {
  shades = " .:-=+*#%@"
  var peak = 0.0
  for height in mode { peak = max(peak, height.abs()) }
  for row in 2..side by 5 {
    var line = ""
    for column in 0..side by 2 {
      line.push_char(
        Char(shades[(10.0 * mode[row * side + column].abs() / peak).to_int_clamped(0, 9)])
      )
    }

    Console.print(line.trim_end())
  }
}

fn main() -> u8 {
  request = Request { count: 6, end: :smallest, tolerance: 1e-9 }
  var solution = lanczos.find(stiffness, List.filled(side * side, 1.0), request, budget: 400)

  // A search can always be continued, but it never ends if the tolerance is out of reach.
  while solution.missing > 0 {
    Console.print(
      "{solution.missing} of {request.count} missing after {solution.products()} products"
    )
    if solution.products() >= 10_000 { return 1 }
    solution.resume(stiffness, budget: 400)
  }

  lowest = solution.pairs[0]
  for pair in solution.pairs {
    pitch = (pair.value / lowest.value).sqrt()
    Console.print("value {pair.value.to_fixed(8)}, {pitch.to_fixed(3)} times the lowest pitch")
  }

  draw(lowest.vector)
  0
}
