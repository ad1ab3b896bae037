// Runs the search for modes at full size, on a rod whose K has 2 on the diagonal and -1 beside it,
// and whose M has 4/6 and 1/6.
import lanczos { ModeRequest, Modes }
import math { pi }
import ./common/full_size { Expected, fault_in, peak_bytes }

const count = 5

fn multiply(diagonal: F64, beside: F64, x: [F64], edit y: [F64]) {
  for i in 0..x.size {
    y[i] = diagonal * x[i]
    if i > 0 { y[i] += beside * x[i - 1] }
    if i + 1 < x.size { y[i] += beside * x[i + 1] }
  }
}

fn stiffness(x: [F64], edit y: [F64]) { multiply(2.0, -1.0, x, edit y) }
fn mass(x: [F64], edit y: [F64]) { multiply(4.0 / 6.0, 1.0 / 6.0, x, edit y) }

// Solves K * y = x. Elimination leaves (i + 2) / (i + 1) as the pivot of row i.
fn solve(x: [F64], edit y: [F64]) {
  y.copy_from(x)
  for i in 1..x.size { y[i] += y[i - 1] * F64(i) / F64(i + 1) }
  for i in reverse 0..x.size {
    if i + 1 < x.size { y[i] += y[i + 1] }
    y[i] *= F64(i + 1) / F64(i + 2)
  }
}

fn fault_in_search(size: Size, tolerance: F64) -> Text? {
  start = List.filled(size, 1.0)
  began = Clock.monotonic()
  request = ModeRequest { count, target: 0.0, tolerance }
  var modes = lanczos.find_modes(stiffness, mass, solve, start, request, budget: 1000) catch e {
    return "{e}"
  }

  Console.print("{size} rows: {modes.calls()} in {Clock.monotonic() - began}")
  if fault_in_modes(modes, size, tolerance) is some(fault) { return fault }

  // A tolerance that's out of reach unlocks every mode.
  for later in [1e-30, tolerance] {
    modes.set_tolerance(later) catch e { return "{e}" }
    modes.resume(stiffness, mass, solve, budget: 200) catch e { return "{e}" }
  }

  Console.print("after two changes of tolerance: {modes.calls()} in {Clock.monotonic() - began}")
  fault_in_modes(modes, size, tolerance)
}

fn fault_in_modes(modes: Modes, size: Size, tolerance: F64) -> Text? {
  if modes.missing > 0 { return "{modes.missing} pairs are missing" }
  values = List.filled_by(count, i => {
    t = pi * F64(i + 1) / F64(size + 1)
    12.0 * (t / 2.0).sin().powi(2) / (2.0 + t.cos())
  })

  fault_in(modes.pairs, Expected { values, tolerance, overlap: 1e-12 }, stiffness, mass)
}

fn main() -> u8 {
  for (size, tolerance) in [(100_000, 1e-13), (1_000_000, 1e-14)] {
    if fault_in_search(size, tolerance) is some(fault) {
      Log.line("with {size} rows, {fault}")
      return 1
    }
  }

  Console.print("it held {peak_bytes() >> 20} MB in all")
  0
}
