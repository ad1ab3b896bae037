// Counts how often `find_modes` passes over a mode that's 10, 100 or 1,000 tolerances nearer than
// the one that it returns. README.md has the counts that this prints.
import lanczos { ModeRequest }

// A diagonal matrix, but for one item that joins the first two rows.
data Matrix { diagonal: List<F64>, joint: F64 = 0.0 }

fn Matrix.multiply(self, x: [F64], edit y: [F64]) {
  for i, item in @diagonal { y[i] = item * x[i] }
  y[0] += @joint * x[1]
  y[1] += @joint * x[0]
}

fn Matrix.solve(self, x: [F64], edit y: [F64]) {
  for i, item in @diagonal { y[i] = x[i] / item }
  ratio = @joint / @diagonal[0]
  y[1] = (x[1] - ratio * x[0]) / (@diagonal[1] - ratio * @joint)
  y[0] -= ratio * y[1]
}

data Structure { stiffness: Matrix, mass: Matrix, lowest: F64 }

// Its values are 100 and 200 in the first two rows, and then 100.1, 101, 102 and so on.
fn coupled(size: Size, coupling: F64) -> Structure {
  own = 200.0 * coupling + 150.0
  stiffnesses = [own, own, 100.1] + List.filled_by(size - 3, i => F64(101 + i))
  masses = List.filled_by(size, i => if i < 2 { coupling + 1.0 } else { 1.0 })
  Structure {
    stiffness: Matrix { diagonal: stiffnesses, joint: own - 100.0 },
    mass: Matrix { diagonal: masses, joint: coupling },
    lowest: 100.0,
  }
}

// Its values are 10, 10.0001, 11, 12 and so on.
fn uneven(size: Size) -> Structure {
  Structure {
    stiffness: Matrix {
      diagonal: [10.0, 10_000_100.0] + List.filled_by(size - 2, i => F64(11 + i)),
    },
    mass: Matrix { diagonal: List.filled_by(size, i => if i == 1 { 1e6 } else { 1.0 }) },
    lowest: 10.0,
  }
}

// `tightened` is the uneven structure, run to the end at 1e-3 first.
type Family = coupled | heavier | uneven | tightened

fn Family.structure(self, size: Size) -> Structure {
  match self {
    :coupled => coupled(size, 5000.0)
    :heavier => coupled(size, 500_000.0)
    :uneven | :tightened => uneven(size)
  }
}

// `most_calls` is half as many again as a search took on average before it had a lookout. For going
// on after a tighter tolerance, it's as many as a new search took.
data Trial { family: Family, tolerance: F64, most_wrong: Int, most_calls: Int }

const trials = [
  Trial { family: :coupled, tolerance: 1e-2, most_wrong: 10, most_calls: 277 },
  Trial { family: :coupled, tolerance: 1e-3, most_wrong: 3, most_calls: 313 },
  Trial { family: :coupled, tolerance: 1e-4, most_wrong: 1, most_calls: 340 },
  Trial { family: :heavier, tolerance: 1e-2, most_wrong: 30, most_calls: 313 },
  Trial { family: :heavier, tolerance: 1e-3, most_wrong: 10, most_calls: 357 },
  Trial { family: :heavier, tolerance: 1e-4, most_wrong: 1, most_calls: 373 },
  Trial { family: :uneven, tolerance: 1e-5, most_wrong: 3, most_calls: 195 },
  Trial { family: :uneven, tolerance: 1e-6, most_wrong: 3, most_calls: 195 },
  Trial { family: :uneven, tolerance: 1e-7, most_wrong: 1, most_calls: 195 },
  Trial { family: :tightened, tolerance: 1e-5, most_wrong: 3, most_calls: 130 },
  Trial { family: :tightened, tolerance: 1e-6, most_wrong: 3, most_calls: 130 },
  Trial { family: :tightened, tolerance: 1e-7, most_wrong: 1, most_calls: 130 },
]

// Returns whether the search found the lowest mode, and its calls at the last tolerance.
fn Trial.search(self, size: Size) -> (Bool, Int) {
  Structure { stiffness, mass, lowest } = @family.structure(size)
  first_tolerance = if @family == :tightened { 1e-3 } else { @tolerance }
  var modes = lanczos.find_modes(
    (x, edit y) => stiffness.multiply(x, edit y),
    (x, edit y) => mass.multiply(x, edit y),
    (x, edit y) => stiffness.solve(x, edit y),
    List.filled(size, 1.0),
    ModeRequest { count: 1, target: 0.0, tolerance: first_tolerance },
    budget: if @family == :tightened { 20_000 } else { 0 },
  )

  before = modes.calls().total()
  modes.set_tolerance(@tolerance)
  modes.resume(
    (x, edit y) => stiffness.multiply(x, edit y),
    (x, edit y) => mass.multiply(x, edit y),
    (x, edit y) => stiffness.solve(x, edit y),
    budget: 20_000,
  )

  if modes.missing > 0 { panic("every search finishes") }
  (modes.pairs[0].value.is_near(lowest, @tolerance), modes.calls().total() - before)
}

const sizes = 1000

fn Trial.passes(self) -> Bool {
  var wrong = 0, total = 0
  for size in 50..50 + sizes {
    (is_right, calls) = @search(size)
    wrong += Int(not is_right)
    total += calls
  }

  average = total / sizes
  Console.print("{@family.name} at {@tolerance}: {wrong} of {sizes} wrong, {average} calls each")
  wrong <= @most_wrong and average <= @most_calls
}

fn main() -> u8 {
  verdicts = trials.map(trial => trial.passes())
  if verdicts.has(false) { 1 } else { 0 }
}
