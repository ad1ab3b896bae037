// Counts how often `find_modes` passes over a mode that's 10, 100 or 1,000 tolerances nearer than
// the one that it returns. README.md has the counts that this prints.
import lanczos { ModeRequest }
import /tests/families { JoinedStructure, coupled, uneven }

// `tightened` is the uneven structure, run to the end at 1e-3 first.
type Family = coupled | heavier | uneven | tightened

fn Family.structure(self, size: Size) -> JoinedStructure {
  match self {
    :coupled => coupled(size)
    :heavier => coupled(size, 500_000.0)
    :uneven | :tightened => uneven(size)
  }
}

// `most_calls` limits the average search. It allows for the calls that converge the mode, and half
// as many again for the lookout. Going on after a tighter tolerance is only allowed the first part,
// since it should cost less than a new search.
data Trial { family: Family, tolerance: F64, most_wrong: Int, most_calls: Int }

const trials = [
  Trial { family: :coupled, tolerance: 1e-2, most_wrong: 10, most_calls: 277 },
  Trial { family: :coupled, tolerance: 1e-3, most_wrong: 3, most_calls: 313 },
  Trial { family: :coupled, tolerance: 1e-4, most_wrong: 1, most_calls: 340 },
  Trial { family: :heavier, tolerance: 1e-2, most_wrong: 30, most_calls: 313 },
  Trial { family: :heavier, tolerance: 1e-3, most_wrong: 10, most_calls: 357 },
  Trial { family: :heavier, tolerance: 1e-4, most_wrong: 1, most_calls: 373 },
  Trial { family: :uneven, tolerance: 1e-5, most_wrong: 3, most_calls: 195 },
  Trial { family: :uneven, tolerance: 1e-6, most_wrong: 3, most_calls: 195 },
  Trial { family: :uneven, tolerance: 1e-7, most_wrong: 1, most_calls: 195 },
  Trial { family: :tightened, tolerance: 1e-5, most_wrong: 3, most_calls: 130 },
  Trial { family: :tightened, tolerance: 1e-6, most_wrong: 3, most_calls: 130 },
  Trial { family: :tightened, tolerance: 1e-7, most_wrong: 1, most_calls: 130 },
]

// Returns whether the search found the lowest mode, and its calls at the last tolerance.
fn Trial.search(self, size: Size) -> (Bool, Int) {
  JoinedStructure { stiffness, mass, values } = @family.structure(size)
  first_tolerance = if @family == :tightened { 1e-3 } else { @tolerance }
  var modes = lanczos.find_modes(
    (x, edit y) => stiffness.multiply(x, edit y),
    (x, edit y) => mass.multiply(x, edit y),
    (x, edit y) => stiffness.solve(x, edit y),
    List.filled(size, 1.0),
    ModeRequest { count: 1, target: 0.0, tolerance: first_tolerance },
    budget: if @family == :tightened { 20_000 } else { 0 },
  )

  before = modes.calls().total()
  modes.set_tolerance(@tolerance)
  modes.resume(
    (x, edit y) => stiffness.multiply(x, edit y),
    (x, edit y) => mass.multiply(x, edit y),
    (x, edit y) => stiffness.solve(x, edit y),
    budget: 20_000,
  )

  if modes.missing > 0 { panic("every search finishes") }
  (modes.pairs[0].value.is_near(values[0], @tolerance), modes.calls().total() - before)
}

const sizes = 1000

fn Trial.passes(self) -> Bool {
  var wrong = 0, total = 0
  for size in 50..50 + sizes {
    (is_right, calls) = @search(size)
    wrong += Int(not is_right)
    total += calls
  }

  average = total / sizes
  Console.print("{@family.name} at {@tolerance}: {wrong} of {sizes} wrong, {average} calls each")
  wrong <= @most_wrong and average <= @most_calls
}

fn main() -> u8 {
  verdicts = trials.map(trial => trial.passes())
  if verdicts.has(false) { 1 } else { 0 }
}
