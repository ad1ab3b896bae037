// Counts how often `find` passes over a value that's 10, 100 or 1,000 tolerances better than the
// one that it returns. README.md has the counts that this prints.
import lanczos { Request }
import random
import /tests/families { close_pair }

// `most_products` limits the average search. It allows for the products that converge the pairs,
// and half as many again for the lookout.
data Trial { tolerance: F64, most_wrong: Int, most_products: Int }

type Tally { searches: Int = 0, wrong: Int = 0, products: Int = 0 }

fn Tally.search(edit self, diagonal: [F64], start: [F64], request: Request, expected: [F64]) {
  solution = lanczos.find((x, edit y) => {
    for i, item in diagonal { y[i] = item * x[i] }
  }, start, request, 20_000)

  if solution.missing > 0 { panic("every search finishes") }
  @searches += 1
  @products += solution.products()
  for i, pair in solution.pairs {
    if not pair.value.is_near(expected[i], request.tolerance) {
      @wrong += 1
      return
    }
  }
}

fn Tally.passes(self, name: Str, trial: Trial) -> Bool {
  products = @products / @searches
  Console.print(
    "{name} at {trial.tolerance}: {@wrong} of {@searches} wrong, {products} products each"
  )
  @wrong <= trial.most_wrong and products <= trial.most_products
}

fn one_close_pair(tolerance: F64) -> Tally {
  var tally = Tally {}
  for size in 30..1530 {
    request = Request { count: 1, end: :smallest, tolerance }
    tally.search(close_pair(size), List.filled(size, 1.0), request, [1.0])
  }

  tally
}

fn many_close_pairs(tolerance: F64) -> Tally {
  diagonal = List.filled_by(35, i => F64(1 + i / 2) + 0.001 * F64(i % 2))
  request = Request { count: 4, end: :largest, tolerance, basis_limit: 14 }
  var tally = Tally {}, rng = random.new(1)
  for _ in 0..30_000 {
    start = List.filled_by(35, _ => rng.normal())
    tally.search(diagonal, start, request, [18.0, 17.001, 17.0, 16.001])
  }

  tally
}

const close_pair_trials = [
  Trial { tolerance: 1e-4, most_wrong: 3, most_products: 322 },
  Trial { tolerance: 1e-5, most_wrong: 1, most_products: 345 },
  Trial { tolerance: 1e-6, most_wrong: 0, most_products: 367 },
]

const many_close_pairs_trials = [
  Trial { tolerance: 1e-4, most_wrong: 3, most_products: 126 },
  Trial { tolerance: 1e-5, most_wrong: 3, most_products: 132 },
  Trial { tolerance: 1e-6, most_wrong: 0, most_products: 141 },
]

fn main() -> u8 {
  var verdicts = List<Bool>()
  for trial in close_pair_trials {
    verdicts.push(one_close_pair(trial.tolerance).passes("one close pair", trial))
  }

  for trial in many_close_pairs_trials {
    verdicts.push(many_close_pairs(trial.tolerance).passes("many close pairs", trial))
  }

  if verdicts.has(false) { 1 } else { 0 }
}
