// Holds a search to README.md's account of memory, by running it under a limit on its heap.

import lanczos { ModeRequest, Request }
import sim
import tasks { Limits, StopReport }
import ./model { Matrix }
import ./structures { Structure }

// Vectors this long leave the small matrices well under half of one.
const size = 8192
const vector_bytes = 8 * size

fn solve_in_room_for(vectors: Int, request: Request, budget: Size) {
  matrix = Matrix.diagonal([1.0, 1.0, 0.9, 0.8] + List.filled_by(size - 4, i => F64(i).sin() / 2.0))
  start = List.filled(size, 1.0)
  tasks.isolated(limits: Limits { memory: vectors * vector_bytes + vector_bytes / 2 }, () => {
    var solution = matrix.find(start, request, budget)
    while solution.missing > 0 {
      matrix.resume(edit solution, budget)
      expect solution.products() < 1000
    }
  })
}

test "one run holds only the basis, a work vector and the pairs" {
  count = each(1, 4)
  basis_limit = count + each(2, 10)
  request = Request { count, end: :largest, tolerance: 1e-6, basis_limit }
  solve_in_room_for(basis_limit + 1 + count, request, budget: 1000)
}

test "pausing adds only a second set of pairs, however often it's done" {
  count = each(1, 4)
  basis_limit = count + each(2, 10)
  request = Request { count, end: :largest, tolerance: 1e-6, basis_limit }
  solve_in_room_for(basis_limit + 1 + 2 * count, request, budget: each(3, 10))
}

test "a tighter tolerance needs no more room than a pause" {
  set_time_limit(120s)
  matrix = Matrix.diagonal([1.0, 1.0, 0.9, 0.8] + List.filled_by(size - 4, i => F64(i).sin() / 2.0))
  start = List.filled(size, 1.0)
  request = Request { count: 4, end: :largest, tolerance: 1e-4, basis_limit: 8 }
  budget = each(25, 1000)
  tasks.isolated(
    limits: Limits { memory: (8 + 1 + 2 * 4) * vector_bytes + vector_bytes / 2 },
    () => {
      var solution = matrix.find(start, request, budget)
      expect solution.missing < 4
      solution.set_tolerance(1e-10)
      matrix.resume(edit solution)
      expect solution.missing == 0
    },
  )
}

// This also shows that the limit on the heap is enforced.
test "the default basis has 2 * count + 20 vectors" {
  request = Request { count: 1, end: :largest, tolerance: 1e-9 }
  solve_in_room_for(22 + 1 + 1, request, budget: 1000)

  sim.allow_panics(1)
  expect solve_in_room_for(21, request, budget: 1000) fails StopReport { reason: :memory, .. }
}

// The larger limit is filled, so a second vector for each one in the basis couldn't hide.
test "a search for modes holds only the basis, six work vectors and the pairs" {
  set_time_limit(120s)
  count = each(1, 4)
  basis_limit = count + each(2, 16)
  (budget, sets_of_pairs) = each((5000, 1), (60, 2))
  values = [1.0, 1.0, -1.1, 1.2] + List.filled_by(size - 4, i => 3.0 + F64(i).sin())
  request = ModeRequest { count, target: 0.0, tolerance: 1e-6, basis_limit }
  problem = Structure.diagonal(values, List.filled_by(size, i => F64(1 + i % 3))).posed(request)
  start = List.filled(size, 1.0)

  vectors = basis_limit + 6 + sets_of_pairs * count
  tasks.isolated(limits: Limits { memory: vectors * vector_bytes + vector_bytes / 2 }, () => {
    var modes = problem.find_from(start, budget)
    while modes.missing > 0 {
      problem.resume(edit modes, budget)
      expect modes.calls().total() < 5000
    }
  })
}
