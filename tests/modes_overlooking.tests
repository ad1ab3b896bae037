// The cases where plain Lanczos iteration returns true modes that aren't the nearest ones.

import lanczos { ModeRequest }
import ./model { random_vector }
import ./structures { Structure, expect_values }

fn uneven_masses(size: Size) -> List<F64> { List.filled_by(size, i => 1.0 + F64(i * i % 7)) }

test "every copy of a ring's values is found, from a start that's a mode" {
  ring = Structure.ring(1000).posed(ModeRequest { count: 5, target: -1e-5, tolerance: 1e-11 })
  modes = ring.find()
  ring.expect_solved(modes)
  expect_values(modes.pairs[..3], [0.0, 3.947855e-5, 3.947855e-5], 1e-11)
  expect_values(modes.pairs[3..], [1.579157e-4, 1.579157e-4], 5e-11)
}

test "a symmetric start doesn't hide the antisymmetric modes" {
  request = ModeRequest {
    count: each(1, 2, 5),
    target: each(0.0, 2.1, 13.0),
    tolerance: 1e-8,
    basis_limit: 9,
  }

  rod = Structure.rod(40).posed(request)
  rod.expect_solved(rod.find())
}

test "a structure with only one value has as many modes as are asked for" {
  structure = Structure.diagonal(List.filled(30, each(0.0, 5.0)), uneven_masses(30))
  problem = structure.posed(ModeRequest { count: each(1, 5, 30), target: 2.0, tolerance: 1e-12 })
  problem.expect_solved(problem.find())
}

// The start sees the value 1, and none of the copies of a value that's a little nearer to 0.
test "a locked mode gives way to hidden ones that are only just nearer, on either side" {
  copies = each(1, 2, 3)
  hidden = each(1.0, -1.0) * (1.0 - each(0.7e-6, 5e-6, 5e-4, 0.1))
  values = [1.0] + List.filled(copies, hidden) + List.filled_by(50, i => 2.0 + F64(i))
  request = ModeRequest { count: copies, target: 0.0, tolerance: 1e-6 }
  problem = Structure.diagonal(values, uneven_masses(values.size)).posed(request)
  modes = problem.find_from([1.0] + List.filled(copies, 0.0) + List.filled(50, 1.0))
  problem.expect_solved(modes)
  if copies > 1 or hidden < 0.0 {
    expect_values(modes.pairs, List.filled(copies, hidden), 1e-7)
  }
}

test "all the modes that hidden ones beat count as missing once those are seen" {
  values = [1.0, -2.0, 3.0, 4.0, -5.0, 6.0] + List.filled_by(54, i => 20.0 + F64(i))
  request = ModeRequest { count: 4, target: 0.0, tolerance: 1e-9 }
  problem = Structure.diagonal(values, uneven_masses(60)).posed(request)
  var modes = problem.find_from(List.filled(3, 0.0) + List.filled(57, 1.0), budget: 0)
  var missing = List<Int>()
  for _ in 0..300 {
    problem.resume(edit modes, 6)
    missing.push(modes.missing)
  }

  missing.dedup()
  expect missing == [4, 3, 2, 1, 4, 3, 2, 1, 0]
  problem.expect_solved(modes)
}

test "a second search finds the copy that the first one left" {
  values = [1.0, 1.0, 1.1] + List.filled_by(57, i => 2.0 + F64(i))
  request = ModeRequest { count: 1, target: 0.0, tolerance: 1e-4, basis_limit: 6 }
  problem = Structure.diagonal(values, List.filled(60, 1.0)).posed(request)
  found = problem.find().pairs[0].vector

  // This solver moves the mode that was found out to infinity.
  var modes = problem.find(budget: 0)
  problem.resume_with(edit modes, 1000, :solver, (x, edit y) => {
    problem.answer(:solver, x, edit y)
    along = found[0] * y[0] + found[1] * y[1]
    for i in 0..2 { y[i] -= along * found[i] }
  })

  problem.expect_solved(modes)
}

test "a trusted start saves the fresh search" {
  request = ModeRequest { count: each(2, 5), target: each(0.0, 2.1), tolerance: 1e-9 }
  guarded = Structure.rod(200).posed(request)
  trusting = Structure.rod(200).posed(ModeRequest { ..request, trusts_start: true })
  start = random_vector(200, 1)
  modes = trusting.find_from(start)
  trusting.expect_solved(modes)
  expect 3 * modes.calls().total() < 2 * guarded.find_from(start).calls().total()
}

// The lone value converges in a few steps, long before the edge of the crowd shows where it is.
test "a lone value doesn't win over a nearer one that a crowd hides on the other side" {
  set_time_limit(120s)
  side = each(1.0, -1.0)
  count = each(1, 2)
  crowd = List.filled_by(300, i => -side * (1.0 + F64(i) / 150.0))
  values = List.filled(count - 1, 0.5) + [side * 1.002] + crowd
  request = ModeRequest {
    count,
    target: 0.0,
    tolerance: 1e-6,
    basis_limit: count + each(2, 3, 20),
    trusts_start: each(false, true),
  }

  problem = Structure.diagonal(values, uneven_masses(values.size)).posed(request)
  problem.expect_solved(problem.find())
}

test "a search ends when the last place is tied across the target" {
  count = each(1, 3)
  request = ModeRequest {
    count,
    target: 19.5,
    tolerance: 1e-10,
    basis_limit: count + each(2, 3, 20),
    trusts_start: each(false, true),
  }

  masses = each(List.filled(40, 1.0), uneven_masses(40))
  problem = Structure.diagonal(List.filled_by(40, i => F64(i)), masses).posed(request)
  problem.expect_solved(problem.find(budget: 2000))
}

test "a crowd that's clearly further away doesn't have to converge" {
  values = [1.0] + List.filled_by(2000, i => -2.0 - F64(i) / 1000.0)
  request = ModeRequest { count: 1, target: 0.0, tolerance: 1e-9, basis_limit: each(3, 22) }
  problem = Structure.diagonal(values, uneven_masses(values.size)).posed(request)
  problem.expect_solved(problem.find(budget: 150))
}

// Plain noise has as little of this mode as the start does, once it's weighed by M.
test "a very light mode isn't passed over" {
  masses = List.filled_by(40, i => if i == 1 { each(1e-8, 1e-16) } else { 1.0 })
  request = ModeRequest { count: 2, target: -5.0, tolerance: 1e-2, basis_limit: each(4, 6) }
  problem = Structure.diagonal(List.filled_by(40, i => F64(i)), masses).posed(request)
  problem.expect_solved(problem.find())
}

// Beside the nearest mode's huge Ritz value, the projection can't tell its neighbors apart.
test "a target that's almost on a value doesn't hide which neighbor is nearer" {
  request = ModeRequest {
    count: 2,
    target: 1.0 + each(1e-11, -1e-11),
    tolerance: 1e-12,
    basis_limit: each(4, 6),
    trusts_start: each(false, true),
  }

  problem = Structure.diagonal(List.filled_by(23, i => F64(i)), uneven_masses(23)).posed(request)
  problem.expect_solved(problem.find_from(random_vector(23, each(0..20))))
}
