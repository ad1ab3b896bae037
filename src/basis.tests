fn stretch(diagonal: [F64], x: [F64], edit y: [F64]) {
  for i, item in diagonal { y[i] = item * x[i] }
}

// Checks that the vectors are perpendicular, and the equation that's given above the type.
fn Basis.expect_sound(self, diagonal: [F64]) {
  var held = @locked.map(finished => finished.pair.vector) + @active
  if @next is some(next) { held.push(next) }
  expect held.size == @size() and held.size <= @limit
  for i, a in held {
    for j, b in held { expect (vectors.dot(a, b) - F64(Int(i == j))).abs() <= 1e-13 }
  }

  for i, vector in @active {
    var rest = List.filled(@dimension, 0.0)
    stretch(diagonal, vector, edit rest)
    for j, other in @active {
      vectors.add_multiple(edit rest, -@projection[max(i, j)][min(i, j)], other)
    }

    if @next is some(next) { vectors.add_multiple(edit rest, -@coupling[i], next) }
    for finished in @locked {
      vectors.add_multiple(
        edit rest,
        -vectors.dot(rest, finished.pair.vector),
        finished.pair.vector,
      )
    }

    expect vectors.length(rest) <= 1e-12
  }
}

fn Basis.grow_on(edit self, diagonal: [F64]) {
  @set_next(@grow((x, edit y) => stretch(diagonal, x, edit y)))
}

type Step = grow | grow_fully | restart(u8) | lock | start_from_noise | start_from_first

// With so few different values, the products soon lead nowhere new.
test "any steps leave the basis sound" (steps: List<Step>, values: [u8; 8], room: u8) {
  diagonal = values.map(value => F64(value % 5))
  var basis = Basis.new(List.filled(8, 1.0), 2 + Int(room % 8))
  for step in steps {
    match step {
      :grow => if basis.can_grow_without_restart() { basis.grow_on(diagonal) }
      :grow_fully => while basis.can_grow_without_restart() { basis.grow_on(diagonal) }
      :restart(kept) => basis.restart(basis.ritz_pairs().first_items(kept % 8))
      :start_from_noise => if basis.locked.size < min(8, basis.limit) {
        basis.start_from_next_plus_noise()
      }
      :start_from_first => if basis.active.first() is some(first) {
        basis.start_from(basis.straighten(first, []))
      }
      :lock => if not basis.active.is_empty() {
        basis.restart(basis.ritz_pairs())
        measured = Pair.measure((x, edit y) => stretch(diagonal, x, edit y), basis.active[0])
        basis.lock_first(measured, basis.first_ritz().estimate)
      }
    }

    basis.expect_sound(diagonal)
  }
}

test "a Ritz pair's estimate is its residual" {
  diagonal = List.filled_by(30, i => F64(i))
  var basis = Basis.new(List.filled(30, each(5e-324, 1.0, 1e308)), 6)
  while basis.can_grow_without_restart() { basis.grow_on(diagonal) }
  expect basis.size() == 6 and basis.ritz_pairs().size == 5

  for ritz in basis.ritz_pairs() {
    measured = Pair.measure((x, edit y) => stretch(diagonal, x, edit y), basis.vector_of(ritz))
    expect measured.value.is_near(ritz.value, 1e-12)
    expect measured.residual.is_near(ritz.estimate, 1e-12)
  }
}

// A graph's hidden vectors are all perpendicular to the ones, and may lie anywhere in a long
// vector.
test "a fresh start leans toward neither the old one, the ones nor any stretch of items" {
  size = 2000
  var basis = Basis.new([1.0] + List.filled(size - 1, 0.0), 3)
  basis.start_from_next_plus_noise()
  fresh = basis.next else panic("a fresh start has a next vector")

  expect fresh[0].abs() < 0.1
  expect vectors.dot(fresh, List.filled(size, 1.0)).abs() / F64(size).sqrt() < 0.1
  for tenth in fresh.chunks(size / 10) { expect vectors.dot(tenth, tenth).is_near(0.1, 0.03) }
}

// K is diagonal with values[i] * masses[i], and the target is 0.
fn divide_or_weigh(values: [F64], masses: [F64], function: Function, x: [F64], edit y: [F64]) {
  for i, mass in masses {
    y[i] = match function {
      :stiffness => values[i] * mass * x[i]
      :mass => mass * x[i]
      :solver => x[i] / (values[i] * mass)
    }
  }
}

fn Basis.expect_perpendicular_through(self, masses: [F64]) {
  var held = @locked.map(finished => finished.pair.vector) + @active
  if @is_coupled() and @next is some(next) { held.push(next) }
  for i, a in held {
    var weighed = List.filled(@dimension, 0.0)
    stretch(masses, a, edit weighed)
    for j, b in held {
      expect vectors.dot(weighed, b).is_near(F64(Int(i == j)), 1e-13)
    }
  }
}

fn Basis.expect_along_locked(self, take vector: List<F64>, masses: [F64]) {
  var weighed = List.filled(@dimension, 0.0)
  stretch(masses, vector, edit weighed)
  for finished in @locked {
    vectors.add_multiple(
      edit vector,
      -vectors.dot(weighed, finished.pair.vector),
      finished.pair.vector,
    )
  }

  expect vectors.length(vector) <= 1e-12
}

// It locks pairs that are far from converged, which turns the other vectors a long way.
test "any steps leave the basis perpendicular through M" (
  steps: List<Step>,
  items: [u8; 8],
  room: u8,
) {
  values = items.map(item => F64(item % 5) - 1.5)
  masses = items.map(item => (10.0).powi(Int(item / 5 % 7) - 3))
  var basis = Basis.new(List.filled(8, 1.0), 2 + Int(room % 8)), calls = Calls {}
  for step in steps {
    before = calls.total()
    match step {
      :grow | :grow_fully => if not basis.is_full() {
        next = basis.grow_with_mass(
          (function, x, edit y) => divide_or_weigh(values, masses, function, x, edit y),
          edit calls,
        )

        if basis.is_full() { basis.restart(basis.ritz_pairs()[1..]) }
        basis.set_next(next)
      }
      :restart(kept) => basis.restart(basis.ritz_pairs().first_items(kept % 8))
      :start_from_noise => if not basis.is_full() { basis.start_from_noise() }
      :start_from_first => if basis.active.first() is some(first) { basis.start_from(first) }
      :lock => if basis.active.first() is some(first) {
        measured = refine(
          (function, x, edit y) => divide_or_weigh(values, masses, function, x, edit y),
          edit calls,
          first,
          basis.locked,
          [],
        )

        match measured {
          some(mode) => basis.lock_refined(mode.pair, mode.pair.residual, mode.mass_product)
          none => basis.expect_along_locked(List.filled_by(8, i => first[i] / values[i]), masses)
        }
      }
    }

    expect calls.total() - before <= most_calls
    basis.expect_perpendicular_through(masses)
  }
}

// With equal masses, the residual's norm is the one that the estimate uses.
test "a refined Ritz pair's residual follows from its estimate" {
  values = List.filled_by(30, i => F64(i * i + 1))
  masses = List.filled(30, each(1e-200, 1.0, 1e200))
  var basis = Basis.new(List.filled(30, each(5e-324, 1e308)), 9), calls = Calls {}
  for _ in 0..8 {
    next = basis.grow_with_mass(
      (function, x, edit y) => divide_or_weigh(values, masses, function, x, edit y),
      edit calls,
    )

    basis.set_next(next)
  }

  ritz = basis.ritz_pairs().max_by(ritz => ritz.value) else panic("it has grown")
  measured = refine(
    (function, x, edit y) => divide_or_weigh(values, masses, function, x, edit y),
    edit calls,
    basis.vector_of(ritz),
    [],
    [],
  ) else panic("the solver is right")

  expect measured.pair.value.is_near(1.0, 1e-12) and ritz.value.is_near(1.0, 1e-12)
  expect (measured.pair.residual / ritz.estimate).is_near(1.0, 1e-3)
  expect calls.solver == 9 and calls.stiffness == 1
}

test "a mode's parts along the active vectors follow from its part along the next" {
  values = List.filled_by(30, i => F64(i) - 10.3)
  masses = List.filled_by(30, i => F64(1 + i % 4))
  var basis = Basis.new(List.filled(30, 1.0), 7), calls = Calls {}
  for _ in 0..9 {
    next = basis.grow_with_mass(
      (function, x, edit y) => divide_or_weigh(values, masses, function, x, edit y),
      edit calls,
    )

    if basis.is_full() { basis.restart(basis.ritz_pairs()[..3]) }
    basis.set_next(next)
  }

  mode = each(0, 13, 29)
  next = basis.next else panic("it has a next vector")
  for at, vector in basis.active {
    ratio = basis.part_ratio(basis.ritz_pairs(), 1.0 / values[mode], at)
    expect (ratio * next[mode].abs()).is_near(vector[mode].abs(), 1e-12)
  }
}
