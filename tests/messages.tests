// What each failure says to a user.

import lanczos { Function, ModeRequest, Request }
import ./model { Matrix }
import ./structures { Structure }

const ones = [1.0; 5]
const smallest = Request { count: 1, end: :smallest, tolerance: 1e-6 }
const nearest = ModeRequest { count: 1, target: 0.5, tolerance: 1e-6 }

fn message_of<E: Shown>(run: fn() fails E) -> Text {
  run() catch e { return "{e}" }
  panic("it didn't fail")
}

fn refusal_of(start: [F64], request: Request) -> Text {
  message_of(() => { _ = Matrix.chain(5).find(start, request) })
}

test "a bad request says what's wrong with it" {
  expect refusal_of(ones, Request { ..smallest, count: 6 })
    == "count must be from 1 to 5, the starting vector's size"
  expect refusal_of(ones, Request { ..smallest, count: 2, basis_limit: 3 })
    == "basis_limit must be at least 4"
  expect refusal_of(List.filled(each(0, 5), 0.0), smallest)
    == "the starting vector is empty or all zeros"
  expect refusal_of([1.0, 1.0, F64.nan(), 1.0, 1.0], smallest)
    == "the starting vector has an item that isn't finite"
  expect refusal_of(ones, Request { ..smallest, tolerance: 0.0 })
    == "tolerance must be finite and above 0"
}

test "a bad target says so" {
  var rod = Structure.rod(5).posed(nearest)
  rod.request.target = F64.infinity()
  expect message_of(() => { _ = rod.find() }) == "target must be finite"
}

test "a bad product says so" {
  expect message_of(() => {
    _ = lanczos.find((_, edit y) => { y[0] = F64.nan() }, ones, smallest, 20_000)
  }) == "the operator's product isn't finite, or is longer than 1e300"
}

test "a bad answer names its function" {
  (function, name) =
    each((Function.stiffness, "stiffness"), (Function.mass, "mass"), (Function.solver, "solver"))
  rod = Structure.rod(5).posed(nearest)
  var modes = rod.find(budget: 0)
  expect message_of(() => {
    rod.resume_with(edit modes, 20_000, function, (_, edit y) => { y[0] = F64.nan() })
  }) == "the {name} function's answer isn't finite, or is too long"
}

test "a negative mass says so" {
  negative = Structure.diagonal([1.0, 2.0], [-1.0, -1.0]).posed(nearest)
  expect message_of(() => { _ = negative.find() }) == "the mass matrix isn't positive definite"
}
