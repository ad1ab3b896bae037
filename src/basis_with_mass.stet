// The same basis, for a structure. Its operator A multiplies by M and then solves, which turns a
// mode's value into 1 / (value - target). A is symmetric if every length and angle is taken through
// M, so that's how they're taken here.
//
// Keeping M times each vector would double the memory, so every angle costs a call of M.

part of basis

// Neither `grow_with_mass` nor `refine` makes more calls than this.
pub const most_calls = 6

// This leaves room for the sums that finding the Ritz pairs forms.
const largest_projection = 1e305

// Until the next vector has a part in the equation, it can be any vector that isn't zero.
fn Basis.is_coupled(self) -> Bool { @coupling.any(weight => weight != 0.0) }

// Takes one Lanczos step, or draws noise if there's no next vector. If a call fails, the step can
// be tried again.
//
// It returns its work vector, for `set_next`. So a step may fill the basis, and the least limit has
// room to keep a Ritz pair on each side of the target.
pub fn Basis.grow_with_mass<E>(
  edit self,
  functions: fn(Function, [F64], edit [F64]) fails E,
  edit calls: Calls,
) -> List<F64>? {
  require not @is_full()

  claim structure.apply.calls.size <= most_calls
  claim calls.has_counted_since(old calls)
  claim identical(@locked, old @locked) and @limit == old @limit

  var newest = @next else return @draw(functions, edit calls)
  earlier = locked_vectors(@locked) + borrow_all(@active)
  if not @is_coupled() and separate(functions, edit calls, edit newest, earlier) == 0.0 {
    @next = none
    return none
  }

  weighed = structure.weigh(functions, edit calls, newest).product
  var solution = structure.apply(functions, edit calls, :solver, weighed)
  own = vectors.dot(solution, weighed)
  row = @coupling + [own]

  var remainder = 0.0
  if earlier.size + 1 < @dimension {
    all = earlier + [newest[..]]
    vectors.add_combination(edit solution, row.map(weight => -weight), all[@locked.size..])
    remainder = separate(functions, edit calls, edit solution, all)
  }

  if not (own.abs() + remainder <= largest_projection) { fail BadAnswer { function: :solver } }
  @next = none
  @coupling = List.filled(@active.size, 0.0) + [remainder]
  @active.push(newest)
  @projection.push(row)
  if remainder > 0.0 { solution } else { none }
}

// Plain noise would leave a very light part almost none of the mass, and hide its modes. So each
// item is scaled by the size of its row of M, which one product with other noise shows well enough.
fn Basis.draw<E>(
  edit self,
  functions: fn(Function, [F64], edit [F64]) fails E,
  edit calls: Calls,
) -> List<F64> {
  var rng = @rng
  var probe = List.filled_by(@dimension, _ => rng.normal())
  _ = vectors.normalize(edit probe)
  var noise = structure.weigh(functions, edit calls, probe).product
  for edit x in noise {
    x = rng.normal() / if x == 0.0 { 1.0 } else { x.abs().sqrt() }
  }

  @rng = rng
  noise
}

// Applies A to a Ritz pair's vector, and measures the result. The vector itself still has traces
// of the highest modes, which A hardly sees but which K magnifies far past any tolerance.
//
// The result is perpendicular to the converged pairs, and to the guesses that go out with it. It's
// none if that leaves nothing of it.
pub fn refine<E>(
  functions: fn(Function, [F64], edit [F64]) fails E,
  edit calls: Calls,
  vector: [F64],
  converged: [LockedPair],
  guesses: [Pair],
) -> MeasuredMode? {
  claim structure.apply.calls.size <= most_calls
  claim calls.has_counted_since(old calls)
  claim if succeeds and result is some(measured) {
    pair.was_measured_as_mode(measured.pair) and not measured.pair.is_converged
  }

  weighed = structure.weigh(functions, edit calls, vector).product
  var solution = structure.apply(functions, edit calls, :solver, weighed)

  // A second pass is seldom needed, but it gives a measurement a price that a budget can plan for.
  others = locked_vectors(converged) + vectors_of(guesses)
  if separate(functions, edit calls, edit solution, others, least_passes: 2) == 0.0 { return none }
  Pair.measure_mode(functions, edit calls, solution)
}

// Replaces the first active vector by the pair that was refined from it, just after a restart. The
// rotation that takes one to the other turns the rest too, which keeps them all perpendicular.
pub fn Basis.lock_refined(edit self, take finished: Pair, estimate: F64, mass_product: [F64]) {
  require @active.size >= 1

  claim identical(@locked, old @locked + [LockedPair { pair: old finished, estimate }])

  cos = vectors.dot(@active[0], mass_product)
  var halfway = copy finished.vector
  vectors.add_multiple(edit halfway, (1.0).copysign(cos), @active[0])
  @lock_first(finished, estimate)

  for edit vector in @active { turn_away(edit vector, mass_product, halfway, cos) }
  if not @is_coupled() { return }
  if edit @next is some(next) { turn_away(edit next, mass_product, halfway, cos) }
}

fn turn_away(edit vector: [F64], mass_product: [F64], halfway: [F64], cos: F64) {
  weight = vectors.dot(vector, mass_product) / (1.0 + cos.abs())
  vectors.add_multiple(edit vector, -weight, halfway)
}

// If two passes don't leave a vector perpendicular, nothing is left of it but rounding errors.
const most_mass_passes = 2

// Makes a vector perpendicular to the others through M and of unit mass, with a call for each pass.
// It returns the length, through M, of the part that was perpendicular. If that's 0, the vector is
// of no use.
fn separate<E>(
  functions: fn(Function, [F64], edit [F64]) fails E,
  edit calls: Calls,
  edit vector: [F64],
  others: [[F64]],
  least_passes: Int = 1,
) -> F64 {
  claim structure.apply.calls.size <= most_mass_passes
  claim calls.has_counted_since(old calls)

  var scale = 1.0
  for pass in 0..most_mass_passes {
    invariant structure.apply.calls.size == pass and calls.has_counted_since(old calls)

    // At length 1, the vector's mass can't underflow and pass for 0.
    length = vectors.normalize(edit vector)
    if not (length > 0.0) { return 0.0 }
    scale *= length

    weighed = structure.weigh(functions, edit calls, vector)
    parts = vectors.components(weighed.product, others)
    vectors.add_combination(edit vector, parts.map(part => -part), others)

    // Pythagoras gives what's left, and it's accurate as long as that's most of the vector.
    whole = weighed.mass.sqrt()
    fraction = (1.0 - parts.sum(part => (part / whole) * (part / whole))).sqrt()
    if fraction >= clean_fraction and pass + 1 >= least_passes {
      vectors.divide(edit vector, whole * fraction)
      return scale * whole * fraction
    }
  }

  0.0
}
