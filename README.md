# lanczos

Finds a few of the largest or smallest eigenvalues of a huge symmetric operator, with their vectors,
by thick-restart Lanczos iteration. You give it a function that multiplies by the matrix, so the
matrix itself never has to be stored. It also finds a structure's
[modes near a target](#modes-near-a-target), from its stiffness, its mass and a solver.

Add it to a project with `stet add PATH/TO/THIS/FOLDER local/lanczos`.

```stet
import local/lanczos { Request }

// Sets y to A * x, for a row of masses that are joined by springs. y arrives filled with zeros.
fn springs(x: [F64], edit y: [F64]) {
  for i in 0..x.size {
    y[i] = 2.0 * x[i]
    if i > 0 { y[i] -= x[i - 1] }
    if i + 1 < x.size { y[i] -= x[i + 1] }
  }
}

fn main() -> u8 {
  request = Request { count: 3, end: :smallest, tolerance: 1e-9 }
  var solution = lanczos.find(springs, List.filled(500, 1.0), request, budget: 200)

  // The solution holds the state for continuing.
  if solution.missing > 0 { solution.resume(springs, budget: 5000) }
  if solution.missing > 0 {
    Log.line("{solution.missing} pairs are still missing")
    return 1
  }

  for pair in solution.pairs { Console.print(pair.value.to_fixed(8)) }
  0
}
```
This prints 0.00003932, 0.00015728 and 0.00035388. demo/main.stet finds the tones of a drum.

## What you ask for

| `Request` field | Meaning |
|-|-|
| `count` | How many pairs to find, from 1 to the size of the starting vector. |
| `end` | `:largest` or `:smallest`. Values keep their signs, so -9 is smaller than 1. |
| `tolerance` | The largest residual that a converged pair may have. It's absolute, so scale it with your operator. Rounding keeps residuals above about 1e-15 times the largest magnitude of any eigenvalue. You can [change it later](#changing-the-tolerance). |
| `basis_limit` | The most vectors that the basis may hold, finished ones included. The default is `2 * count + 20`. The least is `count + 2`, or the size of the starting vector, but see "Memory and time". |
| `trusts_start` | Skips the guard against overlooked pairs (see below). The default is false. |

`budget` is the most calls of your function that one `find` or `resume` may make.

## What you get

| `Solution` | Meaning |
|-|-|
| `missing` | How many of the pairs haven't converged. The search is finished when it's 0. |
| `pairs` | The converged pairs and the best approximations of the others, most extreme first. Each has a `value`, a `vector` of length 1, a `residual` and `is_converged`. |
| `resume(multiply, budget)` | Goes on from where it stopped. Pass the same operator. |
| `tolerance`, `set_tolerance(tolerance)` | The search's tolerance now, and a way to [change it](#changing-the-tolerance). |
| `products()`, `basis_size()` | How many calls have been made in all, and how many vectors the basis holds now. |

A residual is the length of `A * vector - value * vector`, and always comes from a call of your
function on that vector.

`find` fails with a `BadRequest` that says what's wrong with its arguments. Both calls fail with
`BadProduct` if your function returns NaN, an infinity or a vector longer than 1e300, and pass on
any failure of its own. A `resume` that fails can be tried again, and loses no work. To have that
from the first product, call `find` with a budget of 0.

## Repeated values and poor starts

Plain Lanczos iteration sees one copy of a repeated value, and nothing that's perpendicular to its
start. So this package finds the last pair by a fresh search from a random vector, and repeats that
for as long as it turns up a pair that was overlooked. Until `missing` is 0, a converged pair may
still give way to a more extreme one.

That search needs as many products from a good start as from a bad one. If you know that the values
are distinct and that your start has a part along each wanted vector, set `trusts_start`.

### The chance that a value is passed over

No method that only multiplies can be certain that nothing is hidden. If the random vector happens
to have almost none of the best value's vector, a close neighbor converges in its place. So after
the last pair converges, a lookout goes on searching for a better one. That adds less than half to a
search's calls, unless it finds one, which then has to converge too. A trusted start skips it.

**What remains is a chance, and not a fixed distance.** No gap is so wide that a value can't be
passed over, but the chance falls about tenfold when the gap is ten times as many tolerances. So
keep the tolerance well below the gaps that matter to you. This is how many searches passed over a
value that was 10, 100 or 1,000 tolerances better:

| Problem | Searches | 10 | 100 | 1,000 |
|-|-:|-:|-:|-:|
| The smallest of 1, 1.001, 2, 3, …, in each size | 1,500 | 1 | 0 | 0 |
| The 4 largest of 1, 1.001, 2, 2.001, …, 18, from random starts | 30,000 | 0 | 0 | 0 |
| A mode beside one with 1,000,000 times its mass, in a diagonal M | 1,000 | 0 | 0 | 0 |
| The same, finished at 1e-3 and then tightened | 1,000 | 0 | 0 | 0 |
| A light mode of two rows that M couples by 5,000 times its mass | 1,000 | 0 | 0 | 0 |
| The same, by 500,000 times | 1,000 | 6 | 0 | 0 |

slow/passed_over.stet and test/modes_passed_over.stet make these counts. A 0 only means that the
chance is too small for so many searches to show.

**Coupled masses make it likelier.** A search for modes scales its random vector by each row's mass,
which suits a diagonal M however uneven it is. But it has little of a light mode whose rows are
heavy, as when a heavy mass sits between two light nodes that move against each other. Expect the
chance to grow with the square root of the ratio of those masses. A basis limit near the least makes
it likelier too, and so does a cluster of values that the basis has no room for. A trusted start has
no guard at all, and for modes its parts are weighed by M, so all ones has little of a light mode.

## Memory and time

Besides the basis it holds one work vector, the vectors in `pairs` (two sets, as `resume` replaces
them), and a few square matrices with a row for each basis vector. Keep just `solution.pairs` to
free the rest.

It uses one core. With a million rows, test/million.stet finds 4 pairs with a limit of 16 in 125
products, 5 seconds and 145 MB. With a limit of 40, the package's own work is about 50 ms a product.

If unwanted values lie close to the wanted ones, leave the basis room for all of them. Finding 3 of
5 values that are 1e-4 apart takes about 50,000 products with a limit of 5, 500 with 6, and 50 with
8. A tighter cluster that doesn't fit may never finish.

The 400 smallest pairs of 2,000 masses on springs take about 3,100 products and 5 seconds, at any
tolerance from 1e-12 down to 5e-14. With a large count, keep the tolerance above about 1e-14 times
the largest magnitude of any eigenvalue. Nearer to rounding, each pair can cost a search of its own.

## Modes near a target

`find_modes` solves `K v = value M v` for the `count` values that are nearest a target, on either
side. K is symmetric and may be singular, and M is symmetric and positive definite. You give it
three functions: one multiplies by K, one by M, and one solves `(K - target M) y = x` for y.

```stet
import local/lanczos { ModeRequest }

const size = 1000
const target = 1.0

// Sets y to A * x, for an A that has one number on its diagonal and another beside it.
fn multiply(diagonal: F64, beside: F64, x: [F64], edit y: [F64]) {
  for i in 0..size {
    y[i] = diagonal * x[i]
    if i > 0 { y[i] += beside * x[i - 1] }
    if i + 1 < size { y[i] += beside * x[i + 1] }
  }
}

fn stiffness(x: [F64], edit y: [F64]) { multiply(2.0, -1.0, x, edit y) }
fn mass(x: [F64], edit y: [F64]) { multiply(4.0 / 6.0, 1.0 / 6.0, x, edit y) }

// Solves (K - target * M) * y = x by elimination. A real solver would factor once, and pivot.
fn solve(x: [F64], edit y: [F64]) {
  beside = -1.0 - target / 6.0
  var pivots = List.filled(size, 2.0 - target * 4.0 / 6.0)
  y.copy_from(x)
  for i in 1..size {
    pivots[i] -= beside * beside / pivots[i - 1]
    y[i] -= beside * y[i - 1] / pivots[i - 1]
  }

  for i in reverse 0..size {
    if i + 1 < size { y[i] -= beside * y[i + 1] }
    y[i] /= pivots[i]
  }
}

fn main() -> u8 {
  request = ModeRequest { count: 4, target, tolerance: 1e-9 }
  start = List.filled(size, 1.0)
  var modes = lanczos.find_modes(stiffness, mass, solve, start, request, budget: 100)
  if modes.missing > 0 { modes.resume(stiffness, mass, solve, budget: 1000) }
  if modes.missing > 0 {
    Log.line("{modes.missing} modes are still missing after {modes.calls().total()} calls")
    return 1
  }

  for pair in modes.pairs { Console.print(pair.value.to_fixed(8)) }
  0
}
```
This rod's modes are at 0.98815236, 0.99512859, 1.00213414 and 1.00916907.

A `ModeRequest` is a `Request` with a `target` in place of `end`. The basis limit, the guard against
repeated values and poor starts, and
[the chance that a value is passed over](#the-chance-that-a-value-is-passed-over) are all as above,
by distance from the target. Before it finishes, the search also looks for a nearer mode on the
target's other side.

| `Modes` | Meaning |
|-|-|
| `missing` | How many of the pairs haven't converged. The search is finished when it's 0. |
| `pairs` | The converged pairs, and the approximations that the budget let it measure, lowest value first. Each vector has `v·Mv = 1`, and any two have `u·Mv = 0`, to within rounding. |
| `resume(stiffness, mass, solve, budget)` | Goes on from where it stopped. Pass the same functions. |
| `tolerance`, `set_tolerance(tolerance)` | The search's tolerance now, and a way to [change it](#changing-the-tolerance). |
| `calls()` | How many calls each function has had in all, as `stiffness`, `mass` and `solver`, and their `total()`. |
| `basis_size()` | How many vectors the basis holds now. |

A residual is the length of `K v - value M v` over the length of `M v`, and both products come from
your functions, on the vector that's returned. Scaling K and M alike doesn't change it.

**The budget** counts the calls of all three functions together. **The least that always makes
progress is 6,** which is `least_mode_budget`. A step usually takes one solve and two calls of M,
and measuring a pair takes 6 calls. An unfinished call may leave up to 5 unspent, and a few more for
any approximation that the solver leaves nothing of.

| Failure | When |
|-|-|
| `BadRequest`, `BadTarget` | The request is one that `find` would refuse, or the target isn't finite. Nothing has been called. |
| `BadAnswer { function }` | The `:stiffness`, `:mass` or `:solver` function returned NaN, an infinity or a vector longer than 1e300, or one that overflows when it's weighed by M. |
| `MassNotPositiveDefinite` | The search met a vector whose `v·Mv` isn't above 0. Nothing else checks M. |

Your functions' own failures are passed on. A `resume` that fails can be tried again. It repeats
just the step that failed, and ends with the same pairs as one long run. To have that from the first
call, give `find_modes` a budget of 0.

### How small the tolerance can be

Rounding the vector's items is enough to give it a residual, so keep the tolerance above about

    1e-15 * (|K| + |target| * |M|) * (length of v) / (length of M v)

where `|K|` is the largest sum of the magnitudes in a row of K. The last factor is 1 over the mass
of a row that the mode moves. For the rod above, that comes to 5e-15. For a beam of length 1 in 200
elements, `|K|` is 4e8 and a row's mass is 1/200, which gives 8e-5, though its lowest value is 12.
Halving the elements' length multiplies that by 16. With a tolerance that's out of reach, the budget
runs out, and the approximations' residuals show how close it got. You can then
[change the tolerance](#changing-the-tolerance), and go on from the work that's been done:

```stet
request = ModeRequest { count: 4, target: 0.0, tolerance: 1e-8 }
var modes = lanczos.find_modes(stiffness, mass, solve, start, request, budget: 1000)

// For the beam, all 4 are missing, and their residuals have stopped near 1e-5.
modes.set_tolerance(1e-3)
modes.resume(stiffness, mass, solve, budget: 1000)
```

### Where to put the target for a free structure

A structure that nothing holds has modes at 0, so K is singular and there's no solver for a target
of 0. Put the target below 0, by about a tenth of the lowest value that you expect above 0. Then
`K - target M` is positive definite, and the nearest modes are the lowest. Count the modes at 0 in
`count`. The exact place matters little, but a target that's lost in K's rounding leaves the solver
singular, and one far below 0 takes more steps.

### What a wrong solver can and can't do

The solver only steers the search. Whatever it answers, every residual is true of your K and M, a
pair is marked converged only if it meets the tolerance, no mode comes twice, and the budget and the
basis limit are kept.

It can keep the search from finishing, or give poor approximations, or none. **It can also finish
with true modes that aren't the nearest,** as a solver that was made for another target may, and
nothing will tell you. An inexact solver, such as an iterative one, limits how small the residuals
can get.

### Memory and time for modes

Besides the basis and the vectors in `pairs`, it holds at most six work vectors, whatever the limit.
The beam's four lowest modes take about 170 calls, of which 50 are solves. test/long_rod.stet finds
5 modes of a million rows in about as many, 2.5 seconds and 225 MB. As with `find`, leave the basis
room for any values that are about as far from the target as the wanted ones, on either side.

## Changing the tolerance

Both a `Solution` and `Modes` have `set_tolerance`, which you can call between any two calls, as
often as you like. It calls none of your functions. The next `resume` goes on from the work that's
been done, and the totals of calls carry on. A tolerance that isn't finite and above 0 fails with
`BadRequest.tolerance_not_positive`. That, or the same tolerance again, changes nothing.

**A looser tolerance** leaves `pairs` and `missing` as they are. An approximation that's now good
enough counts as missing until you resume.

**A tighter one** may raise `missing` at once, even in a finished search. A converged pair that no
longer meets it, or only just does, becomes an approximation again, and so do those that were found
after it. So does the last pair, if it won a tie that the new tolerance may break, or if a new
search would have looked further for a better one. The search goes on from their vectors, but if a
pair before the last was given up, it repeats the fresh search that guards against overlooked pairs.
For the 3 smallest pairs of 1,000 masses on springs, going from 1e-7 to 1e-9 takes about two thirds
of a new search's products, or a quarter with a trusted start. Among close values it can take more
than a new search. A tighter tolerance that you take back before you resume costs no calls.

The final pairs needn't match, to the last bit, those of a search that had the last tolerance all
along.

## What's proved

These rules hold whatever your functions answer, and even if they fail, for any call that doesn't
panic. They don't say that a search finishes, that its pairs are the extreme or nearest ones, or
that its vectors are perpendicular and of unit length or mass. Those are only tested, and so is the
routine that takes a vector's length.

Of `find`:

- Every returned pair's `residual` is the length of `y - value * vector`, where `y` is what your
  function answered for that very vector, in this call or an earlier one.
- A pair is marked converged only if its `residual` is within the tolerance.
- The basis never holds more vectors than the limit. That counts the locked vectors, the ones being
  searched and the next one. The memory that a search takes is only tested.
- `missing` is exactly `count` less the number of pairs that are marked converged, and there are
  never more than `count` pairs.
- The pairs are sorted, most extreme first.
- Your function is never called more often than the budget, and `products()` counts every call, even
  one that fails. A call that returns with pairs missing has spent all of its budget.
- Unless the start is trusted, a search doesn't finish while the pair that it found last is more
  extreme than an earlier one by over half of the tolerance. That this pair comes from a fresh
  search is only tested, and so is the lookout that follows it.
- Measuring the approximations at a pause changes nothing in the search, which can't see the count
  of products. The types ensure both. That a paused search ends with the same pairs as one long run
  is only tested.
- A `resume` that fails leaves `pairs` and `missing` as they were.
- `find` fails with a `BadRequest` exactly when the start is all zeros or isn't finite, the
  tolerance isn't finite and positive, or `count` or `basis_limit` is outside the range given above.
  It then hasn't called your function.

Of `find_modes`:

- Every returned pair's `residual` is the length of `k - value * m` over the length of `m`, where
  `k` and `m` are what K and M answered for that very vector, in this call or an earlier one.
- A pair is marked converged only if its `residual` is within the tolerance.
- The basis never holds more vectors than the limit, counted as above.
- `missing` is exactly `count` less the number of pairs that are marked converged, there are never
  more than `count` pairs, and they're sorted, lowest value first.
- Your functions together are never called more often than the budget, and `calls()` counts every
  call of each, even one that fails.
- A search doesn't finish while the pair that it found last is nearer the target than an earlier one
  by over half of the tolerance.
- Measuring the approximations at a pause changes nothing in the search but its counts of calls.
  That a paused search ends with the same pairs as one long run is only tested.
- A `resume` that fails leaves `pairs` and `missing` as they were.
- It fails with a `BadRequest` exactly when `find` would, and otherwise with `BadTarget` exactly
  when the target isn't finite. It then hasn't called your functions.

For modes, these proofs are about one helper that calls your three functions. It's only tested that
the helper is given K, M and the solver in the right order, and that no call goes around it.

Of `set_tolerance`, for both:

- After any changes, the rules above hold with the last tolerance that was accepted. The one on when
  a search finishes is proved from the next `resume` on, and is only tested before then.
- It calls none of your functions, and changes no total of calls.
- It fails exactly when the tolerance isn't finite and above 0. That, or the same tolerance again,
  leaves the search exactly as it was. Any other tolerance reads back as `tolerance`.
- It changes no pair's value, vector or residual, and a looser tolerance changes neither `pairs` nor
  `missing`. Which pairs a tighter one leaves converged is only tested, and so is that the next
  `resume` goes on from the work that's been done.

## What's only tested

The tests use matrices with known spectra, including repeated and nearly tied values, poor starts,
and scales from 1e-280 to 1e280. Most are small, some have up to 8,192 rows, and test/million.stet
runs the built package on a million. They check that:

- the search converges, and to the extreme pairs, even if one is hidden from the start and is only a
  few tolerances better than its rival
- the lookout finds a value that the fresh search's start has almost none of, and adds less than
  half to a search among near ties
- a large count costs about the same at any tolerance that's well above rounding and that its pairs
  meet anyway
- taking one search's pairs out of the operator hides nothing from the next search
- a converged pair that nothing beats is kept, and a tolerance a little above rounding is reached
- each residual matches one that's computed separately, and the vectors are perpendicular and of
  length 1, even after thousands of restarts
- pausing anywhere, or recovering from a failed product, gives the very same pairs as one run, at
  any tolerance, and costs only the products that measure approximations or fail
- a search holds no more memory than "Memory and time" says
- `trusts_start` saves the fresh search

For modes, they use rods, rings, beams, and diagonal structures whose masses span up to 16 orders of
magnitude. They check that:

- the search finds the nearest modes, even if one is repeated, hidden from the start, very light,
  among coupled masses, tied across the target, or at the edge of a crowd on the other side
- the vectors have unit mass and are perpendicular through M, even after thousands of restarts, or
  with a solver that answers at random
- a budget of 6 makes progress, and no more than 5 calls are left unspent
- pausing anywhere, or a failure at any call of any function, gives the very same pairs as one run
- a bad answer is blamed on the right function, and a negative mass is found out
- a search holds no more memory than "Memory and time for modes" says

For a change of tolerance, in both searches, they check that:

- after changes at any pauses, the search finishes with the extreme or nearest pairs
- a tighter tolerance breaks a tie that a looser one allowed, even one across the target, and finds
  a light mode that a heavy one hid
- going on takes fewer calls than a new search, on chains, a rod and the beam

## What's checked at run time

Indexes and sizes are, and so is each product, for `BadProduct`, and that no returned vector is
zero. Nothing checks that the operator is symmetric. If it isn't, the residuals are still true, but
the search may never finish or may miss the extremes. Nor is it checked that `resume` gets the same
operator. With another, the pairs that had converged are returned with their old residuals.

The same goes for modes. Each answer is checked, for `BadAnswer`, and so is the mass of each vector
that M is given. Nothing checks that K and M are symmetric, or that the solver suits them.
