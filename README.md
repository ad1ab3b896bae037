# lanczos

This package finds a few of the largest or smallest eigenvalues of a huge symmetric matrix, with
their vectors. That's what vibration modes and spectral embeddings need. You give it a function that
multiplies by the matrix, so the matrix itself never has to be stored. It can also find a
structure's [modes near a target](#modes-near-a-target). Both searches use restarted Lanczos
iteration, work in bounded memory, and can be stopped and continued.

Read [Limits](#limits) before you rely on an answer. The last sections say
[what's proved](#whats-proved) and [what's only tested](#whats-only-tested).

## Finding the extreme pairs

Add the package to your project with `stet add PATH/TO/THIS/FOLDER local/lanczos`. Then save this
program as src/main.stet, and run it with `stet run src/main.stet`.

```stet
import local/lanczos { Request }

// Sets y to A * x, for a row of masses that are joined by springs. y arrives filled with zeros.
fn springs(x: [F64], edit y: [F64]) {
  for i in 0..x.size {
    y[i] = 2.0 * x[i]
    if i > 0 { y[i] -= x[i - 1] }
    if i + 1 < x.size { y[i] -= x[i + 1] }
  }
}

fn main() -> u8 {
  request = Request { count: 3, end: :smallest, tolerance: 1e-9 }
  var solution = lanczos.find(springs, List.filled(500, 1.0), request, budget: 200)

  // The solution holds the state for continuing.
  if solution.missing > 0 { solution.resume(springs, budget: 5000) }
  if solution.missing > 0 {
    Log.line("{solution.missing} pairs are still missing")
    return 1
  }

  for pair in solution.pairs { Console.print(pair.value.to_fixed(8)) }
  0
}
```
It prints 0.00003932, 0.00015728 and 0.00035388. For a larger example, `stet run demo/main.stet` in
this folder finds the tones of a drum.

`find` takes your function, a starting vector, a request and a budget. The budget is the most calls
of your function that one `find` or `resume` may make.

| `Request` field | Meaning |
|-|-|
| `count` | This is how many pairs to find, from 1 to the size of the starting vector. |
| `end` | It's `:largest` or `:smallest`. Values keep their signs, so -9 is smaller than 1. |
| `tolerance` | This is the largest residual that a converged pair may have. It's absolute, so scale it with your matrix. |
| `basis_limit` | This is the most vectors that the search may keep in its basis, finished ones included. The default is `2 * count + 20`. The least is `count + 2`, or the size of the starting vector. |
| `trusts_start` | If it's true, the search skips the guards that are described below. The default is false. |

| `Solution` | Meaning |
|-|-|
| `missing` | This is how many of the pairs haven't converged. The search is finished when it's 0. |
| `pairs` | These are the converged pairs and the best approximations of the others, most extreme first. Each has a `value`, a `vector` of length 1, a `residual` and `is_converged`. |
| `resume(multiply, budget)` | It goes on from where the search stopped. Pass the same function. |
| `tolerance`, `set_tolerance(tolerance)` | They read and [change the tolerance](#changing-the-tolerance). |
| `products()`, `basis_size()` | They say how many calls have been made in all, and how many vectors the basis holds now. |

A residual is the length of `A * vector - value * vector`, and always comes from a call of your
function on that vector.

`find` fails with a `BadRequest` that says what's wrong with its arguments. Both calls fail with
`BadProduct` if your function returns NaN, an infinity or a vector longer than 1e300, and they pass
on any failure of its own. A `resume` that fails can be tried again, and loses no work. To have that
from the first product, call `find` with a budget of 0.

### The guards against overlooked pairs

Plain Lanczos iteration sees one copy of a repeated value, and nothing that's perpendicular to its
start. So this package finds the last pair by a *fresh search* from a random vector, and repeats
that for as long as it turns up a pair that was overlooked. Until `missing` is 0, a converged pair
may still give way to a better one.

After the last pair converges, a *lookout* goes on searching for a better one, and the pair counts
as missing until that's over. The lookout adds less than half to a search's calls. If it finds a
better value, converging that value doesn't count toward the half.

The fresh search needs as many products from a good start as from a bad one. If you know that the
values are distinct and that your start has a part along each wanted vector, set `trusts_start` to
skip both guards.

## Modes near a target

`find_modes` solves `K v = value M v` for the `count` values that are nearest a target, on either
side. K is symmetric and may be singular, and M is symmetric and positive definite. You give it
three functions: one multiplies by K, one by M, and one solves `(K - target M) y = x` for y.

```stet
import local/lanczos { ModeRequest }

const size = 1000
const target = 1.0

// Sets y to A * x, for an A that has one number on its diagonal and another beside it.
fn multiply(diagonal: F64, beside: F64, x: [F64], edit y: [F64]) {
  for i in 0..size {
    y[i] = diagonal * x[i]
    if i > 0 { y[i] += beside * x[i - 1] }
    if i + 1 < size { y[i] += beside * x[i + 1] }
  }
}

fn stiffness(x: [F64], edit y: [F64]) { multiply(2.0, -1.0, x, edit y) }
fn mass(x: [F64], edit y: [F64]) { multiply(4.0 / 6.0, 1.0 / 6.0, x, edit y) }

// Solves (K - target * M) * y = x by elimination. A real solver would factor once, and pivot.
fn solve(x: [F64], edit y: [F64]) {
  beside = -1.0 - target / 6.0
  var pivots = List.filled(size, 2.0 - target * 4.0 / 6.0)
  y.copy_from(x)
  for i in 1..size {
    pivots[i] -= beside * beside / pivots[i - 1]
    y[i] -= beside * y[i - 1] / pivots[i - 1]
  }

  for i in reverse 0..size {
    if i + 1 < size { y[i] -= beside * y[i + 1] }
    y[i] /= pivots[i]
  }
}

fn main() -> u8 {
  request = ModeRequest { count: 4, target, tolerance: 1e-9 }
  start = List.filled(size, 1.0)
  var modes = lanczos.find_modes(stiffness, mass, solve, start, request, budget: 100)
  if modes.missing > 0 { modes.resume(stiffness, mass, solve, budget: 1000) }
  if modes.missing > 0 {
    Log.line("{modes.missing} modes are still missing after {modes.calls().total()} calls")
    return 1
  }

  for pair in modes.pairs { Console.print(pair.value.to_fixed(8)) }
  0
}
```
It prints this rod's modes, which are at 0.98815236, 0.99512859, 1.00213414 and 1.00916907.

A `ModeRequest` is a `Request` with a `target` in place of `end`. The search has the same guards,
and before it finishes it also looks for a nearer mode on the target's other side. `Modes` is like a
`Solution`, with these differences:

- Its `pairs` come lowest value first. Each vector has `v·Mv = 1`, and any two have `u·Mv = 0`, to
  within rounding.
- A residual is the length of `K v - value M v` over the length of `M v`. Both products come from
  your functions, on the vector that's returned. Scaling K and M alike doesn't change it.
- Its `resume` takes the same three functions and a budget.
- `calls()` says how many calls `stiffness`, `mass` and `solver` have each had, and their `total()`.

The budget counts the calls of all three functions together. The least that always makes progress is
6, which is `least_mode_budget`. A step usually takes one solve and two calls of M, and measuring a
pair takes 6 calls. An unfinished call may leave up to 5 unspent, and a few more for any
approximation that the solver leaves nothing of.

| Failure | When it happens |
|-|-|
| `BadRequest`, `BadTarget` | The request is one that `find` would refuse, or the target isn't finite. Nothing has been called. |
| `BadAnswer { function }` | The `:stiffness`, `:mass` or `:solver` function returned NaN, an infinity or a vector longer than 1e300, or one that overflows when it's weighed by M. |
| `MassNotPositiveDefinite` | The search met a vector whose `v·Mv` isn't above 0. |

Your functions' own failures are passed on. A `resume` that fails can be tried again, and repeats
just the step that failed. To have that from the first call, give `find_modes` a budget of 0.

A structure that nothing holds has modes at 0, so there's no solver for a target of 0. Put the
target below 0, by about a tenth of the lowest value that you expect above 0, and count the modes at
0 in `count`. Then `K - target M` is positive definite, and the nearest modes are the lowest.

## Changing the tolerance

You can call `set_tolerance` on a `Solution` or `Modes` between any two calls, as often as you like.
It calls none of your functions. The next `resume` goes on from the work that's been done, and the
totals of calls carry on. A tolerance that isn't finite and above 0 fails with
`BadRequest.tolerance_not_positive`. That, or the same tolerance again, changes nothing.

A looser tolerance leaves `pairs` and `missing` as they are. An approximation that's now good enough
counts as missing until you resume. So if a tolerance turns out to be out of reach, loosen it and
resume.

A tighter one may raise `missing` at once, even in a finished search. A converged pair that no
longer meets it, or only just does, becomes an approximation again, and so do those that were found
after it. So does the last pair, if it won a tie that the new tolerance may break, or if a new
search would have looked further for a better one. The search goes on from their vectors, but if a
pair before the last was given up, it repeats the fresh search. A tighter tolerance that you take
back before you resume costs no calls.

The final pairs needn't match, to the last bit, those of a search that had the last tolerance all
along.

## Memory and time

Besides the basis, `find` holds one work vector, the vectors in `pairs` (two sets, as `resume`
replaces them), and a few square matrices with a row for each basis vector. A search for modes holds
at most six work vectors, whatever the limit. Keep just `pairs` to free the rest.

Both use one core. With a million rows and a limit of 16, test/million.stet finds 4 pairs in 125
products, 5 seconds and 145 MB. With a limit of 40, the package's own work is about 50 ms a product.
test/long_rod.stet finds 5 modes of a million rows in about 170 calls, 3 seconds and 225 MB. The 400
smallest pairs of 2,000 masses on springs take about 3,100 products and 7 seconds, at any tolerance
from 1e-12 down to 5e-14.

## Limits

### How small the tolerance can be

Rounding keeps residuals above about 1e-15 times the largest magnitude of any eigenvalue. With a
large count, keep the tolerance above ten times that, or each pair can cost a search of its own. For
modes, keep it above about

    1e-15 * (|K| + |target| * |M|) * (length of v) / (length of M v)

where `|K|` is the largest sum of the magnitudes in a row of K. The last factor is 1 over the mass
of a row that the mode moves. For the rod above, that comes to 5e-15. For a beam of length 1 in 200
elements it's 8e-5, though the lowest value is 12. Elements half as long multiply that by 16.

With a tolerance that's out of reach, the budget usually runs out. The residuals can then be far
worse than at an earlier pause, so they don't always show how close the search got.

### When a search can finish on a wrong value

Nothing tells you when one of these has happened.

- **A tolerance far below rounding can finish on a wrong value.** The smallest of
  diag(1, 2, 3, 4, 1e20), at 1e-3, comes back as nearly 4.
- **A trusted start has no guard.** A trusted start of all ones skips every other value of a
  symmetric chain, such as the one in the first example. For modes, a start's parts are weighed by
  M, so all ones also has little of a light mode.
- **A wrong solver can lead to true modes that aren't the nearest,** as one that was made for
  another target may. The solver only steers the search. Whatever it answers, every residual is true
  of your K and M, and no mode comes twice.
- **Nothing checks that your matrices are symmetric.** If they aren't, the residuals are still true,
  but the search may miss the wanted pairs or never finish.
- **Nothing checks that `resume` gets the same functions.** With others, the pairs that had
  converged are returned with their old residuals.
- **A close value can be passed over by chance.** No method that only multiplies can be certain that
  nothing is hidden. If the random vector has almost none of the best value's vector, a close
  neighbor can converge in its place.

No gap is so wide that it rules out the last of those, but the chance falls about tenfold when the
gap is ten times as many tolerances. So keep the tolerance well below the gaps that matter to you.
This is how many searches passed over a value that was 10, 100 or 1,000 tolerances better:

| Problem | Searches | 10 | 100 | 1,000 |
|-|-:|-:|-:|-:|
| The smallest of 1, 1.001, 2, 3, …, in each size | 1,500 | 1 | 0 | 0 |
| The 4 largest of 1, 1.001, 2, 2.001, …, 18, from random starts | 30,000 | 0 | 0 | 0 |
| A mode beside one with 1,000,000 times its mass, in a diagonal M | 1,000 | 0 | 0 | 0 |
| The same, finished at 1e-3 and then tightened | 1,000 | 0 | 0 | 0 |
| A light mode of two rows that M couples by 5,000 times its mass | 1,000 | 0 | 0 | 0 |
| The same, by 500,000 times | 1,000 | 6 | 0 | 0 |

slow/passed_over.stet and test/modes_passed_over.stet make these counts. A 0 only means that the
chance is too small for so many searches to show.

Coupled masses make it likelier, as when a heavy mass sits between two light nodes that move against
each other. Expect the chance to grow with the square root of the ratio of those masses. Uneven
masses in a diagonal M make little difference. A basis limit near the least makes it likelier too,
and so does a cluster of values that the basis has no room for.

### When a search can be slow, or never finish

- **Close values need room in the basis.** That includes the unwanted ones, and for modes those on
  the target's other side. Finding 3 of 5 values that are 1e-4 apart takes about 50,000 products
  with a limit of 5, 500 with 6, and 50 with 8. A tighter cluster that doesn't fit may never finish.
- **A target that's on a repeated value, to the last bit, may never finish.** Moving it a little
  helps. For a free structure, a target so near 0 that it's lost in K's rounding leaves the solver
  singular, and one far below 0 takes more steps.
- **A singular M, such as lumped masses give, can stall a large count with no failure.** M is only
  checked on the vectors that the search meets.
- **A wrong solver can keep the search from finishing,** or give poor approximations, or none. An
  inexact solver, such as an iterative one, limits how small the residuals can get.
- **Tightening a finished search can cost about as much as a new one,** and among close values it
  can cost more. For the 10 smallest pairs of a 200 by 200 membrane, going from 1e-6 to 1e-8 took
  2,474 products, against 2,606. For the 3 smallest of 1,000 masses on springs, going from 1e-7 to
  1e-9 takes about two thirds of a new search's products, or a quarter with a trusted start.

## What's proved

These rules hold whatever your functions answer, and even if they fail, for any call that doesn't
panic. They don't say that a search finishes, that its pairs are the extreme or nearest ones, or
that its vectors are perpendicular and of unit length or mass. Those are only tested, and so is the
routine that takes a vector's length.

These are proved of both searches:

- Every returned pair's `residual` is worked out, as it's defined above, from what your functions
  answered for that very vector, in this call or an earlier one.
- A pair is marked converged only if its `residual` is within the tolerance.
- The basis never holds more vectors than the limit. That counts the finished vectors, the ones
  being searched and the next one.
- `missing` is exactly `count` less the number of pairs that are marked converged. There are never
  more than `count` pairs, and they're sorted.
- Your functions together are never called more often than the budget. `products()` and `calls()`
  count every call, even one that fails. If `find` or its `resume` returns with pairs missing, it
  has spent all of its budget.
- A search doesn't finish while the pair that it found last is better than an earlier one by over
  half of the tolerance. The exception is `find` with a trusted start. That this pair comes from a
  fresh search is only tested, and so is the lookout that follows it.
- Measuring the approximations at a pause changes nothing in the search but its counts of calls.
- A `resume` that fails leaves `pairs` and `missing` as they were.
- A search fails with a `BadRequest` exactly when the start is all zeros or isn't finite, the
  tolerance isn't finite and positive, or `count` or `basis_limit` is outside the range given above.
  Otherwise `find_modes` fails with `BadTarget` exactly when the target isn't finite. In both cases,
  your functions haven't been called.

For modes, these proofs are about one helper that calls your three functions. It's only tested that
the helper is given K, M and the solver in the right order, and that no call goes around it.

These are proved of `set_tolerance`:

- After any changes, the rules above hold with the last tolerance that was accepted. The one on when
  a search finishes is proved from the next `resume` on, and is only tested before then.
- It calls none of your functions, and changes no total of calls.
- It fails exactly when the tolerance isn't finite and above 0. That, or the same tolerance again,
  leaves the search exactly as it was. Any other tolerance reads back as `tolerance`.
- It changes no pair's value, vector or residual, and a looser tolerance changes neither `pairs` nor
  `missing`. Which pairs a tighter one leaves converged is only tested, and so is that the next
  `resume` goes on from the work that's been done.

## What's only tested

The tests use matrices with known spectra, including repeated and nearly tied values, poor starts,
and scales from 1e-280 to 1e280. For modes they use rods, rings, beams, and masses that span up to
16 orders of magnitude. Most are small, and two scripts run on a million rows. They check these
things:

- A search finds the extreme or nearest pairs, even if one is repeated, hidden from the start, only
  a few tolerances better than another, very light, among coupled masses, tied across the target, or
  at the edge of a crowd on its other side.
- The lookout finds a value that the fresh search's start has almost none of, and adds less than
  half to a search among near ties. `trusts_start` saves the fresh search.
- Taking one search's pairs out of the matrix hides nothing from the next search.
- A converged pair that nothing beats is kept, and a tolerance a little above rounding is reached.
- A large count costs about the same at any tolerance that's well above rounding and that its pairs
  meet anyway.
- Each residual matches one that's computed separately. The vectors are perpendicular and of unit
  length or mass, even after thousands of restarts, or with a solver that answers at random.
- Pausing anywhere, or recovering from a failed call, gives the very same pairs as one long run. For
  `find`, it costs only the products that measure approximations or fail.
- For modes, a budget of 6 makes progress, and no more than 5 calls are left unspent.
- After changes of tolerance at any pauses, a search finishes with the right pairs. A tighter
  tolerance breaks a tie that a looser one allowed, and finds a light mode that a heavy one hid. On
  chains, a rod and a beam, going on takes fewer calls than a new search.
- A search holds no more memory than "Memory and time" says.
- A bad answer is blamed on the right function, a negative mass is found out, and each failure has
  the right message.

Indexes, sizes and your functions' answers are checked at run time, and so is that no returned
vector is zero.

To run the proofs and the tests yourself, run `stet prove` and `stet test --scripts` in this folder.
AGENTS.md says how the code and the tests are laid out.
