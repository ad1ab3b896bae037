# lanczos

Finds a few of the largest or smallest eigenvalues of a huge symmetric operator, with their vectors,
by thick-restart Lanczos iteration. You give it a function that multiplies by the matrix, so the
matrix itself never has to be stored.

Add it to a project with `stet add PATH/TO/THIS/FOLDER local/lanczos`.

```stet
import local/lanczos { Request }

// Sets y to A * x, for a row of masses that are joined by springs. y arrives filled with zeros.
fn springs(x: [F64], edit y: [F64]) {
  for i in 0..x.size {
    y[i] = 2.0 * x[i]
    if i > 0 { y[i] -= x[i - 1] }
    if i + 1 < x.size { y[i] -= x[i + 1] }
  }
}

fn main() -> u8 {
  request = Request { count: 3, end: :smallest, tolerance: 1e-9 }
  var solution = lanczos.find(springs, List.filled(500, 1.0), request, budget: 200)

  // The solution holds the state for continuing.
  if solution.missing > 0 { solution.resume(springs, budget: 5000) }
  if solution.missing > 0 {
    Log.line("{solution.missing} pairs are still missing")
    return 1
  }

  for pair in solution.pairs { Console.print(pair.value.to_fixed(8)) }
  0
}
```
This prints 0.00003932, 0.00015728 and 0.00035388. demo/main.stet finds the tones of a drum.

## What you ask for

| `Request` field | Meaning |
|-|-|
| `count` | How many pairs to find, from 1 to the size of the starting vector. |
| `end` | `:largest` or `:smallest`. Values keep their signs, so -9 is smaller than 1. |
| `tolerance` | The largest residual that a converged pair may have. It's absolute, so scale it with your operator. Rounding keeps residuals above about 1e-15 times the largest magnitude of any eigenvalue. |
| `basis_limit` | The most vectors that the basis may hold, finished ones included. The default is `2 * count + 20`. The least is `count + 2`, or the size of the starting vector, but see "Memory and time". |
| `trusts_start` | Skips the guard against overlooked pairs (see below). The default is false. |

`budget` is the most calls of your function that one `find` or `resume` may make.

## What you get

| `Solution` | Meaning |
|-|-|
| `missing` | How many of the pairs haven't converged. The search is finished when it's 0. |
| `pairs` | The converged pairs and the best approximations of the others, most extreme first. Each has a `value`, a `vector` of length 1, a `residual` and `is_converged`. |
| `resume(multiply, budget)` | Goes on from where it stopped. Pass the same operator. |
| `products()`, `basis_size()` | How many calls have been made in all, and how many vectors the basis holds now. |

A residual is the length of `A * vector - value * vector`, and always comes from a call of your
function on that vector.

`find` fails with a `BadRequest` that says what's wrong with its arguments. Both calls fail with
`BadProduct` if your function returns NaN, an infinity or a vector longer than 1e300, and pass on
any failure of its own. A `resume` that fails can be tried again, and loses no work. To have that
from the first product, call `find` with a budget of 0.

## Repeated values and poor starts

Plain Lanczos iteration sees one copy of a repeated value, and nothing that's perpendicular to its
start. So this package finds the last pair by a fresh search from a random vector, and repeats that
for as long as it turns up a pair that was overlooked. Until `missing` is 0, a converged pair may
still give way to a more extreme one.

That search needs as many products from a good start as from a bad one. If you know that the values
are distinct and that your start has a part along each wanted vector, set `trusts_start`.

No method that only multiplies can be certain that nothing is hidden. A value is likeliest to be
passed over if it's within a few tolerances of one that's returned, or within the square root of m
tolerances of a cluster of m values. In trials where the wanted values were some 1 to 30 tolerances
apart, about one search in 350 passed over one. So keep the tolerance well below the gaps that
matter to you.

## Memory and time

Besides the basis it holds one work vector, the vectors in `pairs` (two sets, as `resume` replaces
them), and a few square matrices with a row for each basis vector. Keep just `solution.pairs` to
free the rest.

It uses one core. With a million rows, test/million.stet finds 4 pairs with a limit of 16 in 115
products, 5 seconds and 145 MB. With a limit of 40, the package's own work is about 50 ms a product.

If unwanted values lie close to the wanted ones, leave the basis room for all of them. Finding 3 of
5 values that are 1e-4 apart takes about 45,000 products with a limit of 5, 500 with 6, and 44 with
8. A tighter cluster that doesn't fit may never finish.

## What's proved

- Every returned pair's `residual` is the length of `y - value * vector`, where `y` is what your
  function answered for that very vector, in this call or an earlier one. The routine that takes a
  vector's length is only tested.
- A pair is marked converged only if its `residual` is within the tolerance.
- The basis never holds more vectors than the limit. That counts the locked vectors, the ones being
  searched and the next one. The memory that a search takes is only tested.
- `missing` is exactly `count` less the number of pairs that are marked converged, and there are
  never more than `count` pairs.
- The pairs are sorted, most extreme first.
- Your function is never called more often than the budget, and `products()` counts every call, even
  one that fails. A call that returns with pairs missing has spent all of its budget.
- Unless the start is trusted, a search finishes only when the pair that it found last beats none of
  the others by more than half of the tolerance. That this pair comes from a fresh search, and is
  the best that's left, is only tested.
- Measuring the approximations at a pause changes nothing in the search but its count of products.
- A `resume` that fails leaves `pairs` and `missing` as they were.
- `find` fails with a `BadRequest` exactly when the start is all zeros or isn't finite, the
  tolerance isn't finite and positive, or `count` or `basis_limit` is outside the range given above.
  It then hasn't called your function.

proved.stet runs the package on an operator that may answer anything, or fail, so these hold
whatever yours does. They're about calls that don't panic.

## What's only tested

The tests use matrices with known spectra, including repeated and nearly tied values, poor starts,
and scales from 1e-280 to 1e280. Most are small, some have up to 8,192 rows, and test/million.stet
runs the built package on a million. They check that:

- the search converges, and to the extreme pairs, even if one is hidden from the start and is only a
  few tolerances better than its rival
- taking one search's pairs out of the operator hides nothing from the next search
- a converged pair that nothing beats is kept, and a tolerance a little above rounding is reached
- each residual matches one that's computed separately, and the vectors are perpendicular and of
  length 1, even after thousands of restarts
- pausing anywhere, or recovering from a failed product, gives the very same pairs as one run
- a search holds no more memory than "Memory and time" says
- `trusts_start` saves the fresh search

## What's checked at run time

Indexes and sizes are, and so is each product, for `BadProduct`, and that no returned vector is
zero. Nothing checks that the operator is symmetric. If it isn't, the residuals are still true, but
the search may never finish or may miss the extremes. Nor is it checked that `resume` gets the same
operator. With another, the pairs that had converged are returned with their old residuals.
