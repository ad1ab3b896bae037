# Reviews

## 2027-01-08, of c94db02

I ran over a million drawn searches of both kinds from a separate caller, against known spectra or a
dense solver of my own. They used chains, grids, trees, graphs in several pieces, rods, rings, beams
and diagonal matrices, with repeated values, masses that span 8 orders, poor starts, small basis
limits, targets on and between values, and up to three changes of tolerance. I also tried counts up
to 200, scales from 1e-150 to 1e150, pauses, and a solver that fails just after a change of
tolerance. Nothing panicked, and neither bug needs a change of tolerance.

### Bugs

**1. `find` can finish without a value that's 1,000 tolerances better than the one it returns.**

- Input: the diagonal matrix of 964 rows with 1, 1.001, 2, 3, …, 963, a start of all ones,
  `Request { count: 1, end: :smallest, tolerance: 1e-6 }` and a budget of 20,000.
- Right answer: 1. NOTES.md's rule 5 only lets a value be passed over if it's within a few
  tolerances of one that's returned, or the square root of m for a cluster of m, and here m is 2.
  The start has an equal part along every vector.
- What it did: it returned 1.0009999999993953 as converged, with `missing` 0, after 211 products.
  With `trusts_start`, which turns the guard off, the same call returns 1.
- It's rare. Of the sizes from 30 to 2,999, only 964 does this at 1e-6, and 378, 810 and 964 do at
  1e-5. It happens with a count of 4 too: on 1, 1.001, 2, 2.001, …, 17, 17.001, 18, with `:largest`
  and a limit of 14, 16 took the place of 16.001 from 281 of 100,000 random starts at 1e-4, 22 at
  1e-5 and 1 at 1e-6.

**2. Near the limit of rounding, pausing changes `find`'s pairs and its cost.** This is minor.

- Input: README.md's `springs` with 500 rows, a start of all ones, and
  `Request { count: 6, end: :smallest, tolerance: 2e-15 }`. Run it once with a budget of 100,000, and
  once in budgets of 100.
- Right answer: the same pairs both times, by NOTES.md's rule 6 and README.md's "the very same pairs
  as one run". Measuring at the pauses should add at most 6 products in 100.
- What it did: both finish, but one run takes 18,469 products and the paused one 118,284. Five of the
  values differ, by under 1e-18, and the sixth vector has the opposite sign. On other chains the
  paused search was the cheaper one.
- That tolerance is half of the least that README.md advises, though the search accepts and reaches
  it. On chains I saw no difference at 5e-15 or above.

### Gaps, for the owner to decide

README.md or NOTES.md names each of these, at least in part. The first three give a wrong answer
with nothing missing.

- **A trusted start of all ones.** It has no part along half of a symmetric chain's vectors. For the
  3 smallest of 1,000 rows it gives the first, third and fifth values. All ones is the start in
  README.md's examples, so adding `trusts_start` to the first of them invites this.
- **A solver for another target.** README.md's rod, with count 1, target 1 and a solver for 2,
  finishes with 2.00012, where the nearest value is 1.00213.
- **Another operator at a `resume`.** A search for the 3 smallest of 1, 2, …, 100 that goes on with
  1.5, 2.5, …, 100.5 once two have converged ends with 1, 2 and 3.5, all marked converged.
- **A target on a repeated value may never finish.** Take 29 unit masses, with a unit spring from
  each mass i above 0 to mass (i - 1) / 2, a start of all ones, count 2, tolerance 1e-9, and the
  tests' pivoting solver. With the target 0.2679491924311228, which is 2 - √3, one mode is missing
  after 100,000 calls. With 1e-14 more, it takes 156. README.md only warns of a singular solver for a
  free structure's target of 0.
- **An unfinished search's residuals may not show how close it got,** though they're what a user
  picks the next tolerance by. The chain of 1,000 rows, from the trusted start 1, 2, 3, …, with its 3
  smallest asked for to 1e-20, has residuals of 1.2e-14 with a budget of 5,000. With 6,000, the third
  is 3.5e-5. Going on at 1e-9 then takes 814 products, against 6.
- **A small basis limit can stall a search.** 349 of 120,000 calls of `find` on fewer than 100 rows
  were unfinished after 50,000 products. All were for the smallest pairs of chains with very uneven
  springs, and 313 had a limit of count + 2 or count + 3. None had the default limit. Searches for
  modes stalled this way too, but less often.

## 2027-01-08, of 1438a3f

I looked where the review above didn't, with over 100,000 searches from a project that got the
package by `stet add`. I tried large counts at tight tolerances, counts and limits as large as the
matrix, a value repeated 100 times, an M whose light direction isn't one row, rescaled coordinates,
one very heavy mass, springs up to 1e30, noisy operators and solvers, an operator that isn't
symmetric, zero and negative masses, and functions that fail with different types. README.md's two
programs print what it says. Nothing panicked.

### Bugs

Each starts from all ones, with the default limit. Bugs 1 and 2 end as the first review's bug 1 does,
but are in `find_modes`, and each has a trigger that makes it many times likelier.

**1. `find_modes` passes over a light mode when M isn't diagonal.**

- Input: 99 rows. In the first two, K is [[1000150, 1000050], [1000050, 1000150]] and M is
  [[5001, 5000], [5000, 5001]], which is a heavy mass midway between two light nodes. The other rows
  are diagonal, with masses of 1 and stiffnesses of 100.1, 101, 102, …, 196. Ask for
  `ModeRequest { count: 1, target: 0.0, tolerance: 1e-3 }`, with a direct solver and a budget of 20,000.
- Right answer: 100, whose vector is along (1, -1, 0, …). It's 100 tolerances nearer than 100.1, and
  NOTES.md's rule 5 allows a few.
- What it did: it returned 100.09999999911106 as converged, with `missing` 0, after 130 calls.
- Of the 1,000 sizes from 50 to 1,049, 30 do this, and 113 with a heavy mass that's 100 times as
  great. With the two rows turned so that K and M are diagonal, those are 2 and 0.

**2. A tighter tolerance leaves a search for modes finished on the wrong mode, if the masses are
uneven.**

- Input: 55 diagonal rows, with the stiffnesses 10, 10000100, 11, 12, …, 63. The second mass is 1e6
  and the others are 1, so the lowest values are 10 and 10.0001. Run
  `ModeRequest { count: 1, target: 0.0, tolerance: 1e-3 }` to the end, call `set_tolerance(1e-6)`, and
  resume with a budget of 20,000.
- Right answer: 10, which is now 100 tolerances nearer. Rule 5 holds for the last tolerance given,
  and README.md says that a tighter one breaks a tie that a looser one allowed. A new search at 1e-6
  returns 10.
- What it did: the `resume` made no call, and left 10.00009999940068 as converged, with `missing` 0.
- Of the same 1,000 sizes, 40 go wrong this way, and 6 in a new search at 1e-6. With equal masses,
  3 do either way.

**3. With a large count, `find` takes minutes for pairs that it can find in seconds.**

- Input: README.md's `springs` with 2,000 rows, a budget of 1,000,000 and
  `Request { count: 400, end: :smallest, tolerance: 1e-13 }`. That's 25 times the 4e-15 that README.md
  gives as the limit of rounding.
- Right answer: the pairs, at about the cost of a tolerance of 1e-12. That takes 3,015 products and
  5 seconds, and its largest residual is 1.5e-14, so those pairs meet 1e-13 already.
- What it did: 289,746 products and 212 seconds, for a largest residual that's 1.5e-14 again. With a
  budget of 20,000, 356 pairs are missing.
- A count of 100 takes 8 times the products of 1e-12, and 200 takes 41 times. The demo's drum with a
  count of 200 takes 83,503 products and 51 seconds, against 2,075 and 2.

### Gaps, for the owner to decide

- **A tolerance below rounding can give a wrong answer,** where NOTES.md says that the budget runs
  out. The smallest of diag(1, 2, 3, 4, 1e20), at 1e-3, comes back as 3.9999997 with nothing missing.
  README.md advises a tolerance above 1e5 there, but such a spring is a common way to hold a node.
  I only saw it on 8 rows or fewer, with an item of 1e17 or more.
- **A singular M can stall a search with no failure.** README.md rules it out, but lumped masses
  give one, and small counts work. Take README.md's beam in 50 elements, with a mass of 0.02 on each
  deflection and none on the slopes, target 0 and tolerance 1e-3. A count of 20 takes 400 calls. With
  40, all 40 are missing after a budget of 20,000, though the lowest have residuals near 1e-8.
