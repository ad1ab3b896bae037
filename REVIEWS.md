# Reviews

## 2027-01-08, of c94db02

I ran over a million drawn searches of both kinds from a separate caller, against known spectra or a
dense solver of my own. They used chains, grids, trees, graphs in several pieces, rods, rings, beams
and diagonal matrices, with repeated values, masses that span 8 orders, poor starts, small basis
limits, targets on and between values, and up to three changes of tolerance. I also tried counts up
to 200, scales from 1e-150 to 1e150, pauses, and a solver that fails just after a change of
tolerance. Nothing panicked, and neither bug needs a change of tolerance.

### Bugs

**1. `find` can finish without a value that's 1,000 tolerances better than the one it returns.**

- Input: the diagonal matrix of 964 rows with 1, 1.001, 2, 3, …, 963, a start of all ones,
  `Request { count: 1, end: :smallest, tolerance: 1e-6 }` and a budget of 20,000.
- Right answer: 1. NOTES.md's rule 5 only lets a value be passed over if it's within a few
  tolerances of one that's returned, or the square root of m for a cluster of m, and here m is 2.
  The start has an equal part along every vector.
- What it did: it returned 1.0009999999993953 as converged, with `missing` 0, after 211 products.
  With `trusts_start`, which turns the guard off, the same call returns 1.
- It's rare. Of the sizes from 30 to 2,999, only 964 does this at 1e-6, and 378, 810 and 964 do at
  1e-5. It happens with a count of 4 too: on 1, 1.001, 2, 2.001, …, 17, 17.001, 18, with `:largest`
  and a limit of 14, 16 took the place of 16.001 from 281 of 100,000 random starts at 1e-4, 22 at
  1e-5 and 1 at 1e-6.

**2. Near the limit of rounding, pausing changes `find`'s pairs and its cost.** This is minor.

- Input: README.md's `springs` with 500 rows, a start of all ones, and
  `Request { count: 6, end: :smallest, tolerance: 2e-15 }`. Run it once with a budget of 100,000, and
  once in budgets of 100.
- Right answer: the same pairs both times, by NOTES.md's rule 6 and README.md's "the very same pairs
  as one run". Measuring at the pauses should add at most 6 products in 100.
- What it did: both finish, but one run takes 18,469 products and the paused one 118,284. Five of the
  values differ, by under 1e-18, and the sixth vector has the opposite sign. On other chains the
  paused search was the cheaper one.
- That tolerance is half of the least that README.md advises, though the search accepts and reaches
  it. On chains I saw no difference at 5e-15 or above.

### Gaps, for the owner to decide

README.md or NOTES.md names each of these, at least in part. The first three give a wrong answer
with nothing missing.

- **A trusted start of all ones.** It has no part along half of a symmetric chain's vectors. For the
  3 smallest of 1,000 rows it gives the first, third and fifth values. All ones is the start in
  README.md's examples, so adding `trusts_start` to the first of them invites this.
- **A solver for another target.** README.md's rod, with count 1, target 1 and a solver for 2,
  finishes with 2.00012, where the nearest value is 1.00213.
- **Another operator at a `resume`.** A search for the 3 smallest of 1, 2, …, 100 that goes on with
  1.5, 2.5, …, 100.5 once two have converged ends with 1, 2 and 3.5, all marked converged.
- **A target on a repeated value may never finish.** Take 29 unit masses, with a unit spring from
  each mass i above 0 to mass (i - 1) / 2, a start of all ones, count 2, tolerance 1e-9, and the
  tests' pivoting solver. With the target 0.2679491924311228, which is 2 - √3, one mode is missing
  after 100,000 calls. With 1e-14 more, it takes 156. README.md only warns of a singular solver for a
  free structure's target of 0.
- **An unfinished search's residuals may not show how close it got,** though they're what a user
  picks the next tolerance by. The chain of 1,000 rows, from the trusted start 1, 2, 3, …, with its 3
  smallest asked for to 1e-20, has residuals of 1.2e-14 with a budget of 5,000. With 6,000, the third
  is 3.5e-5. Going on at 1e-9 then takes 814 products, against 6.
- **A small basis limit can stall a search.** 349 of 120,000 calls of `find` on fewer than 100 rows
  were unfinished after 50,000 products. All were for the smallest pairs of chains with very uneven
  springs, and 313 had a limit of count + 2 or count + 3. None had the default limit. Searches for
  modes stalled this way too, but less often.
