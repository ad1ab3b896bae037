# Notes

## Open questions about the spec
- **Is the tolerance absolute or relative?** It's absolute: the length of `A v - value v`, for a `v`
  of length 1. A tolerance relative to the value can't be met at 0, which every graph Laplacian has.
  It has no default, since the right one depends on the operator's scale.
- **What does the budget count?** Calls of the user's function, including those that compute
  residuals.
- **Does "largest" mean by value or by magnitude?** By value, so -9 is smaller than 1.
- **What does the basis limit count?** The locked vectors, the ones being searched and the next one
  to multiply. It leaves out one work vector, and the copies that are returned.
- **How sure does rule 5 have to be?** No method that only multiplies can be certain of it. One
  search from a random vector guards it, and README.md says when that can miss. A second search
  would make a miss much rarer, but would cost as many products again as the first. Or the last
  pair could be taken 100 times further inside the tolerance. In 6,000 trials with near ties, that
  cut the misses from 17 to none for 4% more products, but a dense spectrum took 12 times as many.
- **Should a pair that meets the tolerance ever count as missing?** It does until it's locked, which
  in a cluster can take many more products. Marking it sooner would end such searches, but would
  weaken rule 5. In the other direction, a locked pair isn't missing until better ones are seen.
- **Should the least basis limit be more than `count + 2`?** That's accepted, since it works for
  values that are well apart. For close ones it can take 100 times the products of `count + 3`, and
  no fixed limit is enough for every cluster.

## Rules that must always hold
1. A pair is marked converged only when its residual meets the tolerance, and every residual comes
   from multiplying the very vector that's returned.
2. The basis never holds more vectors than my limit.
3. I'm told exactly how many pairs are missing, and my function is never called more often than my
   budget allows.
4. The pairs are sorted, most extreme first, and no direction is returned twice: the vectors have
   length 1 and are perpendicular.
5. When nothing is missing, I have the extreme pairs, even if a value is repeated or my starting
   vector was a poor one.
6. Stopping and continuing loses no work, and gives the same answer as one long run.

## Other rules that a user would notice
- An unfinished call spends its last products on measuring approximations, but never more than half
  of its budget. So a small budget, or a stop just after a fresh search begins, returns fewer than
  `count` pairs. A budget of 0 or 1 returns only the converged ones.
- A pair is marked converged when it's locked, which is done from the end inward and, as far as
  rounding allows, well inside the tolerance. So an approximation can meet the tolerance and still
  count as missing.
- `missing` can go up between calls, when a locked pair turns out not to be among the extremes.
- With a count of 1, the only pair is the last one, so noise is added to the start at once, unless
  the start is trusted.
- Values that are within half of the tolerance of each other are tied, and either may be returned.
- A tolerance that can't be reached isn't an error. The budget runs out, and the residuals of the
  approximations show how close it got.
- Near the limit of rounding, the search sometimes starts again from its best approximation alone. A
  stop soon after that returns worse approximations of the other missing pairs than an earlier one.
- The fresh search spends one product on a seed for its random vectors. So the same call gives the
  same answer, as long as the operator does, to the last bit. A vector's sign is arbitrary, and so
  is the choice among a repeated value's vectors.
- A call of the operator that fails still counts in `products()`.
