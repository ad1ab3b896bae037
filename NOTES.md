# Notes

## Open questions about the spec
A search may take half as many calls again to guard against overlooked values. Does that include
converging a better value that the guard turns up? I took it that it doesn't, since a wrong answer
is worse. Such a search takes about twice the calls that the wrong answer took.

## Rules that must always hold
These hold for both searches: for the extreme pairs, and for the modes near a target. The tolerance
is the one that I gave last.
1. A pair is marked converged only when its residual meets the tolerance, and every residual comes
   from multiplying the very vector that's returned. For a mode, that's by my K and my M, whatever
   my solver answers.
2. The basis never holds more vectors than my limit.
3. I'm told exactly how many pairs are missing, and my functions together are never called more
   often than my budget allows.
4. The pairs are sorted, most extreme first, and no direction is returned twice: the vectors have
   length 1 and are perpendicular. Modes come lowest value first, have unit mass, and are
   perpendicular through M.
5. When nothing is missing, I have the extreme pairs, or with a right solver the modes nearest the
   target on either side, even if a value is repeated or my starting vector was a poor one. A
   random search guards this, so its limit is a chance and not a fixed distance. In README.md's
   trials, a value that was 10 tolerances better was passed over at most 6 times in 1,000, and one
   that was 100 or 1,000 better never was. It's likeliest for a light mode in rows that a heavy mass
   couples. Uneven masses in a diagonal M make little difference. A trusted start has no guard.
6. Stopping and continuing loses no work, and gives the same pairs as one long run, to the last bit
   and at any tolerance. A pause costs only the calls that measure its approximations.
7. Changing the tolerance never calls my functions.
8. A refused tolerance, or the same one again, leaves the search exactly as it was.

## Other rules that a user would notice
- An unfinished `find` or its `resume` spends its last products on measuring approximations, but
  never more than half of its budget. So a small budget, or a stop just after a fresh search begins,
  returns fewer than `count` pairs. A budget of 0 or 1 returns only the converged ones.
- A pair is marked converged when it's locked, which is done from the end inward and, as far as
  rounding allows, well inside the tolerance. So an approximation can meet the tolerance and still
  count as missing. The last pair also counts as missing until the lookout for a better one is over.
- A search for modes keeps back 6 calls for each approximation, but never more than half of its
  budget. So a budget of 6 to 11 returns only the converged pairs, and one below 6 does nothing but
  drop the approximations.
- `missing` can go up between calls, when a locked pair turns out not to be among the extremes or
  the nearest. A locked mode is also found again if its error keeps a later one from the tolerance.
- A search for modes from a trusted start makes the fresh search after all if it has had to give up
  a locked pair, or, with a count above 1, to start again from one approximation.
- With a count of 1, the only pair is the last one, so noise is added to the start at once, unless
  the start is trusted. For modes, noise takes the start's place.
- Values that are within half of the tolerance of each other are tied, and either may be returned.
  So are two modes whose distances from the target are that close. The lookout only gives up the
  last pair for a value that's better by a whole tolerance.
- A tolerance that can't be reached isn't an error. The budget runs out, and the residuals of the
  approximations show how close it got.
- A search acts on a new tolerance at the next `resume`, even one with a budget of 0. Until then,
  the pairs that a tighter one put among the missing stay there, even if it's taken back.
- After a change of tolerance, a search for the extreme pairs from a trusted start begins again from
  noise if it has lost a better value that it once saw.
- Near the limit of rounding, the search sometimes starts again from its best approximation alone. A
  stop soon after that returns worse approximations of the other missing pairs than an earlier one.
- The fresh search spends one product, or for modes one step, on a seed for its random vectors. So
  the same call gives the same answer, as long as the operator does, to the last bit. A vector's
  sign is arbitrary, and so is the choice among a repeated value's vectors.
- A call of the operator that fails still counts in `products()`. So does a failed call of K, M or
  the solver in that function's total.
