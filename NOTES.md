# Notes

## Rules that must always hold
These hold for both searches: for the extreme pairs, and for the modes near a target. The tolerance
is the one that I gave last.
1. A pair is marked converged only when its residual meets the tolerance, and every residual comes
   from multiplying the very vector that's returned. For a mode, that's by my K and my M, whatever
   my solver answers.
2. The basis never holds more vectors than my limit.
3. I'm told exactly how many pairs are missing, and my functions together are never called more
   often than my budget allows.
4. The pairs are sorted, most extreme first, and no direction is returned twice: the vectors have
   length 1 and are perpendicular. Modes come lowest value first, have unit mass, and are
   perpendicular through M.
5. When nothing is missing, I have the extreme pairs, or the modes nearest the target on either
   side, even if a value is repeated or my starting vector was a poor one. The exceptions are those
   in README.md's "Limits": a small chance that a close value is passed over, a trusted start, a
   tolerance far below rounding, and functions that are wrong.
6. Stopping and continuing loses no work, and gives the same pairs as one long run, to the last bit
   and at any tolerance. A pause costs only the calls that measure its approximations.
7. Changing the tolerance never calls my functions. A refused tolerance, or the same one again,
   leaves the search exactly as it was.

## Other rules that a user would notice
- An unfinished call spends the end of its budget on measuring approximations, at one product each
  or 6 calls for a mode, but never more than half of it. So a small budget, or a stop just after a
  fresh search begins, returns fewer than `count` pairs. A budget below 2, or below 12 for modes,
  returns only the converged ones. For modes, one below 6 does nothing but drop the approximations.
- A pair is marked converged when it's locked, which is done from the end inward and, as far as
  rounding allows, well inside the tolerance. So an approximation can meet the tolerance and still
  count as missing.
- `missing` can go up between calls. That happens when a locked pair turns out not to be among the
  extremes or the nearest, and when a locked mode's error keeps a later one from the tolerance.
- A trusted start still gives way to noise in two cases. A search for modes makes the fresh search
  after all if it has had to give up a locked pair, or, with a count above 1, to start again from
  one approximation. A search for the extreme pairs begins again from noise if its tolerance has
  been changed and it has lost a better value that it once saw.
- With a count of 1, the only pair is the last one, so noise is added to the start at once, unless
  the start is trusted. For modes, noise takes the start's place.
- Values that are within half of the tolerance of each other are tied, and either may be returned.
  So are two modes whose distances from the target are that close. The lookout only gives up the
  last pair for a value that's better by a whole tolerance.
- A tolerance that can't be reached isn't an error. The budget usually runs out, but one that's far
  below rounding can finish on a wrong value. Near or below rounding, the search sometimes starts
  again from its best approximation alone. So the residuals at a pause can be far worse than at an
  earlier one, and don't always show how close it got.
- A search acts on a new tolerance at the next `resume`, even one with a budget of 0. Until then,
  the pairs that a tighter one put among the missing stay there, even if it's taken back.
- The fresh search spends one product, or for modes one step, on a seed for its random vectors. So
  the same call gives the same answer, as long as the operator does, to the last bit. A vector's
  sign is arbitrary, and so is the choice among a repeated value's vectors.
