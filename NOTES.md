# Notes

## Open questions about the spec
- **Is the tolerance absolute or relative?** It's absolute: the length of `A v - value v`, for a `v`
  of length 1. A tolerance relative to the value can't be met at 0, which every graph Laplacian has.
  It has no default, since the right one depends on the operator's scale.
- **What does the budget count?** Calls of the user's function, including those that compute
  residuals.
- **Does "largest" mean by value or by magnitude?** By value, so -9 is smaller than 1.
- **What does the basis limit count?** The locked vectors, the ones being searched and the next one
  to multiply. It leaves out one work vector, and the copies that are returned.

## Rules that must always hold
1. A pair is marked converged only when its residual meets the tolerance, and every residual comes
   from multiplying the very vector that's returned.
2. The basis never holds more vectors than my limit.
3. I'm told exactly how many pairs are missing, and my function is never called more often than my
   budget allows.
4. The pairs are sorted, most extreme first, and no direction is returned twice: the vectors have
   length 1 and are perpendicular.
5. When nothing is missing, I have the extreme pairs, even if a value is repeated or my starting
   vector was a poor one.
6. Stopping and continuing loses no work, and gives the same answer as one long run.
