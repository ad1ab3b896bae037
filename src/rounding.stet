// How large rounding errors are in a search for the extreme pairs. Each measure is a multiple of
// the error in one number of the operator's magnitude. A search for modes has none of them, since
// its Ritz values don't show how large K is.

import ./vectors

pub type Rounding {
  // The largest magnitude of any Ritz value so far.
  magnitude: F64 = 0.0,
}

pub fn Rounding.new() -> Rounding { Rounding {} }

pub fn Rounding.observe(edit self, ritz_values: [F64]) {
  @magnitude = max(@magnitude, vectors.largest_magnitude(ritz_values))
}

fn Rounding.times(self, multiple: F64) -> F64 { multiple * F64.epsilon() * @magnitude }

// Even a freshly polished pair can't be expected to have a smaller residual than this.
pub fn Rounding.least_residual(self) -> F64 { @times(2.0) }

// Below this, a residual or an estimate may be mostly rounding.
pub fn Rounding.noisy_residual(self) -> F64 { @times(30.0) }

// How far off a Ritz value may be. Every step may add to that.
pub fn Rounding.drift_after(self, steps: Int) -> F64 { @times(100.0 * F64(steps)) }
