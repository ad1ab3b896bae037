// The modes near a target lie at both ends of the spectrum that the basis sees. Converging at one
// end says nothing about the other, where a crowd of values may still hide a nearer mode. So each
// side of the target stays open until that's been ruled out, and the last pair isn't locked while
// the side opposite it is open.
//
// This comes before the last pair is locked. lookout.stet comes after, and guards against a close
// neighbor on either side.

import ./basis { Basis, Ritz }

// A side closes once a mode there could only have stayed hidden with less than this for its part of
// the start. A random start of n items gives each mode about 1 / sqrt(n).
const closing_part = 1e-10

// Restarts can't shrink a mode's part by more than this, since rounding errors put it back.
const greatest_part = 1e16

pub type Side = below | above

fn Side.sign(self) -> F64 {
  if self == :below { -1.0 } else { 1.0 }
}

pub fn Side.opposite(ritz: Ritz) -> Side {
  if ritz.value < 0.0 { :above } else { :below }
}

// Where this side's best pair is, among Ritz pairs that come nearest first.
pub fn Side.find_best(self, ranked: [Ritz]) -> Int? {
  ranked.find_where(ritz => ritz.value * @sign() > 0.0)
}

pub type Sides {
  // For each side, the largest part of the start that a mode there can have, if it's nearer than
  // the last wanted Ritz pair and hasn't been seen.
  hidden_parts: [F64; 2] = [1.0, 1.0],
  // If a side was closed because its best pair looked converged, that pair's likely residual.
  pub readonly closing_residual: F64 = 0.0,
}

pub fn Sides.new() -> Sides { Sides {} }

pub fn Sides.is_open(self, side: Side) -> Bool { @hidden_parts[Int(side)] > closing_part }

// The steps that added the last few active vectors have magnified any mode that's nearer than
// `last` by a known factor, and the more so the nearer it is. Its part of the next vector is still
// at most 1, which limits its part of the start. `ritz_pairs` has to be all of them.
pub fn Sides.bound_parts(edit self, searched: Basis, ritz_pairs: [Ritz], last: Ritz, added: Size) {
  for side in Side.all {
    if not @is_open(side) { continue }
    ratio = searched.part_ratio(ritz_pairs, side.sign() * last.value.abs(), ritz_pairs.size - added)

    // This is NaN or an infinity where a Ritz pair has that very value.
    part = @hidden_parts[Int(side)] * ratio
    @hidden_parts[Int(side)] = if part < greatest_part { part } else { greatest_part }
  }
}

// Closes a side whose best pair looks converged, with this likely residual.
pub fn Sides.close(edit self, side: Side, residual: F64) {
  @hidden_parts[Int(side)] = 0.0
  @closing_residual = max(@closing_residual, residual)
}

// Opens both sides, with nothing known about either.
pub fn Sides.reopen(edit self) {
  @hidden_parts = [greatest_part, greatest_part]
  @closing_residual = 0.0
}

// For a new start that may have next to nothing of a mode that's still hidden.
pub fn Sides.forget_bounds(edit self) {
  for side in Side.all {
    if @is_open(side) { @hidden_parts[Int(side)] = greatest_part }
  }
}
