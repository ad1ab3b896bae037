// Which values a search wants, and what its Ritz pairs say about them.
//
// A search for the extreme pairs works with the caller's operator, so a Ritz value stands for
// itself. In a search for modes it stands for 1 / (value - target), so the wanted ones are those of
// the largest magnitude.

import ./basis { Ritz }
import ./request { End }

pub type Ranking = from_end(End) | near(F64)

// The smaller this is, the better the value. An end has no place to measure from, so there only the
// differences between distances mean anything.
pub fn Ranking.distance(self, value: F64) -> F64 {
  match self {
    :from_end(end) => -end.extremity(value)
    :near(target) => (value - target).abs()
  }
}

// The distance of the value that a Ritz pair stands for.
pub fn Ranking.ritz_distance(self, ritz: Ritz) -> F64 {
  match self {
    :from_end(_) => @distance(ritz.value)
    :near(_) => 1.0 / ritz.value.abs()
  }
}

pub fn Ranking.best_first(self, take ritz_pairs: List<Ritz>) -> List<Ritz> {
  match self {
    :from_end(_) => ritz_pairs.sort_by(ritz => @distance(ritz.value))
    :near(_) => ritz_pairs.sort_by(ritz => -ritz.value.abs())
  }

  ritz_pairs
}

// The residual that a Ritz pair would be measured with, apart from rounding. A mode is refined
// first, which leaves about its estimate over its value squared.
pub fn Ranking.likely_residual(self, ritz: Ritz) -> F64 {
  match self {
    :from_end(_) => ritz.estimate
    :near(_) => ritz.estimate / ritz.value.abs() / ritz.value.abs()
  }
}

// Whether the likely residual is within a threshold. It doesn't divide, since a value may be 0.
pub fn Ranking.looks_converged(self, ritz: Ritz, threshold: F64) -> Bool {
  match self {
    :from_end(_) => ritz.estimate <= threshold
    :near(_) => ritz.estimate <= ritz.value.abs() * (threshold * ritz.value.abs())
  }
}

// The end whose values the caller is given first.
pub fn Ranking.order(self) -> End {
  match self {
    :from_end(end) => end
    :near(_) => :smallest
  }
}
