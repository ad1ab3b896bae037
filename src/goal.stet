// Either kind of request, in the one form that the searches work with.

import ./ranking { Ranking }
import ./request { ModeRequest, Request }

// The fields that a Request has too mean the same here.
pub data Goal {
  count: Int,
  ranking: Ranking,
  tolerance: F64,
  basis_limit: Int?,
  trusts_start: Bool,
}

pub fn Goal.for_extremes(wanted: Request) -> Goal {
  Request { count, end, tolerance, basis_limit, trusts_start } = wanted
  Goal { count, ranking: :from_end(end), tolerance, basis_limit, trusts_start }
}

pub fn Goal.for_modes(wanted: ModeRequest) -> Goal {
  ModeRequest { count, target, tolerance, basis_limit, trusts_start } = wanted
  Goal { count, ranking: :near(target), tolerance, basis_limit, trusts_start }
}

pub fn Goal.at(self, tolerance: F64) -> Goal { Goal { ..self, tolerance } }

pub fn Goal.limit(self) -> Int { request.limit_for(@count, @basis_limit) }

pub fn Goal.distance(self, value: F64) -> F64 { @ranking.distance(value) }

// Values this close are tied. Without it, copies of one value could displace each other forever.
pub fn Goal.tie_margin(self) -> F64 { @tolerance / 2.0 }

// The errors of locked pairs leak into the residuals of later ones, which can't correct them.
// Locking well inside the tolerance leaves room for all of those errors together.
pub fn Goal.locking_threshold(self) -> F64 { @tolerance / (4.0 * F64(@count).sqrt()) }
