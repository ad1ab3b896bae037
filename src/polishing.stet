// A candidate's estimate is too hopeful when the projection has errors, from many restarts or from
// solving for a much nearer mode. A polish starts again from the candidate alone. That sheds them
// in a few steps, but throws away the other approximations, so this records whether it's helping.

pub type Polishing {
  // The residual that the first candidate had when it was last polished.
  last_residual: F64 = F64.infinity(),
  // How many steps the search had taken at its last polish.
  last_step: Int = 0,
}

pub fn Polishing.new() -> Polishing { Polishing {} }

pub fn Polishing.record(edit self, residual: F64, steps: Int) {
  @last_residual = residual
  @last_step = steps
}

// The next candidate is another pair, or has other pairs before it, so there's nothing to compare.
pub fn Polishing.forget_residual(edit self) { @last_residual = F64.infinity() }

pub fn Polishing.is_improving(self, residual: F64) -> Bool { residual < @last_residual / 2.0 }

// A polish can fail by bad luck, so it's tried again whenever the search has doubled in length.
pub fn Polishing.is_due_again(self, steps: Int) -> Bool { steps / 2 >= @last_step }
