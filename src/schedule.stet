// When a search next reviews its Ritz pairs, and how many of them its next restart keeps.

// The fewest steps between two reviews of a basis that has room. A review takes cubic time.
const review_interval = 20

// How many of the unwanted Ritz pairs each restart keeps, in turn. Keeping runners-up widens the
// gap that sets the speed of convergence. A fixed share would discard nearly the same values every
// time, which takes two to five times as many products when the wanted values are close together.
const kept_tenths = [2, 7, 4, 6, 3, 5]

pub type Schedule {
  // The number of active vectors at which to review, if the basis isn't full first.
  review_at: Int,
  // How many of the active vectors have been added since the last review.
  pub readonly unreviewed: Size = 0,
  // Which of `kept_tenths` the next restart uses.
  turn: Size = 0,
}

pub fn Schedule.new(count: Int) -> Schedule { Schedule { review_at: count + review_interval } }

pub fn Schedule.count_added(edit self, added: Size) { @unreviewed += added }

pub fn Schedule.is_review_due(self, active: Size) -> Bool { active >= @review_at }

pub fn Schedule.review_later(edit self, active: Size, vacancies: Int) {
  @unreviewed = 0
  @review_at = active * 5 / 4 + vacancies + review_interval
}

pub fn Schedule.review_after_next_step(edit self) {
  @unreviewed = 0
  @review_at = 0
}

// How many of the Ritz pairs to keep, when only the first few are needed.
pub fn Schedule.kept_count(self, active: Size, needed: Int) -> Int {
  needed + (active - needed) * kept_tenths[@turn] / 10
}

pub fn Schedule.count_restart(edit self) { @turn = (@turn + 1) % kept_tenths.size }
