// The work that the search may do. It's counted in steps and not in time, so that the same question
// always gets the same answer.

// A step is one look at a rim hole or at a spoke. Every loop in the search has to spend its steps,
// or the time that they take has no bound.
pub type Effort { allowed: Int, pub readonly spent: Int = 0 }

pub fn Effort.new(allowed: Int) -> Effort { Effort { allowed } }

pub fn Effort.spend(edit self, steps: Int) { @spent += steps }

pub fn Effort.is_used_up(self) -> Bool { @spent >= @allowed }

// Evenness gets only the first tenth of the effort, and the rest is kept for finding more spokes.
pub fn Effort.has_steps_for_evenness(self) -> Bool { @spent < @allowed / 10 }

// Shares steps among jobs that run in turn. Each gets an equal share of what's left, so the later
// ones get what the earlier ones spare. A share is no smaller than `least_share`, while that lasts.
pub type Budget { allowed: Int, jobs_left: Int, least_share: Int, pub readonly spent: Int = 0 }

pub fn Budget.new(allowed: Int, jobs: Int, least_share: Int = 0) -> Budget {
  Budget { allowed, jobs_left: jobs, least_share }
}

pub fn Budget.next_share(self) -> Int {
  left = @allowed - @spent
  max(left / @jobs_left, min(left, @least_share))
}

// A job may have spent more than its share, since it only checks its effort now and then.
pub fn Budget.finish_job(edit self, spent: Int) {
  @spent += spent
  @jobs_left -= 1
}
