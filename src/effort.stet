// The work that the search may do. It's counted in steps and not in time, so that the same question
// always gets the same answer.

// A step is one look at a rim hole or at a spoke. Every loop in the search has to spend its steps,
// or the time that they take has no bound.
pub type Effort { allowed: Int, pub readonly spent: Int = 0 }

pub fn Effort.new(allowed: Int) -> Effort { Effort { allowed } }

pub fn Effort.spend(edit self, steps: Int) { @spent += steps }

pub fn Effort.is_used_up(self) -> Bool { @spent >= @allowed }

// Evenness gets only the first tenth of the effort, and the rest is kept for finding more spokes.
pub fn Effort.has_steps_for_evenness(self) -> Bool { @spent < @allowed / 10 }
