// The work that the search may do. It's counted in steps and not in time, so that the same question
// always gets the same answer.

// What the search may have missed, from least to most.
pub type Missed = nothing | more_even | more_spokes

// A step is one look at a rim hole or at a spoke. Every loop in the search has to spend its steps,
// or the time that they take has no bound.
pub type Effort { allowed: Int, pub readonly spent: Int = 0 }

pub fn Effort.new(allowed: Int) -> Effort { Effort { allowed } }

pub fn Effort.spend(edit self, steps: Int) { @spent += steps }

// Evenness gets only the first tenth of the effort, and the rest is kept for finding more spokes.
pub fn Effort.missed(self) -> Missed {
  if @spent >= @allowed {
    :more_spokes
  } else if @spent >= @allowed / 10 {
    :more_even
  } else {
    :nothing
  }
}
