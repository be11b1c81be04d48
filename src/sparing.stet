// Keeps the patterns out of a rim's broken holes, starting from those for an intact rim.
import ./pattern { Pattern }
import ./question { Findings, Found, Question, answers }
import ./search
import ./wheel { Wheel }

// Turns the list for an intact rim into the one for this question. It only searches if some
// pattern can't be shifted off the broken holes.
pub fn find(intact: Findings, question: Question, steps: Int) -> Findings {
  proved require answers(intact.best, question.intact())

  claim answers(result.best, question)

  if question.wheel.broken.is_empty() { return copy intact }

  known = shift_each(intact.best, question.wheel)
  if known.size == intact.best.size { return Findings { best: known, missed: intact.missed } }
  search.find(question, steps, known: known)
}

// Returns the same lacings for this question's rim, or none if one of them uses a broken hole.
pub fn as_it_is(intact: Findings, question: Question) -> Findings? {
  proved require answers(intact.best, question.intact())

  claim if result is some(moved) { answers(moved.best, question) }

  wheel = question.wheel
  if not intact.best.all(found => wheel.spares_broken(found.pattern.spokes)) { return none }
  best =
    intact.best.map(found => Found { ..found, pattern: moved_to(wheel, found.pattern, shift: 0) })
  Findings { best, missed: intact.missed }
}

// Moves an intact rim's patterns to this wheel, and leaves out those that no shift can fit to it.
fn shift_each(best: [Found], wheel: Wheel) -> List<Found> {
  best.filter_map(found => Found {
    pattern: moved_to(wheel, found.pattern, try smallest_shift(found.pattern, wheel)),
    score: found.score,
  })
}

// This is 0 for a pattern that spares the broken holes already, so that one stays as it is.
fn smallest_shift(pattern: Pattern, wheel: Wheel) -> Int? {
  var is_laced = List.filled(wheel.rim_holes, false)
  for spoke in pattern.spokes { is_laced[spoke.rim_hole] = true }
  wheel.shifts(pattern.repeats).first_where(shift => {
    not wheel.broken.any(hole => is_laced[(hole - shift).floor_mod(wheel.rim_holes)])
  })
}

// The shift has to clear the wheel's broken holes.
fn moved_to(wheel: Wheel, pattern: Pattern, shift: Int) -> Pattern {
  mounting = wheel.mountings().first_where(mounting => mounting.left == pattern.mounting.left)
    else panic("broken holes don't change a wheel's mountings")
  spokes = pattern.spokes.map(spoke => mounting.shifted_spoke(spoke, shift))
  in_order = spokes.sorted_by(spoke => spoke.rim_hole)
  Pattern(mounting.shifted(shift), pattern.limits, pattern.repeats, in_order) catch fault {
    panic("a shift broke a rule: {fault}")
  }
}
