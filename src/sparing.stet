// Answers a question whose rim may have broken holes. It starts from the answer for an intact rim,
// and only searches again if some pattern there can't be shifted off the broken holes.
import ./pattern { Pattern }
import ./question { Findings, Found, Question, answers }
import ./search
import ./wheel { Wheel }

// Like `search.find`, but there may be two searches of this many steps.
pub fn find(question: Question, steps: Int) -> Findings {
  claim answers(result.best, question)

  adapt(search.find(question.intact(), steps), question, steps)
}

// Turns the answer for an intact rim into the one for this wheel.
pub fn adapt(intact: Findings, question: Question, steps: Int) -> Findings {
  proved require answers(intact.best, question.intact())

  claim answers(result.best, question)

  if question.wheel.broken.is_empty() { return copy intact }

  known = shift_each(intact.best, question.wheel)
  if known.size == intact.best.size {
    return Findings {
      best: known,
      missed: intact.missed,
      has_none_if_intact: intact.rules_out_all(),
    }
  }

  search.find(question, steps, known: known)
}

// Moves an intact rim's patterns to this wheel, and leaves out those that no shift can fit to it.
pub fn shift_each(best: [Found], wheel: Wheel) -> List<Found> {
  best.filter_map(found => Found {
    pattern: try shift_to_fit(found.pattern, wheel),
    score: found.score,
  })
}

// This takes the smallest shift, so a pattern that spares the broken holes already stays as it is.
fn shift_to_fit(pattern: Pattern, wheel: Wheel) -> Pattern? {
  var is_laced = List.filled(wheel.rim_holes, false)
  for spoke in pattern.spokes { is_laced[spoke.rim_hole] = true }
  shift = try wheel.shifts(pattern.repeats).first_where(shift => {
    not wheel.broken.any(hole => is_laced[(hole - shift).floor_mod(wheel.rim_holes)])
  })

  mounting = wheel.mountings().first_where(mounting => mounting.left == pattern.mounting.left)
    else panic("broken holes don't change a wheel's mountings")
  spokes = pattern.spokes.map(spoke => mounting.shifted_spoke(spoke, shift))
  in_order = spokes.sorted_by(spoke => spoke.rim_hole)
  Pattern(mounting.shifted(shift), pattern.limits, pattern.repeats, in_order) catch fault {
    panic("a shift broke a rule: {fault}")
  }
}
