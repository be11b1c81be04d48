// Answers a question whose rim may have broken holes. It starts from the answer for an intact rim,
// and only searches again if some pattern there can't be shifted off the broken holes.
import ./pattern { Limits, Pattern }
import ./search { Findings, Found }
import ./shortlist { may_follow }
import ./wheel { Wheel }

// Like `search.find`. `allowed` replaces the usual effort of each search.
pub fn find(wheel: Wheel, limits: Limits, wanted: Int, allowed: Int? = none) -> Findings {
  claim answers(result.best, wheel, limits, wanted)

  adapt(search.find(wheel.intact(), limits, wanted, allowed), wheel, limits, wanted, allowed)
}

// What `search.find` says of its list.
pub spec fn answers(best: [Found], wheel: Wheel, limits: Limits, wanted: Int) -> Bool {
  (every found in best {
    found.pattern.mounting.wheel == wheel and found.pattern.limits == limits
  })
    and best.size <= wanted
    and every j in 0..best.size {
      every i in 0..j { may_follow(best[j].score, best[i].score) }
    }
}

// Turns the answer for an intact rim into the one for this wheel.
pub fn adapt(
  intact: Findings,
  wheel: Wheel,
  limits: Limits,
  wanted: Int,
  allowed: Int?,
) -> Findings {
  proved require answers(intact.best, wheel.intact(), limits, wanted)

  claim answers(result.best, wheel, limits, wanted)

  if wheel.broken.is_empty() { return copy intact }

  known = shift_each(intact.best, wheel)
  if known.size == intact.best.size {
    return Findings {
      best: known,
      missed: intact.missed,
      has_none_if_intact: intact.rules_out_all(),
    }
  }

  search.find(wheel, limits, wanted, allowed, known: known)
}

// Moves an intact rim's patterns to this wheel, and leaves out those that no shift can fit to it.
pub fn shift_each(best: [Found], wheel: Wheel) -> List<Found> {
  best.filter_map(found => Found {
    pattern: try shift_to_fit(found.pattern, wheel),
    score: found.score,
  })
}

// This takes the smallest shift, so a pattern that spares the broken holes already stays as it is.
fn shift_to_fit(pattern: Pattern, wheel: Wheel) -> Pattern? {
  var is_laced = List.filled(wheel.rim_holes, false)
  for spoke in pattern.spokes { is_laced[spoke.rim_hole] = true }
  shift = try wheel.shifts(pattern.repeats).first_where(shift => {
    not wheel.broken.any(hole => is_laced[(hole - shift).floor_mod(wheel.rim_holes)])
  })

  mounting = wheel.mountings().first_where(mounting => mounting.left == pattern.mounting.left)
    else panic("broken holes don't change a wheel's mountings")
  spokes = pattern.spokes.map(spoke => mounting.shifted_spoke(spoke, shift))
  in_order = spokes.sorted_by(spoke => spoke.rim_hole)
  Pattern(mounting.shifted(shift), pattern.limits, pattern.repeats, in_order) catch fault {
    panic("a shift broke a rule: {fault}")
  }
}
