// Things that the limits allow in a pattern, but that are easy to overlook.
import ./pattern { Pattern }
import ./turn { Turn }
import ./wheel { Flange, Spoke }

pub type Note =
  | radial(Flange)
  | nearly_radial(Flange)
  | reversible
  | quarter_turn
  | wide_spacing(Turn)

pub Note is Shown {
  fn text(self) -> Text {
    match self {
      :radial(flange) =>
        "every {flange.name} spoke is radial, so that flange can't drive or brake the rim."
      :nearly_radial(flange) => "every {flange.name} spoke is less than 10 deg from radial, so that flange can barely drive or brake the rim."
      :reversible => "the hub can go in the other way round, which swaps the flanges' jobs but may need other spoke lengths."
      :quarter_turn => "spokes at a quarter turn or more run back over their flange."
      :wide_spacing(widest) => "neighbouring spokes are up to {widest.describe()} apart, and nothing holds the rim between them."
    }
  }
}

// Lists a pattern's notes, in the order that they're printed.
pub fn notes_on(pattern: Pattern) -> List<Note> {
  // A pattern gets each note exactly when its rule says so.
  claim every flange: Flange { result.has(:radial(flange)) == is_radial(pattern, flange) }
  claim every flange: Flange {
    result.has(:nearly_radial(flange))
      == (is_under(pattern, flange, 10) and not is_radial(pattern, flange))
  }

  // If just one flange is radial or nearly so, the next note says that the hub can be reversed.
  claim result.has(:reversible) == (is_under(pattern, :left, 10) != is_under(pattern, :right, 10))
  claim every at, note in result {
    if note is :reversible { at > 0 and result[at - 1] is :radial(_) | :nearly_radial(_) }
  }

  claim result.has(:quarter_turn)
    == not (is_under(pattern, :left, 90) and is_under(pattern, :right, 90))

  claim result.any(note => note is :wide_spacing(_)) == is_widely_spaced(pattern)
  claim every note in result {
    if note is :wide_spacing(angle) { is_widest_spacing(pattern, angle) }
  }

  (left, right) = (flange_note(pattern, :left), flange_note(pattern, :right))
  reversible: Note? = if (left is none) != (right is none) { :reversible } else { none }
  notes = [left, right, reversible, quarter_turn_note(pattern), spacing_note(pattern)]
  notes.filter_map(note => note)
}

spec fn is_radial(pattern: Pattern, flange: Flange) -> Bool {
  every spoke in pattern.spokes { spoke.flange != flange or pattern.mounting.angle(spoke) == 0 }
}

// Whether every spoke of the flange is at less than this angle.
spec fn is_under(pattern: Pattern, flange: Flange, degrees: Int) -> Bool {
  every spoke in pattern.spokes {
    spoke.flange != flange
      or 360 * pattern.mounting.angle(spoke).abs()
        < degrees * pattern.mounting.wheel.ticks_per_turn()
  }
}

// How far it is clockwise from one spoke to another, in rim holes. To itself, it's the whole rim.
spec fn holes_ahead(pattern: Pattern, from: Spoke, to: Spoke) -> Int {
  (to.rim_hole - from.rim_hole - 1).floor_mod(pattern.mounting.wheel.rim_holes) + 1
}

// Whether some spoke has no other within 1/8 turn clockwise.
spec fn is_widely_spaced(pattern: Pattern) -> Bool {
  any spoke in pattern.spokes {
    every other in pattern.spokes {
      8 * holes_ahead(pattern, spoke, other) > pattern.mounting.wheel.rim_holes
    }
  }
}

// Whether every spoke has another within this angle clockwise, and some spoke has none nearer.
spec fn is_widest_spacing(pattern: Pattern, angle: Turn) -> Bool {
  rim_holes = pattern.mounting.wheel.rim_holes
  holes = angle.numerator * rim_holes / angle.denominator
  holes * angle.denominator == angle.numerator * rim_holes and is_widest_step(pattern, holes)
}

// The same, in rim holes.
spec fn is_widest_step(pattern: Pattern, holes: Int) -> Bool {
  (every spoke in pattern.spokes {
    any other in pattern.spokes { holes_ahead(pattern, spoke, other) <= holes }
  })
    and any spoke in pattern.spokes {
      every other in pattern.spokes { holes_ahead(pattern, spoke, other) >= holes }
    }
}

fn flange_note(pattern: Pattern, flange: Flange) -> Note? {
  claim if is_radial(pattern, flange) {
    result == Note.radial(flange)
  } else if is_under(pattern, flange, 10) {
    result == Note.nearly_radial(flange)
  } else {
    result is none
  }

  widest = widest_lean(pattern, flange)
  if widest == 0 { return :radial(flange) }
  if 36 * widest < pattern.mounting.wheel.ticks_per_turn() { :nearly_radial(flange) } else { none }
}

fn quarter_turn_note(pattern: Pattern) -> Note? {
  claim if is_under(pattern, :left, 90) and is_under(pattern, :right, 90) {
    result is none
  } else {
    result == Note.quarter_turn
  }

  widest = max(widest_lean(pattern, :left), widest_lean(pattern, :right))
  if 4 * widest >= pattern.mounting.wheel.ticks_per_turn() { :quarter_turn } else { none }
}

// The largest angle of a flange's spokes, in ticks.
fn widest_lean(pattern: Pattern, flange: Flange) -> Int {
  claim every spoke in pattern.spokes {
    spoke.flange != flange or pattern.mounting.angle(spoke).abs() <= result
  }

  claim result == 0 or any spoke in pattern.spokes {
    spoke.flange == flange and pattern.mounting.angle(spoke).abs() == result
  }

  var widest = 0
  for spoke in pattern.spokes {
    if spoke.flange == flange { widest = max(widest, pattern.mounting.angle(spoke).abs()) }
  }

  widest
}

fn spacing_note(pattern: Pattern) -> Note? {
  claim if is_widely_spaced(pattern) {
    result is some(:wide_spacing(angle)) and is_widest_spacing(pattern, angle)
  } else {
    result is none
  }

  rim_holes = pattern.mounting.wheel.rim_holes
  widest = widest_step(pattern)
  if 8 * widest > rim_holes { :wide_spacing(Turn(widest, rim_holes)) } else { none }
}

// The most rim holes from any spoke to its neighbour.
fn widest_step(pattern: Pattern) -> Int {
  claim is_widest_step(pattern, result)

  var widest = 0
  for spoke in pattern.spokes { widest = max(widest, step_to_neighbour(pattern, spoke)) }
  widest
}

// How many rim holes clockwise the next spoke is, on either flange.
fn step_to_neighbour(pattern: Pattern, spoke: Spoke) -> Int {
  proved require pattern.spokes.has(spoke)

  claim every other in pattern.spokes { result <= holes_ahead(pattern, spoke, other) }
  claim any other in pattern.spokes { result == holes_ahead(pattern, spoke, other) }

  rim_holes = pattern.mounting.wheel.rim_holes
  var nearest: Int = rim_holes
  for other in pattern.spokes {
    ahead = other.rim_hole - spoke.rim_hole
    nearest = min(nearest, if ahead > 0 { ahead } else { ahead + rim_holes })
  }

  nearest
}
