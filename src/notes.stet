// Things that the limits allow in a pattern, but that are easy to overlook.
import ./pattern { Pattern }
import ./wheel { Flange }

pub type Note = radial(Flange) | nearly_radial(Flange) | quarter_turn

pub Note is Shown {
  fn text(self) -> Text {
    match self {
      :radial(flange) =>
        "every {flange.name} spoke is radial, so that flange can't drive or brake the rim."
      :nearly_radial(flange) => "every {flange.name} spoke is less than 10 deg from radial, so that flange can barely drive or brake the rim."
      :quarter_turn => "spokes at a quarter turn or more run back over their flange."
    }
  }
}

// Lists a pattern's notes, in the order that they're printed.
pub fn notes_on(pattern: Pattern) -> List<Note> {
  // A pattern gets each note exactly when its rule says so.
  claim every flange: Flange { result.has(:radial(flange)) == is_radial(pattern, flange) }
  claim every flange: Flange {
    result.has(:nearly_radial(flange))
      == (is_under(pattern, flange, 10) and not is_radial(pattern, flange))
  }

  claim result.has(:quarter_turn)
    == not (is_under(pattern, :left, 90) and is_under(pattern, :right, 90))

  [
    flange_note(pattern, :left),
    flange_note(pattern, :right),
    quarter_turn_note(pattern),
  ].filter_map(note => note)
}

spec fn is_radial(pattern: Pattern, flange: Flange) -> Bool {
  every spoke in pattern.spokes { spoke.flange != flange or pattern.mounting.angle(spoke) == 0 }
}

// Whether every spoke of the flange is at less than this angle.
spec fn is_under(pattern: Pattern, flange: Flange, degrees: Int) -> Bool {
  every spoke in pattern.spokes {
    spoke.flange != flange
      or 360 * pattern.mounting.angle(spoke).abs()
        < degrees * pattern.mounting.wheel.ticks_per_turn()
  }
}

fn flange_note(pattern: Pattern, flange: Flange) -> Note? {
  claim if is_radial(pattern, flange) {
    result == Note.radial(flange)
  } else if is_under(pattern, flange, 10) {
    result == Note.nearly_radial(flange)
  } else {
    result is none
  }

  widest = widest_lean(pattern, flange)
  if widest == 0 { return :radial(flange) }
  if 36 * widest < pattern.mounting.wheel.ticks_per_turn() { :nearly_radial(flange) } else { none }
}

fn quarter_turn_note(pattern: Pattern) -> Note? {
  claim if is_under(pattern, :left, 90) and is_under(pattern, :right, 90) {
    result is none
  } else {
    result == Note.quarter_turn
  }

  widest = max(widest_lean(pattern, :left), widest_lean(pattern, :right))
  if 4 * widest >= pattern.mounting.wheel.ticks_per_turn() { :quarter_turn } else { none }
}

// The largest angle of a flange's spokes, in ticks.
fn widest_lean(pattern: Pattern, flange: Flange) -> Int {
  claim every spoke in pattern.spokes {
    spoke.flange != flange or pattern.mounting.angle(spoke).abs() <= result
  }

  claim result == 0 or any spoke in pattern.spokes {
    spoke.flange == flange and pattern.mounting.angle(spoke).abs() == result
  }

  var widest = 0
  for spoke in pattern.spokes {
    if spoke.flange == flange { widest = max(widest, pattern.mounting.angle(spoke).abs()) }
  }

  widest
}
