// The flange offset, as the mechanic wrote it. To a wheel builder those words usually mean a
// distance, so a number isn't taken for an angle unless it says that it's one.
import ./turn { Turn }

pub const expected_form = "is an angle and not a distance in millimetres: it must be less than a turn, in degrees with at most 16 decimals (22.5deg) or as a fraction of a turn (1/16)"

// Only `read` makes one, so its claim covers every offset that's given.
pub type Offset { pub readonly angle: Turn }

pub Offset is Shown {
  fn text(self) -> Text { "{@angle}" }
}

pub Offset is FromText {
  misfit = expected_form

  fn read(text: Str) -> Offset? {
    // An offset other than zero is never accepted without its unit.
    claim if result is some(offset) and offset.angle.numerator != 0 {
      text.ends_with("deg") or text.has('/')
    }

    angle = try Turn.read(text)
    has_unit = text.ends_with("deg") or text.has('/')
    if has_unit or angle.numerator == 0 { Offset { angle } } else { none }
  }
}
