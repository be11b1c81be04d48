// The flange offset, as the mechanic wrote it. To a wheel builder those words usually mean a
// distance, so a number isn't taken for an angle unless it says that it's one.
import ./turn { Turn }

// Only `read` makes one, so its claim covers every offset that's given.
pub type Offset { pub readonly angle: Turn }

pub Offset is Shown {
  fn text(self) -> Text { "{@angle}" }
}

pub Offset is FromText {
  misfit = "must be less than a turn, in degrees with at most 16 decimals (22.5) or as a fraction of a turn (1/16)"

  fn read(text: Str) -> Offset? {
    // An offset other than zero is never accepted without its unit.
    claim if result is some(offset) and offset.angle.numerator != 0 {
      text.ends_with("deg") or text.has('/')
    }

    Offset { angle: try Turn.read(text) }
  }
}
