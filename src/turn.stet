// Angles, kept as exact fractions of a turn.

// An angle of less than a whole turn, in lowest terms.
pub type Turn { pub readonly numerator: Int, pub readonly denominator: Int }
  where 0 <= numerator < denominator

pub fn Turn.new(numerator: Int, denominator: Int) -> Turn {
  require 0 <= numerator < denominator

  // Reducing a fraction doesn't change the angle.
  claim result.numerator * denominator == numerator * result.denominator

  divisor = numerator.gcd(denominator)
  Turn { numerator: numerator / divisor, denominator: denominator / divisor }
}

pub fn Turn.is_at_most(self, other: Turn) -> Bool {
  claim result == (@numerator * other.denominator <= other.numerator * @denominator)

  i128(@numerator) * other.denominator <= i128(other.numerator) * @denominator
}

// Multiplies the fraction by `scale`, and writes it with at most `places` decimals. The text begins
// with ~ if it had to be rounded.
pub fn Turn.decimal(self, scale: Int, places: Int) -> Text {
  unit = 10.pow(places)
  scaled = i128(@numerator) * scale * unit
  rounded = Int((scaled + @denominator / 2) / @denominator)
  mark = if scaled % @denominator == 0 { "" } else { "~" }
  var fraction = rounded % unit, digits = places
  if fraction == 0 { return "{mark}{rounded / unit}" }

  while fraction % 10 == 0 {
    fraction /= 10
    digits -= 1
  }

  "{mark}{rounded / unit}.{fraction.zero_pad(digits)}"
}

pub fn Turn.degrees(self) -> Text { @decimal(360, 3) }

// Writes the angle in both ways, as in "1/8 turn (45 deg)".
pub fn Turn.describe(self) -> Text { "{self} turn ({@degrees()} deg)" }

pub Turn is Shown {
  fn text(self) -> Text {
    if @numerator == 0 { "0" } else { "{@numerator}/{@denominator}" }
  }
}

pub Turn is FromText {
  misfit = "must be less than a turn, in degrees with at most 16 decimals (22.5) or as a fraction of a turn (1/16)"

  fn read(text: Str) -> Turn? {
    (top, bottom) = text.cut('/')
    (numerator, denominator) = if bottom is some(digits) {
      (try read_digits(top), try read_digits(digits))
    } else {
      try read_degrees(text.trim_suffix("deg"))
    }

    if 0 <= numerator < denominator { Turn(numerator, denominator) } else { none }
  }
}

// Returns the numerator and denominator of a turn, with no rounding.
fn read_degrees(text: Str) -> (Int, Int)? {
  (whole, rest) = text.cut('.')
  decimals = rest else ""
  unit = try 10.checked_pow(decimals.size)
  (try read_digits("{whole}{decimals}"), try unit.checked_mul(360))
}

fn read_digits(text: Str) -> Int? { Int.of(try text.parse_digits(10)) }
