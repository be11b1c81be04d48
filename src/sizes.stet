// The sizes of a hub and a rim, and the lengths of the spokes between them.
import math { tau }
import ./millimetres { Millimetres }
import ./turn { Turn }
import ./wheel { Flange }

// A spoke's length is to the inside of its bend, which is this many millimetres short of the centre
// of its hub hole.
const hole_allowance = 1.2

// A size for each flange.
pub data ByFlange { left: Millimetres, right: Millimetres }

pub fn ByFlange.on(self, flange: Flange) -> Millimetres {
  match flange {
    :left => @left
    :right => @right
  }
}

pub fn ByFlange.describe(self) -> Text { "left {@left} mm, right {@right} mm" }

pub ByFlange is Shown {
  fn text(self) -> Text { "{@left},{@right}" }
}

const by_flange_form =
  "must be one size or LEFT,RIGHT, in millimetres with one decimal at most (44.5 or 44.5mm,90mm)"

pub ByFlange is FromText {
  misfit = by_flange_form

  fn read(text: Str) -> ByFlange? {
    (left, right) = text.cut(',')
    ByFlange { left: try Millimetres.read(left), right: try Millimetres.read(right else left) }
  }
}

pub type Erd = Millimetres where 1000 <= it.tenths <= 10_000, "must be from 100 to 1000 mm"

// Only `read` makes one, so its claims cover every distance that's given. A diameter needs no such
// care, since one digit is too small for a flange.
pub type Distance { pub readonly by_flange: ByFlange }

pub Distance is Shown {
  fn text(self) -> Text { "{@by_flange.left}mm,{@by_flange.right}mm" }
}

pub Distance is FromText {
  misfit = by_flange_form

  fn read(text: Str) -> Distance? {
    // What could be one number is never read as two, and nothing else is refused for that.
    claim if could_be_one_number(text.trim_suffix("mm")) {
      result is none
    } else {
      result?.by_flange == ByFlange.read(text)
    }

    if cut_decimal_comma(text) is not none { return none }
    Distance { by_flange: try ByFlange.read(text) }
  }
}

// For a size like "32,5" or "32,5mm", returns the digits on each side of the comma.
pub fn cut_decimal_comma(text: Str) -> (Str, Str)? {
  (whole, some(decimal)) = text.trim_suffix("mm").cut(',') else return none
  if is_digits(whole) and is_digits(decimal) and decimal.size == 1 {
    (whole, decimal)
  } else {
    none
  }
}

fn is_digits(text: Str) -> Bool {
  not text.is_empty() and text.bytes.all(byte => byte.is_digit())
}

// Digits, a comma and one digit.
spec fn could_be_one_number(text: [u8]) -> Bool {
  text.size >= 3 and every at in 0..text.size {
    if at == text.size - 2 { text[at] == ',' } else { '0' <= text[at] <= '9' }
  }
}

pub type FlangeDistance = Distance
  where it.by_flange.left.tenths <= 2000 and it.by_flange.right.tenths <= 2000,
    "must be from 0 to 200 mm"

pub data Sizes { erd: Erd, flange_diameter: ByFlange, flange_distance: FlangeDistance }
  where fits_in_rim(flange_diameter, erd)

// Whether each diameter is from 10 mm up to the ERD less 50.
pub fn fits_in_rim(diameter: ByFlange, erd: Erd) -> Bool {
  100 <= diameter.left.tenths <= erd.tenths - 500
    and 100 <= diameter.right.tenths <= erd.tenths - 500
}

// To the nearest tenth. This is the length that's printed.
pub fn Sizes.spoke_length(self, flange: Flange, angle: Turn) -> Millimetres {
  rim = F64(@erd.tenths) / 20.0
  hub = F64(@flange_diameter.on(flange).tenths) / 20.0
  distance = F64(@flange_distance.by_flange.on(flange).tenths) / 10.0
  cosine = (tau * F64(angle.numerator) / F64(angle.denominator)).cos()
  between_holes = (rim * rim + hub * hub + distance * distance - 2.0 * rim * hub * cosine).sqrt()
  tenths = (10.0 * (between_holes - hole_allowance)).round().to_int()
  Millimetres { tenths: tenths else panic("a flange is at least 25 mm from the rim") }
}
