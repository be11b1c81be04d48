// The sizes of a hub and a rim, and the lengths of the spokes between them.
import math { tau }
import ./millimetres { Millimetres }
import ./turn { Turn }
import ./wheel { Flange }

// A spoke's length is to the inside of its bend, which is this many millimetres short of the centre
// of its hub hole.
const hole_allowance = 1.2

// A size for each flange.
pub data SizePair { left: Millimetres, right: Millimetres }

pub fn SizePair.on(self, flange: Flange) -> Millimetres {
  match flange {
    :left => @left
    :right => @right
  }
}

pub fn SizePair.describe(self) -> Text { "left {@left} mm, right {@right} mm" }

pub SizePair is Shown {
  fn text(self) -> Text { "{@left},{@right}" }
}

const pair_form =
  "must be one size or LEFT,RIGHT, in millimetres with one decimal at most (44.5 or 44.5mm,90mm)"

pub SizePair is FromText {
  misfit = pair_form

  fn read(text: Str) -> SizePair? {
    (left, right) = text.cut(',')
    SizePair { left: try Millimetres.read(left), right: try Millimetres.read(right else left) }
  }
}

pub type Erd = Millimetres where 1000 <= it.tenths <= 10_000, "must be from 100 to 1000 mm"

// A pair that wasn't written like one size with a decimal comma. Only `read` makes one, so its
// claims cover every flange distance that's given. A diameter needs no such care, since one digit
// is too small for a flange.
pub type UnambiguousPair { pub readonly pair: SizePair }

pub UnambiguousPair is Shown {
  fn text(self) -> Text { "{@pair.left}mm,{@pair.right}mm" }
}

pub UnambiguousPair is FromText {
  misfit = pair_form

  fn read(text: Str) -> UnambiguousPair? {
    // What could be one number is never read as two, and nothing else is refused for that.
    claim if could_be_one_number(text.trim_suffix("mm")) {
      result is none
    } else {
      result?.pair == SizePair.read(text)
    }

    if cut_decimal_comma(text) is not none { return none }
    UnambiguousPair { pair: try SizePair.read(text) }
  }
}

// For a size like "32,5" or "32,5mm", returns the digits on each side of the comma.
pub fn cut_decimal_comma(text: Str) -> (Str, Str)? {
  (whole, some(decimal)) = text.trim_suffix("mm").cut(',') else return none
  if is_digits(whole) and is_digits(decimal) and decimal.size == 1 {
    (whole, decimal)
  } else {
    none
  }
}

fn is_digits(text: Str) -> Bool {
  not text.is_empty() and text.bytes.all(byte => byte.is_digit())
}

// Digits, a comma and one digit.
spec fn could_be_one_number(text: [u8]) -> Bool {
  text.size >= 3 and every at in 0..text.size {
    if at == text.size - 2 { text[at] == ',' } else { '0' <= text[at] <= '9' }
  }
}

pub type DistancesInRange = UnambiguousPair
  where it.pair.left.tenths <= 2000 and it.pair.right.tenths <= 2000, "must be from 0 to 200 mm"

pub data Sizes { erd: Erd, flange_diameter: SizePair, flange_distance: DistancesInRange }
  where fits_in_rim(flange_diameter, erd)

// Whether each diameter is from 10 mm up to the ERD less 50.
pub fn fits_in_rim(diameter: SizePair, erd: Erd) -> Bool {
  100 <= diameter.left.tenths <= erd.tenths - 500
    and 100 <= diameter.right.tenths <= erd.tenths - 500
}

// To the nearest tenth. This is the length that's printed.
pub fn Sizes.spoke_length(self, flange: Flange, angle: Turn) -> Millimetres {
  rim = F64(@erd.tenths) / 20.0
  hub = F64(@flange_diameter.on(flange).tenths) / 20.0
  distance = F64(@flange_distance.pair.on(flange).tenths) / 10.0
  cosine = (tau * F64(angle.numerator) / F64(angle.denominator)).cos()
  between_holes = (rim * rim + hub * hub + distance * distance - 2.0 * rim * hub * cosine).sqrt()
  tenths = (10.0 * (between_holes - hole_allowance)).round().to_int()
  Millimetres { tenths: tenths else panic("a flange is at least 25 mm from the rim") }
}
