// Sizes, kept as whole tenths of a millimetre so that they compare exactly.

pub data Millimetres { tenths: Int } where tenths >= 0

// Always writes the decimal, as in "254.0".
pub fn Millimetres.to_fixed(self) -> Text { "{@tenths / 10}.{@tenths % 10}" }

pub Millimetres is Shown {
  fn text(self) -> Text {
    if @tenths % 10 == 0 { "{@tenths / 10}" } else { @to_fixed() }
  }
}

pub Millimetres is FromText {
  misfit = "must be a size in millimetres, with one decimal at most (44.5 or 44.5mm)"

  fn read(text: Str) -> Millimetres? {
    (whole, rest) = text.trim_suffix("mm").cut('.')
    decimal = rest else "0"
    if decimal.size != 1 or (whole.is_empty() and rest is none) { return none }

    Millimetres { tenths: try "{whole}{decimal}".parse_digits(10) }
  }
}
