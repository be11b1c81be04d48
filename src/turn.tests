import ./samples { Digit, written }

test "degrees and fractions are read exactly" {
  expect Turn.read("45") == Turn(1, 8)
  expect Turn.read(each("22.5", "22.5deg")) == Turn(1, 16)
  expect Turn.read(".05") == Turn(1, 7200)
  expect Turn.read("0") == Turn(0, 1)
  expect Turn.read("6/16") == Turn(3, 8)
  expect Turn.read("51.428571") != Turn(1, 7)
}

type WholeDegrees = Int where 0 <= it < 360

test "degrees are read to their last digit, or else refused" (
  whole: WholeDegrees,
  digits: List<Digit>,
) {
  text = "{whole}.{written(digits)}"
  expect Turn.read("{text}deg") == Turn.read(text)
  if digits.size > 16 {
    expect Turn.read(text) is none
    return
  }

  var numerator: Int = whole, denominator = 360
  for digit in digits {
    numerator = 10 * numerator + digit
    denominator *= 10
  }

  expect Turn.read(text) == Turn(numerator, denominator)
}

test "anything else is refused" {
  expect Turn.read(each("", ".", "-5", "+5", "360", "1/1", "1/0", "0/0", "1/", "/2", "1.5/8"))
    is none
  expect Turn.read(each("1.2.3", "1e2", "35mm", " 5", "1/2/3", "1/99999999999999999999")) is none
  expect Turn.read("1.000000000000000001") is none
  expect Turn.read(each("deg", "5 deg", "5degdeg", "deg5", "360deg", "1/8deg", "1deg/8")) is none
}

test "an angle reads back from its text" (top: u32, more: u32) {
  angle = Turn(top, Int(top) + more + 1)
  expect Turn.read("{angle}") == angle
  expect angle.numerator.gcd(angle.denominator) == 1
}

test "degrees are marked when they're rounded" {
  expect Turn(0, 5).describe() == "0 turn (0 deg)"
  expect Turn(1, 64).degrees() == "5.625"
  expect Turn(1, 7200).degrees() == "0.05"
  expect Turn(1, 7).describe() == "1/7 turn (~51.429 deg)"
  expect Turn(1, Int.max_value()).degrees() == "~0"
}

test "angles too close for a float are still told apart" {
  largest = Int.max_value()
  expect Turn(1, largest).is_at_most(Turn(1, largest - 1))
  expect not Turn(largest - 1, largest).is_at_most(Turn(largest - 2, largest - 1))
}
