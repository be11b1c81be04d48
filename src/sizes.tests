import ./samples { sizes_of }

fn both(text: Str) -> SizePair { SizePair.read(text) else panic("that's a size") }

test "one size is for both flanges, and two are the left's and the right's" {
  expect both("28.6mm").describe() == "left 28.6 mm, right 28.6 mm"
  expect both("44.5mm,90").describe() == "left 44.5 mm, right 90 mm"
  expect SizePair.read(each("", ",", "30,", ",20", "30,20,10", "30, 20", "30,20.55")) is none
}

test "a distance is read back as it was written" (distance: UnambiguousPair) {
  expect UnambiguousPair.read("{distance}") == distance
}

test "each flange's spokes have the length for its own sizes" {
  sizes = sizes_of(530, "50,90", "30,20")
  expect sizes.spoke_length(:left, Turn(5, 36)).to_fixed() == "250.3"
  expect sizes.spoke_length(:left, Turn(1, 6)).to_fixed() == "254.0"
  expect sizes.spoke_length(:right, Turn(1, 6)).to_fixed() == "245.2"
}

test "the shortest and the longest spokes have a length" {
  expect sizes_of(100, "50", "0").spoke_length(:left, Turn(0, 1)).to_fixed() == "23.8"
  expect sizes_of(1000, "950", "200").spoke_length(:left, Turn(1, 2)).to_fixed() == "994.1"
}
