test "a size has one decimal at most, and may end in mm" {
  (text, tenths) = each(("530", 5300), ("44.5", 445), ("7.0", 70), (".5", 5), ("0", 0))
  expect Millimetres.read("{text}{each("", "mm")}") == Millimetres { tenths }
}

test "anything else is refused, and never rounded" {
  expect Millimetres.read(each("", "mm", ".", "5.", "44.55", "44.50", "4.5.6", "44,5")) is none
  expect Millimetres.read(each("-5", "+5", "1e3", "1_0", "53cm", "5 mm", "5mmmm", " 5")) is none
  expect Millimetres.read("922337203685477581") is none
}

test "a whole size is written without its decimal, unless that's asked for" {
  expect "{Millimetres { tenths: 2540 }} {Millimetres { tenths: 6 }}" == "254 0.6"
  expect Millimetres { tenths: 2540 }.to_fixed() == "254.0"
}

test "a size is read back as it was written" (size: Millimetres) {
  expect Millimetres.read("{size}") == size and Millimetres.read(size.to_fixed()) == size
}
