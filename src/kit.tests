import ./samples { crossed, searched, supply_of, usual }

// It has 6 spokes of 250.3 mm and 6 of 254.0 on the left, and 12 of 251.1 on the right.
fn sample() -> Pattern { searched(usual(36, 24), crossed(), 1).best[0].pattern }

fn lengths_of(all: [Int]) -> List<Millimetres> { all.map(tenths => Millimetres { tenths }) }

test "groups on both flanges may share a length, which is listed once" {
  var effort = Effort(1_000_000)
  lengths = lengths_of([2505, 2550, 2505])
  expect choose(supply_of("255 6\n250.5 18"), sample(), edit effort) == lengths
  expect picking_list(sample(), lengths) == "18 of 250.5 mm, 6 of 255 mm"
  expect choose(supply_of("255 6\n250.5 17"), sample(), edit effort) is none
}

fn passes(stock: Str, lengths: [Int]) -> Bool {
  passes_check(supply_of(stock), sample(), lengths_of(lengths))
}

test "the check refuses a length that's too far off, overdrawn, not stocked or left out" {
  expect passes("249.3 6\n255 6\n251 12", [2493, 2550, 2510])
  expect not passes("249.2 6\n255 6\n251 12", [2492, 2550, 2510])
  expect not passes("249.3 6\n255.1 6\n251 12", [2493, 2551, 2510])
  expect not passes("249.3 6\n255 6\n251 17", [2510, 2550, 2510])
  expect not passes("249.3 6\n255 6\n251 12", [2493, 2540, 2510])
  expect not passes("249.3 6\n255 6\n251 12", [2493, 2550])
}
