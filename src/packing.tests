import random
import tasks
import ./models/shelf { Shelf }
import ./samples { stock_of }

// Each group is a length in tenths, and a number of spokes.
fn chosen(shelf: Shelf, groups: [(Int, Int)], allowed: Int = 1_000_000) -> List<Int>? {
  stock = stock_of(shelf.text(), shelf.tolerance)
  needs = groups.map(((tenths, spokes)) => Need(stock, Millimetres { tenths }, spokes))
  var effort = Effort(allowed)
  lengths = try choose(stock, needs, edit effort)
  lengths.map(length => length.tenths)
}

test "a group takes the nearest length, and the shorter on a tie" {
  shelf = Shelf { lines: [(2510, 99), (2490, 99), (2500, 3)], tolerance: 20 }
  expect chosen(shelf, [(2501, 4), (2500, 4), (2500, 2)]) == [2510, 2490, 2500]
}

test "a group leaves its nearest length to one that has no other" {
  shelf = Shelf { lines: [(2490, 12), (2500, 12)], tolerance: 6 }
  expect chosen(shelf, [(2494, 12), (2484, 12)]) == [2500, 2490]
}

test "groups may share a length, but one group can't be split between two" {
  shelf = Shelf { lines: [(2490, 10), (2500, 10)], tolerance: 10 }
  expect chosen(shelf, [(2490, 4), (2490, 4), (2490, 6), (2490, 6)]) == [2490, 2500, 2490, 2500]
  expect chosen(shelf, [(2495, 12)]) is none
  expect chosen(shelf, [(2495, 6), (2495, 6), (2495, 6)]) is none
}

test "chooses as trying everything does" {
  var rng = random.new(each(0..20)), built = 0
  for _ in 0..100 {
    lines = List.filled_by(1 + rng.below(7), _ => (2500 + rng.below(12), rng.below(14)))
    groups = List.filled_by(1 + rng.below(7), _ => (2500 + rng.below(12), 1 + rng.below(6)))
    shelf = Shelf { lines, tolerance: rng.below(10) }
    expected = shelf.pick(groups)
    expect chosen(shelf, groups) == expected
    if expected is not none { built += 1 }
  }

  expect 15 <= built <= 85
}

// Trying every way would take 100 to the power of 10 steps before the last groups were reached.
test "a crowded shelf doesn't hide that the last groups compete for one bin" {
  small = List.filled_by(100, index => (2451 + index, 4))
  groups = List.filled(10, (2500, 4)) + [(2500, 12), (2500, 8)]
  expect chosen(Shelf { lines: small + [(2500, 12)], tolerance: 50 }, groups) is none
  expect chosen(Shelf { lines: small + [(2500, 16)], tolerance: 50 }, groups)
    == [2499, 2501, 2498, 2502, 2497, 2503, 2496, 2504, 2495, 2505, 2500, 2500]
}

test "running out of effort is never taken for an answer" {
  shelf = Shelf { lines: [(2490, 12), (2500, 12)], tolerance: 6 }
  groups = [(2494, 12), (2484, 12)]
  expect chosen(shelf, groups, allowed: 0) fails OutOfEffort {}
  for allowed in 0..1000 {
    lengths = chosen(shelf, groups, allowed) catch _ { continue }
    expect lengths == [2500, 2490]
  }
}

// There are too few spokes, but in millions of ways. A test measures CPU time in steps.
test "a hard packing stops when its effort runs out" {
  shelf = Shelf { lines: List.filled_by(40, index => (2500 + index, 25)), tolerance: 50 }
  groups = List.filled_by(120, index => (2520, 2 + 2 * (index % 8)))
  limits = tasks.Limits { cpu: :total(3s) }
  expect tasks.isolated(limits, () => {
    _ = chosen(shelf, groups, allowed: 3_000_000) catch _ { return true }
    false
  })
}
