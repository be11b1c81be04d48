import ./wheel { Flange }

fn laced(flange: Flange, angle: Int) -> Slot {
  :laced(Laced { spoke: Spoke { flange, hub_hole: 0, rim_hole: 0 }, angle })
}

test "ordinary lacing has no flaws" {
  slots = [laced(:left, 5), laced(:right, 5), laced(:left, -5), laced(:right, -5)]
  expect measure(slots, 9)
    == Score { spokes: 36, longest_gap: 0, same_flange: 0, same_lean: 0, spread: 0 }
}

test "flaws are counted across the sector's ends" {
  slots = [:empty, laced(:left, 3), laced(:right, 4), laced(:left, -3), laced(:left, 7), :empty]
  expect measure(slots, 2)
    == Score { spokes: 8, longest_gap: 2, same_flange: 4, same_lean: 4, spread: 4 }
}

test "radial spokes don't lean the same way" {
  expect measure([laced(:left, 0), laced(:right, 0)], 4).same_lean == 0
}

type Sample = gap | spoke(Flange, i8)

test "opening slots never adds a flaw" (samples: List<(Sample, Bool)>) {
  slots = samples.map(((sample, _)) => if sample is :spoke(flange, angle) {
    laced(flange, angle)
  } else {
    Slot.empty
  })

  whole = measure(slots, 2)
  part =
    measure(List.filled_by(slots.size, i => if samples[i].1 { Slot.open } else { slots[i] }), 2)
  expect part.longest_gap <= whole.longest_gap and part.same_flange <= whole.same_flange
  expect part.same_lean <= whole.same_lean and part.spread <= whole.spread
}

test "more spokes beat any evenness, and a tie beats nothing" {
  even = Score { spokes: 24, longest_gap: 0, same_flange: 0, same_lean: 0, spread: 0 }
  expect Score { spokes: 28, longest_gap: 3, same_flange: 8, same_lean: 8, spread: 9 }.beats(even)
  expect Score { ..even, spread: 9 }.beats(Score { ..even, same_lean: 2 })
  expect not even.beats(even)
}
