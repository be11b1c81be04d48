import ./search
import ./turn { Turn }

test "a search that stopped early is never passed off as complete" {
  wheel = Wheel { hub_holes: 36, rim_holes: 32, offset: Turn(1, 36) }
  limits = Limits { least: Turn(1, 9), most: Turn(2, 9) }
  best = search.find(wheel, limits, 1).best
  expect not patterns(wheel, limits, Findings { best, missed: :nothing }).contains("stopped early")
  expect patterns(wheel, limits, Findings { best, missed: :more_even })
    .contains("may have missed a more even one")
  expect patterns(wheel, limits, Findings { best, missed: :more_spokes })
    .contains("may have missed a pattern with more spokes")
  expect why_none(wheel, limits, search.find(wheel, limits, 1, allowed: 1))
    == "the search stopped early, before it had found a pattern"
}
