import ./models/spoke_count { most_spokes }
import ./samples {
  Degrees, Quarters, SmallHub, SmallRim, crossed, degrees, searched, supply_of, usual,
}
import ./turn { Turn }

test "matching parts get the ordinary three-cross lacing" {
  findings = searched(usual(36, 36), degrees(60, 60), 3)
  expect findings.missed == :nothing and findings.best.size == 1
  expect findings.best[0].pattern.repeats == 9
  expect findings.best[0].score
    == Score { spokes: 36, longest_gap: 0, same_flange: 0, same_lean: 0, spread: 0 }
}

test "the commonest mismatches fill the smaller part" {
  (hub_holes, rim_holes) = each((36, 24), (24, 36), (36, 32), (32, 24), (48, 36))
  findings = searched(usual(hub_holes, rim_holes), crossed(), 1)
  expect findings.missed == :nothing
  expect findings.best[0].pattern.spokes.size == min(hub_holes, rim_holes)
}

test "a search that runs out of effort says so, and keeps what it found" {
  findings = searched(usual(36, 32), crossed(), 3, allowed: 6000)
  expect findings.missed == :more_spokes and not findings.best.is_empty()
}

test "with little effort, evenness is given up before spokes are" {
  findings = searched(usual(36, 32), crossed(), 3, allowed: 10_000)
  expect findings.missed == :more_even and findings.best[0].pattern.spokes.size == 32
}

// Only one flange has a radial spoke here, so each takes 4 pairs in a sector of 19 rim holes.
test "effort isn't spent below a lone radial spoke, or a hole whose partner was skipped" {
  findings = searched(usual(40, 38), degrees(0, 179), 1, allowed: 100_000)
  expect findings.best[0].pattern.spokes.size == 32
}

test "a short list is the start of a long one, so pruning loses nothing" {
  wheel = usual(each(20, 24), each(16, 20, 24))
  long = searched(wheel, degrees(30, 75), 1000)
  scores = long.best.map(found => found.score)
  expect long.missed == :nothing
  expect searched(wheel, degrees(30, 75), 3).best.map(found => found.score) == scores.first_items(3)
}

test "a search with no effort to spare still lists the patterns that it was told of" {
  known = searched(usual(36, 24), crossed(), 1)
  question = Question { wheel: usual(36, 24), limits: crossed(), wanted: 3 }
  findings = find(question, 1, supply_of("251 18\n254 6"), known.best)
  expect findings.best == known.best and findings.missed != :nothing
}

test "finds as many spokes as trying everything does" (
  hub: SmallHub,
  rim: SmallRim,
  offset: Quarters,
  a: Degrees,
  b: Degrees,
) {
  expect_same_as_model(hub, rim, offset, min(a, b), max(a, b))
}

test "finds as many spokes as trying everything does, on every small wheel" {
  set_time_limit(120s)
  (least, most) = each((0, 60), (20, 70), (45, 100))
  expect_same_as_model(each(4, 6, 8, 12, 16), each(4, 6, 8, 9, 12), each(0..4), least, most)
}

fn expect_same_as_model(hub: Int, rim: Int, offset: Int, least: Int, most: Int) {
  is_staggered = rim % 2 == 0 and each(false, true)
  wheel = Wheel { hub_holes: hub, rim_holes: rim, offset: Turn(offset, 2 * hub), is_staggered }
  findings = searched(wheel, degrees(least, most), 3)
  expected = most_spokes(hub / 2, rim, is_staggered, offset, least, most)
  expect findings.missed == :nothing and findings.best.is_empty() == (expected == 0)
  expect findings.best.all(
    found => found.pattern.spokes.size == expected and found.score.spokes == expected
  )
}
