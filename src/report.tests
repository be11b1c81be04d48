import ./effort { Missed }
import ./millimetres { Millimetres }
import ./samples { answered, crossed, searched, supply_of, usual }
import ./wheel { Hole }

test "a search that stopped early is never passed off as complete" {
  wheel = usual(36, 32)
  limits = crossed()
  best = searched(wheel, limits, 1).best
  expect not patterns(wheel, limits, Findings { best, missed: :nothing }).contains("stopped early")
  expect patterns(wheel, limits, Findings { best, missed: :more_even })
    .contains("may have missed a more even one")
  expect patterns(wheel, limits, Findings { best, missed: :more_spokes }).contains(
    "\nThe search stopped early, and may have missed a pattern with more spokes. Narrower angle limits may find more.\n"
  )
  expect why_none(wheel, limits, searched(wheel, limits, 1, allowed: 1))
    == "the search stopped early, before it had found a pattern. Narrower angle limits may find more."
}

fn stock_answer(
  take best: List<Found>,
  missed: Missed,
  spokes_without: Int,
  missed_without: Missed,
) -> Text {
  wheel = usual(36, 32)
  limits = crossed()
  stocked = Stocked { tolerance: Millimetres { tenths: 10 }, spokes_without, missed_without }
  findings = Findings { best, missed, stocked }
  if findings.best.is_empty() {
    why_none(wheel, limits, findings)
  } else {
    patterns(wheel, limits, findings)
  }
}

test "nor does it say that a stock builds nothing, or that no pattern at all has more spokes" {
  expect stock_answer([], :more_spokes, 32, :nothing)
    == "the search stopped early, before it had found a pattern for this stock. Without --stock, this wheel takes 32 spokes. Narrower angle limits may find more."

  wheel = usual(36, 32)
  best = searched(wheel, crossed(), 1).best
  of_stock = "No pattern that the stock can build has more spokes, but the search stopped early"
  expect stock_answer(best, :more_even, 32, :nothing).contains("No pattern has more spokes, but")
  expect stock_answer(best, :more_even, 32, :more_spokes).contains(of_stock)
  expect stock_answer(best, :more_even, 36, :nothing).contains(
    "{of_stock} and may have missed a more even one.\n\nWithout --stock, this wheel takes 36 spokes.\n\nPattern "
  )
}

test "every answer that may have lost spokes ends its warning with what to try, and no other" {
  wheel = Wheel { ..usual(12, 18), broken: List.filled(each(0, 1), 4) }
  limits = crossed()
  found = searched(wheel, limits, 1).best
  missed = each(Missed.all)
  shelf = Stocked {
    tolerance: Millimetres { tenths: 10 },
    spokes_without: each(0, 12),
    missed_without: missed,
  }

  findings = Findings { best: [], missed, stocked: if each(false, true) { shelf } else { none } }
  for answer in [
    why_none(wheel, limits, findings),
    patterns(wheel, limits, Findings { ..findings, best: found }),
  ] {
    advised =
      answer.lines().filter(line => line.ends_with(". Narrower angle limits may find more."))
    expect advised.size == if missed == :more_spokes { 1 } else { 0 }
    expect advised.all(line => line.contains("search stopped early"))
  }
}

// The stock is soon seen to build nothing, and it's the search without it that stops early.
test "a useless stock doesn't hide that the search around broken holes stopped early" {
  wheel = Wheel { ..usual(36, 24), broken: [0, 1, 4, 7, 9] }
  limits = crossed()
  expect not searched(wheel, limits, 3).best.is_empty()
  findings = answered(wheel, limits, 3, supply_of("", distance: "30"), allowed: 2048)
  expect why_none(wheel, limits, findings)
    == "with the broken holes left empty, the search stopped early, before it had found a pattern. Narrower angle limits may find more."
}

type SmallHole = Int where 0 <= it < 24
type FewHoles = List<SmallHole> where it.size <= 6

table Shelf | text: Str {
  empty     | ""
  short     | "250 4"
  full      | "248 12\n254 12"
}

test "whatever the effort, a refusal is true or says that the search stopped early" (
  broken: FewHoles,
  shelf: Shelf,
) {
  wheel = Wheel { ..usual(36, 24), broken: broken.map(hole => Hole(hole)) }
  limits = crossed()
  has_pattern = not searched(wheel, limits, 1).best.is_empty()
  supply = supply_of(shelf.text, distance: "30")
  can_build = not answered(wheel, limits, 1, supply).best.is_empty()
  for doublings in 0..16 {
    findings = answered(wheel, limits, 1, supply, allowed: 1 << doublings)
    if not findings.best.is_empty() { continue }
    message = why_none(wheel, limits, findings)
    if message.contains("stopped early") { continue }
    expect not can_build
    expect message.contains("no pattern has all its spokes") == not has_pattern
  }
}

test "the heading lists the broken holes in rising order, just after the rim" {
  wheel = Wheel { ..usual(24, 36), broken: [9, 0, 35] }
  expect question(wheel, crossed())
    .contains("--staggered)\nBroken holes:     1 10 36\nFlange offset: ")
}
