import ./answer { StockUse }
import ./question { Findings, Missed }
import ./samples { answered, crossed, searched, supply_of, usual }
import ./verdict
import ./wheel { Hole }

// An answer with these patterns, whatever a search would find.
fn made_up(take best: List<Found>, missed: Missed, take stock: StockUse? = none) -> Answer {
  Answer { findings: Findings { best, missed }, stock, has_none_if_intact: false }
}

// Every group takes the same length.
fn made_up_stock(best: [Found], spokes_without: Int, missed_without: Missed) -> StockUse {
  length = Millimetres { tenths: 2500 }
  StockUse {
    lengths: best.map(found => List.filled(tables.groups(found.pattern).size, length)),
    tolerance: Millimetres { tenths: 10 },
    spokes_without,
    missed_without,
  }
}

fn refusal_text(wheel: Wheel, limits: Limits, answer: Answer) -> Text {
  why_none(wheel, limits, verdict.refusal(wheel, answer) else panic("there's no pattern"))
}

test "a search that stopped early is never passed off as complete" {
  wheel = usual(36, 32)
  limits = crossed()
  best = searched(wheel, limits, 1).best
  expect not patterns(wheel, limits, made_up(best, :nothing)).contains("stopped early")
  expect patterns(wheel, limits, made_up(best, :more_even))
    .contains("may have missed a more even one")
  expect patterns(wheel, limits, made_up(best, :more_spokes)).contains(
    "\nThe search stopped early, and may have missed a pattern with more spokes. Narrower angle limits may find more.\n"
  )
  expect refusal_text(wheel, limits, answered(wheel, limits, 1, allowed: 1))
    == "the search stopped early, before it had found a pattern. Narrower angle limits may find more."
}

fn stock_answer(
  best: List<Found>,
  missed: Missed,
  spokes_without: Int,
  missed_without: Missed,
) -> Text {
  wheel = usual(36, 32)
  limits = crossed()
  answer = made_up(best, missed, made_up_stock(best, spokes_without, missed_without))
  if best.is_empty() {
    refusal_text(wheel, limits, answer)
  } else {
    patterns(wheel, limits, answer)
  }
}

test "an early stop never says that a stock builds nothing, or that no pattern has more spokes" {
  expect stock_answer([], :more_spokes, 32, :nothing)
    == "the search stopped early, before it had found a pattern for this stock. Without --stock, this wheel takes 32 spokes. Narrower angle limits may find more."

  wheel = usual(36, 32)
  best = searched(wheel, crossed(), 1).best
  of_stock = "No pattern that the stock can build has more spokes, but the search stopped early"
  expect stock_answer(best, :more_even, 32, :nothing).contains("No pattern has more spokes, but")
  expect stock_answer(best, :more_even, 32, :more_spokes).contains(of_stock)
  expect stock_answer(best, :more_even, 36, :nothing).contains(
    "{of_stock} and may have missed a more even one.\n\nWithout --stock, this wheel takes 36 spokes.\n\nPattern "
  )
}

test "every answer that may have lost spokes ends its warning with what to try, and no other" {
  wheel = Wheel { ..usual(12, 18), broken: List.filled(each(0, 1), 4) }
  limits = crossed()
  found = searched(wheel, limits, 1).best
  missed = each(Missed.all)
  shelf = made_up_stock(found, spokes_without: each(0, 12), missed_without: missed)
  stock: StockUse? = if each(false, true) { shelf } else { none }
  for answer in [
    refusal_text(wheel, limits, made_up([], missed, stock)),
    patterns(wheel, limits, made_up(found, missed, stock)),
  ] {
    advised =
      answer.lines().filter(line => line.ends_with(". Narrower angle limits may find more."))
    expect advised.size == if missed == :more_spokes { 1 } else { 0 }
    expect advised.all(line => line.contains("search stopped early"))
  }
}

// The stock is soon seen to build nothing, and it's the search without it that stops early.
test "a useless stock doesn't hide that the search around broken holes stopped early" {
  wheel = Wheel { ..usual(36, 24), broken: [0, 1, 4, 7, 9] }
  limits = crossed()
  expect not searched(wheel, limits, 3).best.is_empty()
  answer = answered(wheel, limits, 3, supply_of("", distance: "30"), allowed: 2048)
  expect refusal_text(wheel, limits, answer)
    == "with the broken holes left empty, the search stopped early, before it had found a pattern. Narrower angle limits may find more."
}

type SmallHole = Int where 0 <= it < 24
type FewHoles = List<SmallHole> where it.size <= 6

table Shelf | text: Str {
  empty     | ""
  short     | "250 4"
  full      | "248 12\n254 12"
}

test "whatever the effort, a refusal is true or says that the search stopped early" (
  broken: FewHoles,
  shelf: Shelf,
) {
  wheel = Wheel { ..usual(36, 24), broken: broken.map(hole => Hole(hole)) }
  limits = crossed()
  has_pattern = not searched(wheel, limits, 1).best.is_empty()
  supply = supply_of(shelf.text, distance: "30")
  can_build = not answered(wheel, limits, 1, supply).findings.best.is_empty()
  for doublings in 0..16 {
    answer = answered(wheel, limits, 1, supply, allowed: 1 << doublings)
    if not answer.findings.best.is_empty() { continue }
    message = refusal_text(wheel, limits, answer)
    if message.contains("stopped early") { continue }
    expect not can_build
    expect message.contains("no pattern has all its spokes") == not has_pattern
  }
}

test "the heading lists the broken holes in rising order, just after the rim" {
  wheel = Wheel { ..usual(24, 36), broken: [9, 0, 35] }
  expect question_lines(wheel, crossed())
    .contains("--staggered)\nBroken holes:     1 10 36\nFlange offset: ")
}
