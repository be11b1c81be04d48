// What's listed when the effort runs out, and how long that takes.
import tasks
import ../models/ranking { Question }
import ../question { Missed }
import ./questions { ask, question_of, ranked, with_broken, with_stock }

// Asks with more and more effort, and returns each thing that the search said it had missed. It
// can't have missed more spokes once the smaller part is full.
fn expect_honest_stops(asked: Question) -> Set<Missed> {
  in_order = asked.best_ranks().values().sorted()
  holes = min(2 * asked.flange_holes, asked.rim_holes)
  var reported = Set<Missed>()
  for doublings in 0..28 {
    answer = ask(asked, 3, allowed: 1 << doublings)
    ranks = ranked(asked, answer).map(((_, rank)) => rank)
    reported.add(answer.findings.missed)
    match answer.findings.missed {
      :nothing => expect ranks == in_order.first_items(3)
      :more_even => expect ranks.first()?.fewer_spokes == in_order.first()?.fewer_spokes
      :more_spokes => expect answer.findings.best.all(found => found.pattern.spokes.size < holes)
    }
  }

  reported
}

test "wherever the search stops, it owns up to all that it missed" {
  set_time_limit(120s)
  (hub, rim) = each((20, 24), (24, 20), (28, 16), (36, 32))
  expect expect_honest_stops(question_of(hub, rim, 2, 40, 80)).size == 3
}

// On some of these, the sector that's cut short isn't the last, or its first find is a poor one.
test "the search owns up to all that it missed on small wheels with odd offsets and narrow limits" {
  set_time_limit(120s)
  (least, most) = each((0, 30), (0, 60), (20, 70), (45, 100))
  asked = question_of(each(8, 12, 16, 20), each(10, 12, 16, 18), each(0..4), least, most)
  expect expect_honest_stops(asked).has(:nothing)
}

test "with a stock, the search still owns up to all that it missed" {
  set_time_limit(120s)
  (least, most) = each((0, 60), (40, 80))
  asked = question_of(each(12, 16, 20), each(12, 16), 2, least, most)
  expect expect_honest_stops(with_stock(asked, each(0..3))).has(:nothing)
}

test "with broken holes, the search still owns up to all that it missed" {
  set_time_limit(120s)
  (least, most) = each((0, 60), (40, 80))
  asked = question_of(each(12, 16, 20), each(12, 16, 18), 2, least, most)
  expect expect_honest_stops(with_broken(asked, each(0..3))).has(:nothing)
}

test "with a stock and broken holes, the search still owns up to all that it missed" {
  set_time_limit(120s)
  asked = question_of(each(12, 16), each(16, 18), 2, 0, 80)
  seed = each(0..3)
  expect expect_honest_stops(with_broken(with_stock(asked, seed), seed)).has(:nothing)
}

type Repeats = Int where 2 <= it <= 8
type SectorHoles = Int where 1 <= it <= 12
type AnyDegrees = Int where 0 <= it < 180

// These wheels are too large for the model to list. The offset is any that can be balanced, and
// `find` panics if a pattern breaks a rule.
test "a hurried search of a large wheel still lists sound patterns in order" (
  repeats: Repeats,
  flange_sector: SectorHoles,
  rim_sector: SectorHoles,
  steps: u8,
  a: AnyDegrees,
  b: AnyDegrees,
  allowed: u16,
) {
  (flange_holes, rim_holes) = (repeats * flange_sector, repeats * rim_sector)
  offset = 2 * flange_holes.gcd(rim_holes) * steps % (4 * rim_holes)
  asked = Question { ..question_of(2 * flange_holes, rim_holes, 0, min(a, b), max(a, b)), offset }
  listed = ranked(asked, ask(asked, 5, 100 * Int(allowed)))
  ranks = listed.map(((_, rank)) => rank)
  expect ranks.size <= 5 and ranks.is_sorted()
  expect ranks.all(rank => rank.fewer_spokes == ranks[0].fewer_spokes)
  expect Set.of(listed.map(((spokes, _)) => spokes)).size == listed.size
}

type ManyRepeats = Int where 2 <= it <= 60
type FewHoles = Int where 1 <= it <= 4
type Wanted = Int where it >= 1

// The time must follow the effort that's allowed, however many spokes, sectors and patterns the
// question offers. A test measures CPU time in steps, so the machine's speed doesn't matter.
test "a little effort takes little time, whatever is asked" (
  repeats: ManyRepeats,
  flange_sector: FewHoles,
  rim_sector: FewHoles,
  steps: u8,
  a: AnyDegrees,
  b: AnyDegrees,
  wanted: Wanted,
) {
  set_time_limit(120s)
  (flange_holes, rim_holes) = (repeats * flange_sector, repeats * rim_sector)
  offset = 2 * flange_holes.gcd(rim_holes) * steps % (4 * rim_holes)
  asked = Question { ..question_of(2 * flange_holes, rim_holes, 0, min(a, b), max(a, b)), offset }
  limits = tasks.Limits { cpu: :total(3s) }
  expect tasks.isolated(
    limits,
    () => ask(asked, wanted, allowed: 3_000_000).findings.missed,
  ) succeeds
}
