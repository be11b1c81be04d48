// What's listed when the searches finish.
import ../models/ranking { Question }
import ../samples { Degrees, Quarters, SmallHub, SmallRim, lacings, spare_holes }
import ./questions { ask, question_of, ranked, with_broken, with_stock }

// Patterns that tie may be listed in any order, so this compares their ranks.
fn expect_best_in_order(asked: Question, longest: Int = 1_000_000) {
  best = asked.best_ranks()
  in_order = best.values().sorted()
  for wanted in [1, 2, 3, 10, longest] {
    // A long list leaves little to prune, which can take more than the usual effort.
    answer = ask(asked, wanted, if wanted == longest { Int.max_value() } else { none })
    listed = ranked(asked, answer)
    expect answer.findings.missed == :nothing
    expect listed.map(((_, rank)) => rank) == in_order.first_items(wanted)
    expect listed.all(((spokes, rank)) => best.get(spokes) == rank)
    expect Set.of(listed.map(((spokes, _)) => spokes)).size == listed.size
  }
}

test "lists the best patterns in order, with each set of spokes once" (
  hub: SmallHub,
  rim: SmallRim,
  offset: Quarters,
  a: Degrees,
  b: Degrees,
) {
  expect_best_in_order(question_of(hub, rim, offset, min(a, b), max(a, b)))
}

test "lists the best patterns for every small wheel" {
  set_time_limit(120s)
  (least, most) = each((0, 60), (20, 70), (45, 100), (0, 179))
  expect_best_in_order(
    question_of(each(4, 6, 8, 12, 16), each(4, 6, 8, 9, 12), each(0..4), least, most)
  )
}

test "lists the best patterns for parts of the sizes on a workshop's shelves" {
  set_time_limit(120s)
  (hub, rim) = each(
    (36, 24),
    (24, 36),
    (32, 24),
    (24, 32),
    (28, 24),
    (36, 28),
    (28, 36),
    (36, 32),
    (36, 27),
    (20, 24),
  )

  expect_best_in_order(question_of(hub, rim, 2, 40, 80), longest: 30)
}

test "the best are found at every offset, and none between the steps" {
  set_time_limit(120s)
  (hub, rim) = each((12, 16), (16, 12), (12, 18))
  expect_best_in_order(Question { ..question_of(hub, rim, 0, 0, 100), offset: each(0..4 * rim) })
}

test "with a stock, lists the best patterns that can be built" {
  set_time_limit(120s)
  (least, most) = each((0, 60), (20, 70), (0, 179))
  asked = question_of(each(8, 12, 16), each(8, 9, 12), each(0..3), least, most)
  expect_best_in_order(with_stock(asked, each(0..3)))
}

test "with a stock, lists the best patterns for a workshop's parts" {
  set_time_limit(120s)
  (hub, rim) = each((36, 24), (24, 36), (32, 24), (28, 24), (36, 28), (20, 24))
  expect_best_in_order(with_stock(question_of(hub, rim, 2, 40, 80), each(0..3)), longest: 30)
}

test "with broken holes, lists the best patterns that leave them empty" {
  set_time_limit(120s)
  (least, most) = each((0, 60), (20, 70), (0, 179))
  asked = question_of(each(4, 8, 12, 16), each(8, 9, 12, 16), each(0..3), least, most)
  expect_best_in_order(with_broken(asked, each(0..3)))
}

test "with broken holes, lists the best patterns for a workshop's parts" {
  set_time_limit(120s)
  (hub, rim) = each((36, 24), (24, 36), (24, 32), (28, 24), (28, 36), (20, 24))
  expect_best_in_order(with_broken(question_of(hub, rim, 2, 40, 80), each(0..4)), longest: 30)
}

test "the patterns are as good whichever rim hole is called the first" {
  asked = with_broken(question_of(each(24, 32), 36, 2, 40, 80), each(0..3))
  by = each(2, 10) + if asked.is_staggered { 0 } else { 1 }
  renumbered = Question { ..asked, broken: asked.broken.map(hole => (hole + by) % 36) }
  expect ranked(renumbered, ask(renumbered, 3, none)).map(((_, rank)) => rank)
    == ranked(asked, ask(asked, 3, none)).map(((_, rank)) => rank)
}

test "with a stock and broken holes, lists the best patterns that suit both" {
  set_time_limit(120s)
  (least, most) = each((0, 60), (20, 70), (0, 179))
  asked = question_of(each(8, 12, 16), each(9, 12, 16), each(0, 2), least, most)
  seed = each(0..4)
  expect_best_in_order(with_broken(with_stock(asked, seed), seed))
}

test "a list that leaves the broken holes empty already stays as it is, whatever the stock" {
  set_time_limit(120s)
  asked = with_stock(question_of(each(12, 16, 24), each(24, 36), 2, 20, 80), each(0..4))
  wanted = each(1, 3)
  intact = ask(asked, wanted, none)
  spare = spare_holes(intact.findings, asked.rim_holes).map(hole => Int(hole))
  expect intact.findings.missed == :nothing
  for broken in [copy spare.first_items(1), copy spare.last_items(2), spare] {
    answer = ask(Question { ..asked, broken }, wanted, none)
    expect lacings(answer.findings) == lacings(intact.findings)
      and answer.findings.missed == :nothing
    expect answer.stock?.lengths == intact.stock?.lengths
  }
}
