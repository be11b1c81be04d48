import random
import tasks
import ./buildable
import ./ranking { Question, Rank, SpokeSet }
import ./samples { crossed, degrees, lacings, sizes_of, spare_holes, stock_of, usual }
import ./shelf { Parts, Shelf }
import ./sparing
import ./turn { Turn }
import ./wheel { Hole }

test "matching parts get the ordinary three-cross lacing" {
  findings = find(usual(36, 36), degrees(60, 60), 3)
  expect findings.missed == :nothing and findings.best.size == 1
  expect findings.best[0].pattern.repeats == 9
  expect findings.best[0].score
    == Score { spokes: 36, longest_gap: 0, same_flange: 0, same_lean: 0, spread: 0 }
}

test "the commonest mismatches fill the smaller part" {
  (hub_holes, rim_holes) = each((36, 24), (24, 36), (36, 32), (32, 24), (48, 36))
  findings = find(usual(hub_holes, rim_holes), crossed(), 1)
  expect findings.missed == :nothing
  expect findings.best[0].pattern.spokes.size == min(hub_holes, rim_holes)
}

test "a search that runs out of effort says so, and keeps what it found" {
  findings = find(usual(36, 32), crossed(), 3, allowed: 6000)
  expect findings.missed == :more_spokes and not findings.best.is_empty()
}

test "with little effort, evenness is given up before spokes are" {
  findings = find(usual(36, 32), crossed(), 3, allowed: 10_000)
  expect findings.missed == :more_even and findings.best[0].pattern.spokes.size == 32
}

// Only one flange has a radial spoke here, so each takes 4 pairs in a sector of 19 rim holes.
test "effort isn't spent below a lone radial spoke, or a hole whose partner was skipped" {
  findings = find(usual(40, 38), degrees(0, 179), 1, allowed: 100_000)
  expect findings.best[0].pattern.spokes.size == 32
}

test "a short list is the start of a long one, so pruning loses nothing" {
  wheel = usual(each(20, 24), each(16, 20, 24))
  long = find(wheel, degrees(30, 75), 1000)
  scores = long.best.map(found => found.score)
  expect long.missed == :nothing
  expect find(wheel, degrees(30, 75), 3).best.map(found => found.score) == scores.first_items(3)
}

type SmallHub = Int where 2 <= it <= 12 and it % 2 == 0
type SmallRim = Int where 1 <= it <= 12
type Degrees = Int where 0 <= it <= 120
type Quarters = Int where 0 <= it <= 3

test "finds as many spokes as trying everything does" (
  hub: SmallHub,
  rim: SmallRim,
  offset: Quarters,
  a: Degrees,
  b: Degrees,
) {
  expect_same_as_model(hub, rim, offset, min(a, b), max(a, b))
}

test "and does so for every small wheel" {
  set_time_limit(120s)
  (least, most) = each((0, 60), (20, 70), (45, 100))
  expect_same_as_model(each(4, 6, 8, 12, 16), each(4, 6, 8, 9, 12), each(0..4), least, most)
}

fn expect_same_as_model(hub: Int, rim: Int, offset: Int, least: Int, most: Int) {
  is_staggered = rim % 2 == 0 and each(false, true)
  wheel = Wheel { hub_holes: hub, rim_holes: rim, offset: Turn(offset, 2 * hub), is_staggered }
  findings = find(wheel, degrees(least, most), 3)
  expected = most_spokes(hub / 2, rim, is_staggered, offset, least, most)
  expect findings.missed == :nothing and findings.best.is_empty() == (expected == 0)
  expect findings.best.all(
    found => found.pattern.spokes.size == expected and found.score.spokes == expected
  )
}

// A model that shares nothing with the search. It tries every number of repeats, every position of
// the hub on a finer grid, and every spoke for each rim hole. The offset is in quarters of a
// flange's spacing, and the limits are in degrees.
fn most_spokes(
  flange_holes: Int,
  rim_holes: Int,
  is_staggered: Bool,
  offset: Int,
  least: Int,
  most: Int,
) -> Int {
  whole = 4 * flange_holes * rim_holes
  var best = 0
  for repeats in 2..=rim_holes {
    if flange_holes % repeats != 0 or rim_holes % repeats != 0 { continue }
    if is_staggered and rim_holes / repeats % 2 != 0 { continue }

    for twist in 0..2 * whole / rim_holes {
      choices = List.filled_by(rim_holes / repeats, rim_hole => {
        var here = List<ModelSpoke>()
        for side in 0..2 {
          if is_staggered and rim_hole % 2 != side { continue }

          for hub_hole in 0..flange_holes {
            hub_end = twist + (4 * hub_hole + side * offset) * rim_holes
            angle =
              (rim_hole * whole / rim_holes - hub_end + whole / 2).floor_mod(whole) - whole / 2
            if least * whole <= 360 * angle.abs() <= most * whole {
              here.push(ModelSpoke { side, hub_hole: hub_hole % (flange_holes / repeats), angle })
            }
          }
        }

        here
      })

      // A spoke whose opposite isn't on offer anywhere is no use, and skipping it saves most of the
      // time.
      offered = choices.join([])
      useful = choices.map(
        here => here.filter(a => offered.any(b => a.side == b.side and a.angle == -b.angle))
      )
      best = max(best, repeats * most_in_sector(useful, []))
    }
  }

  best
}

data ModelSpoke { side: Int, hub_hole: Int, angle: Int }

fn most_in_sector(choices: [List<ModelSpoke>], chosen: [ModelSpoke]) -> Int {
  here = choices.first() else {
    is_balanced = [0, 1].all(side => {
      angles = chosen.filter(spoke => spoke.side == side).map(spoke => spoke.angle)
      2 * angles.size == chosen.size and angles.sorted() == angles.map(angle => -angle).sorted()
    })

    return if is_balanced { chosen.size } else { 0 }
  }

  var best = most_in_sector(choices[1..], chosen)
  for spoke in here {
    if not chosen.any(other => other.side == spoke.side and other.hub_hole == spoke.hub_hole) {
      best = max(best, most_in_sector(choices[1..], chosen + [spoke]))
    }
  }

  best
}

// The offset is in quarters of a flange's spacing.
fn question(hub: Int, rim: Int, quarters: Int, least: Int, most: Int) -> Question {
  is_staggered = rim % 2 == 0 and each(false, true)
  Question {
    flange_holes: hub / 2,
    rim_holes: rim,
    is_staggered,
    offset: quarters * rim,
    least,
    most,
  }
}

fn wheel_for(asked: Question) -> Wheel {
  Wheel {
    hub_holes: 2 * asked.flange_holes,
    rim_holes: asked.rim_holes,
    offset: Turn(asked.offset, asked.whole()),
    is_staggered: asked.is_staggered,
    broken: asked.broken.map(hole => Hole(hole)),
  }
}

fn supply_for(asked: Question) -> Supply? {
  (Parts { erd, diameters, distances }, shelf) = try asked.stock
  Supply {
    sizes: sizes_of(erd, "{diameters[0]},{diameters[1]}", "{distances[0]},{distances[1]}"),
    stock: stock_of(shelf.text(), shelf.tolerance),
  }
}

fn ask(asked: Question, wanted: Int, allowed: Int?) -> Findings {
  (wheel, limits) = (wheel_for(asked), degrees(asked.least, asked.most))
  supply = supply_for(asked) else return sparing.find(wheel, limits, wanted, allowed)
  buildable.find(wheel, limits, wanted, supply, allowed)
}

// Has the model rank each pattern from its holes, and checks the score that goes with it.
fn ranked(asked: Question, findings: Findings) -> List<(SpokeSet, Rank)> {
  findings.best.map((Found { pattern, score, stock_lengths }) => {
    twist = 2 * Int(pattern.mounting.left)
    wires = pattern.spokes
      .map(spoke => asked.wire(twist, Int(spoke.flange), spoke.hub_hole, spoke.rim_hole))
      .sorted_by(wire => wire.rim_hole)
    expect not wires.any(wire => asked.broken.has(wire.rim_hole))
    expect asked.stock_lengths(wires) == (stock_lengths else []).map(length => length.tenths)
    rank = asked.rank(wires, pattern.repeats)
    expect score == Score {
      spokes: wires.size,
      longest_gap: rank.longest_gap,
      same_flange: rank.same_flange,
      same_lean: rank.same_lean,
      spread: rank.spread / 2,
    }

    (ranking.spoke_set(wires), rank)
  })
}

// Patterns that tie may be listed in any order, so this compares their ranks.
fn expect_best_in_order(asked: Question, longest: Int = 1_000_000) {
  best = asked.best_ranks()
  in_order = best.values().sorted()
  for wanted in [1, 2, 3, 10, longest] {
    // A long list leaves little to prune, which can take more than the usual effort.
    findings = ask(asked, wanted, if wanted == longest { Int.max_value() } else { none })
    listed = ranked(asked, findings)
    expect findings.missed == :nothing
    expect listed.map(((_, rank)) => rank) == in_order.first_items(wanted)
    expect listed.all(((spokes, rank)) => best.get(spokes) == rank)
    expect Set.of(listed.map(((spokes, _)) => spokes)).size == listed.size
  }
}

test "lists the best patterns in order, with each set of spokes once" (
  hub: SmallHub,
  rim: SmallRim,
  offset: Quarters,
  a: Degrees,
  b: Degrees,
) {
  expect_best_in_order(question(hub, rim, offset, min(a, b), max(a, b)))
}

test "and lists them for every small wheel" {
  set_time_limit(120s)
  (least, most) = each((0, 60), (20, 70), (45, 100), (0, 179))
  expect_best_in_order(
    question(each(4, 6, 8, 12, 16), each(4, 6, 8, 9, 12), each(0..4), least, most)
  )
}

test "and for parts of the sizes on a workshop's shelves" {
  set_time_limit(120s)
  (hub, rim) = each(
    (36, 24),
    (24, 36),
    (32, 24),
    (24, 32),
    (28, 24),
    (36, 28),
    (28, 36),
    (36, 32),
    (36, 27),
    (20, 24),
  )

  expect_best_in_order(question(hub, rim, 2, 40, 80), longest: 30)
}

// Asks with more and more effort, and returns each thing that the search said it had missed. It
// can't have missed more spokes once the smaller part is full.
fn expect_honest_stops(asked: Question) -> Set<Missed> {
  in_order = asked.best_ranks().values().sorted()
  holes = min(2 * asked.flange_holes, asked.rim_holes)
  var reported = Set<Missed>()
  for doublings in 0..28 {
    findings = ask(asked, 3, allowed: 1 << doublings)
    ranks = ranked(asked, findings).map(((_, rank)) => rank)
    reported.add(findings.missed)
    match findings.missed {
      :nothing => expect ranks == in_order.first_items(3)
      :more_even => expect ranks.first()?.fewer_spokes == in_order.first()?.fewer_spokes
      :more_spokes => expect findings.best.all(found => found.pattern.spokes.size < holes)
    }
  }

  reported
}

test "wherever the search stops, it owns up to all that it missed" {
  set_time_limit(120s)
  (hub, rim) = each((20, 24), (24, 20), (28, 16), (36, 32))
  expect expect_honest_stops(question(hub, rim, 2, 40, 80)).size == 3
}

// On some of these, the sector that's cut short isn't the last, or its first find is a poor one.
test "and owns up on small wheels with odd offsets and narrow limits" {
  set_time_limit(120s)
  (least, most) = each((0, 30), (0, 60), (20, 70), (45, 100))
  asked = question(each(8, 12, 16, 20), each(10, 12, 16, 18), each(0..4), least, most)
  expect expect_honest_stops(asked).has(:nothing)
}

type Repeats = Int where 2 <= it <= 8
type SectorHoles = Int where 1 <= it <= 12
type AnyDegrees = Int where 0 <= it < 180

// These wheels are too large for the model to list. The offset is any that can be balanced, and
// `find` panics if a pattern breaks a rule.
test "a hurried search of a large wheel still lists sound patterns in order" (
  repeats: Repeats,
  flange_sector: SectorHoles,
  rim_sector: SectorHoles,
  steps: u8,
  a: AnyDegrees,
  b: AnyDegrees,
  allowed: u16,
) {
  (flange_holes, rim_holes) = (repeats * flange_sector, repeats * rim_sector)
  offset = 2 * flange_holes.gcd(rim_holes) * steps % (4 * rim_holes)
  asked = Question { ..question(2 * flange_holes, rim_holes, 0, min(a, b), max(a, b)), offset }
  listed = ranked(asked, ask(asked, 5, 100 * Int(allowed)))
  ranks = listed.map(((_, rank)) => rank)
  expect ranks.size <= 5 and ranks.is_sorted()
  expect ranks.all(rank => rank.fewer_spokes == ranks[0].fewer_spokes)
  expect Set.of(listed.map(((spokes, _)) => spokes)).size == listed.size
}

test "the best are found at every offset, and none between the steps" {
  set_time_limit(120s)
  (hub, rim) = each((12, 16), (16, 12), (12, 18))
  expect_best_in_order(Question { ..question(hub, rim, 0, 0, 100), offset: each(0..4 * rim) })
}

type ManyRepeats = Int where 2 <= it <= 60
type FewHoles = Int where 1 <= it <= 4
type Wanted = Int where it >= 1

// The time must follow the effort that's allowed, however many spokes, sectors and patterns the
// question offers. A test measures CPU time in steps, so the machine's speed doesn't matter.
test "a little effort takes little time, whatever is asked" (
  repeats: ManyRepeats,
  flange_sector: FewHoles,
  rim_sector: FewHoles,
  steps: u8,
  a: AnyDegrees,
  b: AnyDegrees,
  wanted: Wanted,
) {
  set_time_limit(120s)
  (flange_holes, rim_holes) = (repeats * flange_sector, repeats * rim_sector)
  offset = 2 * flange_holes.gcd(rim_holes) * steps % (4 * rim_holes)
  asked = Question { ..question(2 * flange_holes, rim_holes, 0, min(a, b), max(a, b)), offset }
  limits = tasks.Limits { cpu: :total(3s) }
  expect tasks.isolated(limits, () => ask(asked, wanted, allowed: 3_000_000).missed) succeeds
}

// Draws a hub's sizes, and a few stock lengths that are near those of spokes within the limits.
fn with_stock(asked: Question, seed: Int) -> Question {
  var rng = random.new(u64(seed + 100 * asked.flange_holes + 10_000 * asked.rim_holes + asked.most))
  parts = Parts {
    erd: 530,
    diameters: [50, 50 + 15 * rng.below(2)],
    distances: [30, 30 - 10 * rng.below(2)],
  }

  lines = List.filled_by(1 + rng.below(7), _ => {
    angle = asked.least + rng.below(asked.most - asked.least + 1)
    (parts.length(rng.below(2), angle, 360), rng.below(asked.flange_holes + 6))
  })

  Question { ..asked, stock: (parts, Shelf { lines, tolerance: 5 + rng.below(46) }) }
}

test "with a stock, lists the best patterns that can be built" {
  set_time_limit(120s)
  (least, most) = each((0, 60), (20, 70), (0, 179))
  asked = question(each(8, 12, 16), each(8, 9, 12), each(0..3), least, most)
  expect_best_in_order(with_stock(asked, each(0..3)))
}

test "and does so for a workshop's parts" {
  set_time_limit(120s)
  (hub, rim) = each((36, 24), (24, 36), (32, 24), (28, 24), (36, 28), (20, 24))
  expect_best_in_order(with_stock(question(hub, rim, 2, 40, 80), each(0..3)), longest: 30)
}

test "with a stock, the search still owns up to all that it missed" {
  set_time_limit(120s)
  (least, most) = each((0, 60), (40, 80))
  asked = question(each(12, 16, 20), each(12, 16), 2, least, most)
  expect expect_honest_stops(with_stock(asked, each(0..3))).has(:nothing)
}

// Draws from one to four broken holes.
fn with_broken(asked: Question, seed: Int) -> Question {
  var rng = random.new(u64(seed + 100 * asked.flange_holes + 10_000 * asked.rim_holes + asked.most))
  broken = List.filled_by(1 + seed % 4, _ => rng.below(asked.rim_holes))
  Question { ..asked, broken: Set.of(broken).keys() }
}

test "with broken holes, lists the best patterns that leave them empty" {
  set_time_limit(120s)
  (least, most) = each((0, 60), (20, 70), (0, 179))
  asked = question(each(4, 8, 12, 16), each(8, 9, 12, 16), each(0..3), least, most)
  expect_best_in_order(with_broken(asked, each(0..3)))
}

test "and does so for a workshop's broken rims" {
  set_time_limit(120s)
  (hub, rim) = each((36, 24), (24, 36), (24, 32), (28, 24), (28, 36), (20, 24))
  expect_best_in_order(with_broken(question(hub, rim, 2, 40, 80), each(0..4)), longest: 30)
}

test "with broken holes, the search still owns up to all that it missed" {
  set_time_limit(120s)
  (least, most) = each((0, 60), (40, 80))
  asked = question(each(12, 16, 20), each(12, 16, 18), 2, least, most)
  expect expect_honest_stops(with_broken(asked, each(0..3))).has(:nothing)
}

test "the patterns are as good whichever rim hole is called the first" {
  asked = with_broken(question(each(24, 32), 36, 2, 40, 80), each(0..3))
  by = each(2, 10) + if asked.is_staggered { 0 } else { 1 }
  renumbered = Question { ..asked, broken: asked.broken.map(hole => (hole + by) % 36) }
  expect ranked(renumbered, ask(renumbered, 3, none)).map(((_, rank)) => rank)
    == ranked(asked, ask(asked, 3, none)).map(((_, rank)) => rank)
}

test "with a stock and broken holes, lists the best patterns that suit both" {
  set_time_limit(120s)
  (least, most) = each((0, 60), (20, 70), (0, 179))
  asked = question(each(8, 12, 16), each(9, 12, 16), each(0, 2), least, most)
  seed = each(0..4)
  expect_best_in_order(with_broken(with_stock(asked, seed), seed))
}

test "with both, the search still owns up to all that it missed" {
  set_time_limit(120s)
  asked = question(each(12, 16), each(16, 18), 2, 0, 80)
  seed = each(0..3)
  expect expect_honest_stops(with_broken(with_stock(asked, seed), seed)).has(:nothing)
}

test "a list that leaves the broken holes empty already stays as it is, whatever the stock" {
  set_time_limit(120s)
  asked = with_stock(question(each(12, 16, 24), each(24, 36), 2, 20, 80), each(0..4))
  wanted = each(1, 3)
  intact = ask(asked, wanted, none)
  spare = spare_holes(intact, asked.rim_holes).map(hole => Int(hole))
  expect intact.missed == :nothing
  for broken in [copy spare.first_items(1), copy spare.last_items(2), spare] {
    findings = ask(Question { ..asked, broken }, wanted, none)
    expect lacings(findings) == lacings(intact) and findings.missed == :nothing
    expect findings.best.map(found => found.stock_lengths)
      == intact.best.map(found => found.stock_lengths)
  }
}
