import ./samples { degrees, usual }
import ./wheel { Hole }

fn left(hub_hole: Hole, rim_hole: Hole) -> Spoke { Spoke { flange: :left, hub_hole, rim_hole } }
fn right(hub_hole: Hole, rim_hole: Hole) -> Spoke { Spoke { flange: :right, hub_hole, rim_hole } }

// One-cross lacing on 8 holes, which puts every spoke at a quarter turn.
fn left_side() -> List<Spoke> { [left(0, 2), left(1, 0), left(2, 6), left(3, 4)] }
fn right_side() -> List<Spoke> { [right(0, 3), right(1, 1), right(2, 7), right(3, 5)] }
fn one_cross() -> List<Spoke> { left_side() + right_side() }

fn judge(
  take spokes: List<Spoke>,
  repeats: Int = 2,
  least: Turn = Turn(0, 1),
  most: Turn = Turn(1, 4),
) -> Pattern {
  wheel = usual(8, 8)
  Pattern(wheel.mountings()[0], Limits { least, most }, repeats, spokes)
}

test "ordinary lacings are accepted" {
  expect judge(one_cross()).spokes == one_cross()
  expect judge([left(0, 0), right(1, 3), left(2, 4), right(3, 7)]) succeeds
}

test "a hole has to exist" {
  expect judge(one_cross() + [each(left(4, 0), right(0, 8))]) fails :no_such_hole
}

test "no hole takes two spokes" {
  expect judge([
    left(0, 1),
    each(left(0, 2), left(1, 1), right(1, 1), left(0, 1)),
  ]) fails :shared_hole
}

test "a pattern has to repeat as often as it says" {
  expect judge(one_cross(), repeats: each(-2, 0, 1, 3, 4, 8)) fails :not_repeating
  expect judge([left(0, 2), left(1, 0), right(0, 3), right(1, 1)]) fails :not_repeating
}

test "a spoke can't be matched from the other flange, or at another angle" {
  expect judge([left(0, 2), left(2, 6), right(1, 1), right(3, 5)]) fails :unbalanced
  expect judge([left(0, 2), left(2, 6), left(1, 1), left(3, 5)]) fails :unbalanced
}

test "the limits include their ends, and nothing beyond" {
  expect judge(one_cross(), least: Turn(1, 4)) succeeds
  expect judge(one_cross(), least: Turn(250_000_001, 1_000_000_000)) fails :outside_limits
  expect judge(one_cross(), most: Turn(249_999_999, 1_000_000_000)) fails :outside_limits
}

test "both flanges take the same number of spokes" {
  expect judge([]) fails :unequal_flanges
  expect judge(left_side()) fails :unequal_flanges
  expect judge(left_side() + [right(0, 1), right(2, 5)]) fails :unequal_flanges
}

test "a staggered rim's holes only take spokes from their own side" {
  wheel = Wheel { ..usual(8, 8), is_staggered: true }
  limits = degrees(0, 90)
  expect Pattern(wheel.mountings()[0], limits, 2, one_cross()) succeeds
  expect Pattern(wheel.mountings()[0], limits, 2, [each(left(0, 1), right(0, 2))]) fails :wrong_side
}

test "a broken hole takes no spoke, in any sector" {
  broken = each(0..8)
  wheel = Wheel { ..usual(8, 8), broken: [1, broken] }
  limits = degrees(0, 90)
  radial = [left(0, 0), right(1, 3), left(2, 4), right(3, 7)]
  if broken is 0 | 3 | 4 | 7 {
    expect Pattern(wheel.mountings()[0], limits, 2, radial) fails :broken_hole
  } else {
    expect Pattern(wheel.mountings()[0], limits, 2, radial) succeeds
  }
}
