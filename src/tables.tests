import ./samples { degrees, usual }
import ./wheel { Hole, Wheel }

// Laced by hand. Each half of a flange has a radial spoke, a one-cross pair and an empty hole.
fn sample(take broken: List<Hole> = []) -> Pattern {
  wheel = Wheel { ..usual(16, 16), broken }
  sector = [
    Spoke { flange: :left, hub_hole: 0, rim_hole: 0 },
    Spoke { flange: :right, hub_hole: 1, rim_hole: 1 },
    Spoke { flange: :left, hub_hole: 2, rim_hole: 2 },
    Spoke { flange: :right, hub_hole: 0, rim_hole: 3 },
    Spoke { flange: :left, hub_hole: 1, rim_hole: 4 },
    Spoke { flange: :right, hub_hole: 3, rim_hole: 7 },
  ]
  spokes = sector + sector.map(spoke => wheel.next_sector(spoke, 2))
  Pattern(wheel.mountings()[0], degrees(0, 90), 2, spokes)
}

test "spokes are grouped by flange and angle" {
  expect group_table(sample()) == """
    Group  Flange  Spokes  Turn  Degrees  Crosses  Rim holes
    L1     left         2     0        0        0  1 9
    L2     left         4   1/8       45        1  3 5 11 13
    R1     right        2     0        0        0  8 16
    R2     right        4   1/8       45        1  2 4 10 12

    """
}

test "the lacing table has every rim hole" {
  expect lacing_table(sample()) == """
    Rim hole  Flange  Hub hole  Lean      Turn  Group
           1  left           1  radial       0  L1
           2  right          2  backward   1/8  R2
           3  left           3  backward   1/8  L2
           4  right          1  forward    1/8  R2
           5  left           2  forward    1/8  L2
           6  empty
           7  empty
           8  right          4  radial       0  R1
           9  left           5  radial       0  L1
          10  right          6  backward   1/8  R2
          11  left           7  backward   1/8  L2
          12  right          5  forward    1/8  R2
          13  left           6  forward    1/8  L2
          14  empty
          15  empty
          16  right          8  radial       0  R1

    """
}

test "a broken hole's row says so, and its repeats' rows don't" {
  expect lacing_table(sample(broken: [5, 14]))
    == lacing_table(sample()).replace(" 6  empty", " 6  broken").replace("15  empty", "15  broken")
}

test "empty hub holes are listed for each flange" {
  expect empty_hub_holes(sample(), :left) == "4 8"
  expect empty_hub_holes(sample(), :right) == "3 7"
}
