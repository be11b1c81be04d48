import ./samples { usual }

test "a pattern may repeat by any divisor that a flange shares with the rim" {
  expect usual(36, 24).repeat_counts() == [6, 3, 2]
  expect usual(36, 32).repeat_counts() == [2]
  expect usual(36, 27).repeat_counts() == [9, 3]
  expect usual(18, 32).repeat_counts().is_empty()
  expect usual(2, 1).repeat_counts().is_empty()
}

test "a three-cross spoke on 36 holes is at 60 degrees" {
  wheel = usual(36, 36)
  mounting = wheel.mountings()[0]
  sixth = wheel.ticks_per_turn() / 6
  expect mounting.angle(Spoke { flange: :left, hub_hole: 0, rim_hole: 6 }) == sixth
  expect mounting.angle(Spoke { flange: :left, hub_hole: 1, rim_hole: 32 }) == -sixth
  expect mounting.angle(Spoke { flange: :right, hub_hole: 17, rim_hole: 5 }) == sixth
  expect wheel.turn(-sixth) == Turn(1, 6)
}

test "an offset between steps has no mounting" {
  expect usual(36, 24).offset_step() == Turn(1, 144)
  expect Wheel { ..usual(36, 24), offset: Turn(each(0..8), 144) }.mountings().size == 2
  expect Wheel { ..usual(36, 24), offset: Turn(1, each(288, 50)) }.mountings().is_empty()
}

test "the usual offset can always be mounted" (hub_holes: HubHoles, rim_holes: RimHoles) {
  expect usual(hub_holes, rim_holes).mountings().size == 2
}

test "a staggered rim shares only each side's symmetry" {
  wheel = Wheel { ..usual(32, 24), is_staggered: true }
  expect usual(32, 24).repeat_counts() == [8, 4, 2] and wheel.repeat_counts() == [4, 2]
  expect wheel.offset_step() == Turn(1, 96)
}

test "shifts reach every position of the hub once, and keep each spoke's angle" {
  plain = Wheel { ..usual(each(12, 24, 32, 36), each(12, 24, 36)), is_staggered: each(false, true) }
  wheel = Wheel { ..plain, broken: [0] }
  expect plain.shifts(2) == [0]

  var lefts = List<Int>()
  for mounting in wheel.mountings() {
    for shift in wheel.shifts(wheel.symmetry()) {
      shifted = mounting.shifted(shift)
      lefts.push(shifted.left)
      expect wheel.mountings().filter(other => shifted.is_shift_of(other)) == [mounting]
      for flange in Flange.all {
        spoke = Spoke { flange, hub_hole: 5, rim_hole: 11 }
        expect shifted.angle(mounting.shifted_spoke(spoke, shift)) == mounting.angle(spoke)
      }
    }
  }

  spacing = wheel.ticks_per_turn() / wheel.flange_holes()
  expect lefts.sorted()
    == List.filled_by(spacing / wheel.step_ticks(), steps => steps * wheel.step_ticks())
}
