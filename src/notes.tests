import ./samples { degrees, usual }
import ./wheel { Hole }

// Radial spokes at these rim holes and the opposite ones, on parts that both have 32 holes.
fn radial(rim_holes: [Hole]) -> Pattern {
  wheel = usual(32, 32)
  sector = rim_holes.map(hole => Spoke {
    flange: Flange.all[hole % 2],
    hub_hole: hole / 2,
    rim_hole: hole,
  })

  spokes = sector + sector.map(spoke => wheel.next_sector(spoke, 2))
  Pattern(wheel.mountings()[0], degrees(0, 0), 2, spokes)
}

test "the widest spacing may be anywhere, and the spokes in any order" {
  expect spacing_note(radial([0, 4, 8, 11, 13, 15])) is none
  expect spacing_note(radial([0, 5, 8, 11, 13, 14])) == Note.wide_spacing(Turn(5, 32))
  expect spacing_note(radial([2, 5, 9, 12])) == Note.wide_spacing(Turn(3, 16))
  expect spacing_note(radial([12, 5, 2, 9])) == Note.wide_spacing(Turn(3, 16))
  expect spacing_note(radial([7, 8])) == Note.wide_spacing(Turn(15, 32))
}
