// A slow model of how many spokes a wheel takes. It shares no code with the program, or with the
// other models. It tries every number of repeats, every position of the hub on a finer grid, and
// every spoke for each rim hole.

// The offset is in quarters of a flange's spacing, and the limits are in degrees.
pub fn most_spokes(
  flange_holes: Int,
  rim_holes: Int,
  is_staggered: Bool,
  offset: Int,
  least: Int,
  most: Int,
) -> Int {
  whole = 4 * flange_holes * rim_holes
  var best = 0
  for repeats in 2..=rim_holes {
    if flange_holes % repeats != 0 or rim_holes % repeats != 0 { continue }
    if is_staggered and rim_holes / repeats % 2 != 0 { continue }

    for twist in 0..2 * whole / rim_holes {
      choices = List.filled_by(rim_holes / repeats, rim_hole => {
        var here = List<ModelSpoke>()
        for side in 0..2 {
          if is_staggered and rim_hole % 2 != side { continue }

          for hub_hole in 0..flange_holes {
            hub_end = twist + (4 * hub_hole + side * offset) * rim_holes
            angle =
              (rim_hole * whole / rim_holes - hub_end + whole / 2).floor_mod(whole) - whole / 2
            if least * whole <= 360 * angle.abs() <= most * whole {
              here.push(ModelSpoke { side, hub_hole: hub_hole % (flange_holes / repeats), angle })
            }
          }
        }

        here
      })

      // A spoke whose opposite isn't on offer anywhere is no use, and skipping it saves most of the
      // time.
      offered = choices.join([])
      useful = choices.map(
        here => here.filter(a => offered.any(b => a.side == b.side and a.angle == -b.angle))
      )
      best = max(best, repeats * most_in_sector(useful, []))
    }
  }

  best
}

data ModelSpoke { side: Int, hub_hole: Int, angle: Int }

fn most_in_sector(choices: [List<ModelSpoke>], chosen: [ModelSpoke]) -> Int {
  here = choices.first() else {
    is_balanced = [0, 1].all(side => {
      angles = chosen.filter(spoke => spoke.side == side).map(spoke => spoke.angle)
      2 * angles.size == chosen.size and angles.sorted() == angles.map(angle => -angle).sorted()
    })

    return if is_balanced { chosen.size } else { 0 }
  }

  var best = most_in_sector(choices[1..], chosen)
  for spoke in here {
    if not chosen.any(other => other.side == spoke.side and other.hub_hole == spoke.hub_hole) {
      best = max(best, most_in_sector(choices[1..], chosen + [spoke]))
    }
  }

  best
}
