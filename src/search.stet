// Finds the best patterns for a wheel, by a branch-and-bound search of one sector at a time.
import ./pattern { Limits, Pattern }
import ./score { Score }
import ./sector { Move, Sector }
import ./shortlist { Entry, Shortlist }
import ./wheel { Spoke, Wheel }

// The work allowed for each size of sector at each mounting, counted in rim holes looked at. It
// isn't a time, so that the same question always gets the same answer.
const usual_effort = 100_000_000

pub data Found { pattern: Pattern, score: Score }

// If the search isn't complete, it ran out of effort, and there may be better patterns.
pub data Findings { best: List<Found>, is_complete: Bool }

// Returns up to `wanted` patterns, best first.
pub fn find(wheel: Wheel, limits: Limits, wanted: Int, effort: Int = usual_effort) -> Findings {
  // The patterns are for the wheel and the limits that were asked about.
  claim every found in result.best {
    found.pattern.mounting.wheel == wheel and found.pattern.limits == limits
  }

  var shortlist = Shortlist(wanted), is_complete = true

  // The smallest sectors come first, so that a tie goes to the pattern that repeats more often.
  for repeats in wheel.repeat_counts() {
    invariant shortlist.is_for(wheel)

    for mounting in wheel.mountings() {
      invariant shortlist.is_for(wheel)

      var sector = Sector(mounting, limits, repeats), effort_left = effort
      if not explore(edit sector, edit shortlist, edit effort_left) { is_complete = false }
    }
  }

  var best = List<Found>()
  for entry in shortlist.entries {
    pattern = Pattern(entry.mounting, limits, entry.repeats, around_the_wheel(entry)) catch fault {
      panic("the search broke a rule: {fault}")
    }

    best.push(Found { pattern, score: entry.score })
  }

  Findings { best, is_complete }
}

// Offers every way to finish the sector that could earn a place, and leaves the sector as it was.
// Returns false if it ran out of effort.
fn explore(edit sector: Sector, edit shortlist: Shortlist, edit effort_left: Int) -> Bool {
  claim sector.mounting == old sector.mounting
  claim if (old shortlist).is_for(sector.mounting.wheel) { shortlist.is_for(sector.mounting.wheel) }

  var promising = List<(Move, Score)>()
  for move in sector.moves() {
    if effort_left <= 0 { return false }
    effort_left -= sector.slots.size
    sector.apply(move)
    if sector.best_hope() is some(hope) and shortlist.has_room_for(hope) {
      promising.push((move, hope))
    }

    sector.undo(move)
  }

  // Trying the best first rules out more of the rest, and leaves a good answer if effort runs out.
  promising.sort_with((a, b) => a.1.beats(b.1))
  for (move, hope) in promising {
    invariant sector.mounting == old sector.mounting
    invariant if (old shortlist).is_for(sector.mounting.wheel) {
      shortlist.is_for(sector.mounting.wheel)
    }

    if not shortlist.has_room_for(hope) { break }

    sector.apply(move)
    if move is not :skip(_) and sector.is_pattern() { shortlist.offer(entry_for(sector)) }
    is_complete = explore(edit sector, edit shortlist, edit effort_left)
    sector.undo(move)
    if not is_complete { return false }
  }

  true
}

fn entry_for(sector: Sector) -> Entry {
  Entry {
    mounting: sector.mounting,
    repeats: sector.repeats,
    sector: sector.spokes(),
    score: sector.score(),
  }
}

// Repeats the sector's spokes, which keeps them in the rim's order.
fn around_the_wheel(entry: Entry) -> List<Spoke> {
  var spokes = List<Spoke>(), sector = entry.sector.map(laced => laced.spoke)
  for _ in 0..entry.repeats {
    spokes.extend(sector)
    sector = sector.map(spoke => entry.mounting.wheel.next_sector(spoke, entry.repeats))
  }

  spokes
}
