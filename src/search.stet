// Finds the best patterns for a wheel, by a branch-and-bound search of one sector at a time.
import ./pattern { Limits, Pattern }
import ./score { Score }
import ./sector { Move, Sector }
import ./shortlist { Entry, Shortlist, may_follow }
import ./wheel { Spoke, Wheel }

// The work allowed for each size of sector at each mounting, counted in rim holes looked at. It
// isn't a time, so that the same question always gets the same answer.
const usual_effort = 100_000_000

pub data Found { pattern: Pattern, score: Score }

// What the search may have missed, from least to most.
pub type Missed = nothing | more_even | more_spokes

pub data Findings { best: List<Found>, missed: Missed }

// Evenness gets only the first tenth of the effort, and the rest is kept for finding more spokes.
type Effort { allowed: Int, spent: Int = 0 }

fn Effort.missed(self) -> Missed {
  if @spent >= @allowed {
    :more_spokes
  } else if @spent >= @allowed / 10 {
    :more_even
  } else {
    :nothing
  }
}

fn is_worth_trying(hope: Score, shortlist: Shortlist, effort: Effort) -> Bool {
  match effort.missed() {
    :nothing => shortlist.has_room_for(hope)
    :more_even => hope.spokes > shortlist.most_spokes()
    :more_spokes => false
  }
}

// Returns up to `wanted` patterns, best first.
pub fn find(wheel: Wheel, limits: Limits, wanted: Int, allowed: Int = usual_effort) -> Findings {
  // The patterns are for the wheel and the limits that were asked about.
  claim every found in result.best {
    found.pattern.mounting.wheel == wheel and found.pattern.limits == limits
  }

  // There are no more than were asked for, and they're in the order of their scores.
  claim result.best.size <= wanted
  claim every j in 0..result.best.size {
    every i in 0..j { may_follow(result.best[j].score, result.best[i].score) }
  }

  var shortlist = Shortlist(wanted), missed = Missed.nothing

  // The smallest sectors come first, so that a tie goes to the pattern that repeats more often.
  for repeats in wheel.repeat_counts() {
    invariant shortlist.is_for(wheel) and shortlist.capacity == wanted

    for mounting in wheel.mountings() {
      var sector = Sector(mounting, limits, repeats), effort = Effort { allowed }
      hope = sector.best_hope() else continue
      explore(edit sector, hope, edit shortlist, edit effort)
      if Int(effort.missed()) > Int(missed) { missed = effort.missed() }
    }
  }

  var best = List<Found>()
  for at, entry in shortlist.entries {
    invariant best.size == at and every i in 0..at { best[i].score == shortlist.entries[i].score }

    pattern = Pattern(entry.mounting, limits, entry.repeats, around_the_wheel(entry)) catch fault {
      panic("the search broke a rule: {fault}")
    }

    best.push(Found { pattern, score: entry.score })
  }

  Findings { best, missed }
}

// Offers every way to finish the sector that could earn a place, and leaves the sector as it was.
fn explore(edit sector: Sector, best_hope: Score, edit shortlist: Shortlist, edit effort: Effort) {
  claim sector.mounting == old sector.mounting and shortlist.capacity == old shortlist.capacity
  claim if (old shortlist).is_for(sector.mounting.wheel) { shortlist.is_for(sector.mounting.wheel) }

  var promising = List<(Move, Score)>()
  for move in sector.moves() {
    if not is_worth_trying(best_hope, shortlist, effort) { return }
    effort.spent += sector.slots.size
    sector.apply(move)
    if sector.best_hope() is some(hope) and is_worth_trying(hope, shortlist, effort) {
      promising.push((move, hope))
    }

    sector.undo(move)
  }

  // Trying the best first rules out more of the rest, and leaves a good answer if effort runs out.
  promising.sort_with((a, b) => a.1.beats(b.1))
  for (move, hope) in promising {
    if not is_worth_trying(hope, shortlist, effort) { break }

    sector.apply(move)
    if move is not :skip(_) and sector.is_pattern() {
      effort.spent += shortlist.entries.size
      shortlist.offer(entry_for(sector))
    }

    explore(edit sector, hope, edit shortlist, edit effort)
    sector.undo(move)
  }
}

fn entry_for(sector: Sector) -> Entry {
  Entry(sector.mounting, sector.repeats, sector.spokes(), sector.score())
}

// Repeats the sector's spokes, which keeps them in the rim's order.
fn around_the_wheel(entry: Entry) -> List<Spoke> {
  var spokes = List<Spoke>(), sector = entry.sector.map(laced => laced.spoke)
  for _ in 0..entry.repeats {
    spokes.extend(sector)
    sector = sector.map(spoke => entry.mounting.wheel.next_sector(spoke, entry.repeats))
  }

  spokes
}
