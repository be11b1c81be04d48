// Finds the best patterns for a wheel, by a branch-and-bound search of one sector at a time.
import ./effort { Budget, Effort }
import ./pattern { Limits, Pattern }
import ./question { Findings, Found, Missed, Question, answers }
import ./score { Laced, Score }
import ./sector { Move, Sector }
import ./shortlist { Entry, Shortlist }
import ./supply { Supply }
import ./wheel { Mounting, Spoke, Wheel }

// The steps allowed for one question, which take a few seconds on a real wheel. The largest wheels
// need more, just to be laced once.
pub fn usual_effort(wheel: Wheel) -> Int {
  2_000_000_000 + 6000 * wheel.hub_holes * wheel.rim_holes
}

// Returns the best patterns that it finds in about this many steps. With a supply, only the
// patterns that it can build count. `known` give the search a head start, and aren't lost if it
// stops early. They're taken on trust, so if there's a supply, it has to build them.
pub fn find(
  question: Question,
  steps: Int,
  supply: Supply? = none,
  known: [Found] = [],
) -> Findings {
  claim answers(result.best, question)

  Question { wheel, limits, wanted } = question
  var shortlist = Shortlist(wanted), stops = Stops {}
  var budget = Budget(steps, jobs: wheel.repeat_counts().size * wheel.mountings().size)

  // The smallest sectors come first, so that a tie goes to the pattern that repeats more often, and
  // large sectors get the steps that small ones spare.
  for repeats in wheel.repeat_counts() {
    invariant shortlist.is_for(wheel) and shortlist.capacity == wanted

    for mounting in wheel.mountings() {
      offer_known(known, mounting, repeats, edit shortlist)
      sector = Sector(mounting, limits, repeats, supply)
      spent = explore_shifts(sector, supply, budget.next_share(), edit shortlist, edit stops)
      budget.finish_job(spent)
    }
  }

  Findings { best: whole_patterns(shortlist, limits), missed: stops.missed(shortlist) }
}

// Offers the known patterns that belong to one sector, just before it's explored.
fn offer_known(known: [Found], mounting: Mounting, repeats: Int, edit shortlist: Shortlist) {
  for Found { pattern, score } in known {
    if pattern.mounting.is_shift_of(mounting) and pattern.repeats == repeats {
      shortlist.offer(Entry(pattern.mounting, repeats, first_sector(pattern), score))
    }
  }
}

// Explores an empty sector at each shift, and returns the steps that it spent.
fn explore_shifts(
  take sector: Sector,
  supply: Supply?,
  steps: Int,
  edit shortlist: Shortlist,
  edit stops: Stops,
) -> Int {
  // A longer shift only turns a lacing into another that the same sector has.
  shifts = sector.mounting.wheel.shifts(sector.mounting.wheel.symmetry())

  // Some shifts look promising and have nothing, so one mustn't use up the others' steps. But on a
  // large wheel, an equal share wouldn't lace it even once.
  var budget = Budget(steps, jobs: shifts.size, least_share: steps_to_lace(sector.mounting.wheel))
  for shift in shifts {
    var effort = Effort(budget.next_share())
    sector.start(shift)
    if sector.best_hope(edit effort) is some(hope) {
      explore(edit sector, hope, supply, edit shortlist, edit effort)
      stops.record(hope, effort)
    }

    budget.finish_job(effort.spent)
  }

  budget.spent
}

fn steps_to_lace(wheel: Wheel) -> Int { 3000 * wheel.hub_holes * wheel.rim_holes }

// What was given up when explorations ran short of steps.
type Stops {
  gave_up_evenness: Bool = false,
  untried_spokes: Int = 0,  // the most that was hoped for by one that used up its effort
}

fn Stops.record(edit self, hope: Score, effort: Effort) {
  if not effort.has_steps_for_evenness() { @gave_up_evenness = true }
  if effort.is_used_up() { @untried_spokes = max(@untried_spokes, hope.spokes) }
}

// No spokes were missed if the shortlist has as many as were hoped for.
fn Stops.missed(self, shortlist: Shortlist) -> Missed {
  if @untried_spokes > shortlist.most_spokes() {
    :more_spokes
  } else if @gave_up_evenness {
    :more_even
  } else {
    :nothing
  }
}

// Offers every way to finish the sector that could earn a place, and leaves the sector as it was.
fn explore(
  edit sector: Sector,
  best_hope: Score,
  supply: Supply?,
  edit shortlist: Shortlist,
  edit effort: Effort,
) {
  claim sector.mounting == old sector.mounting and shortlist.capacity == old shortlist.capacity
  claim if (old shortlist).is_for(sector.mounting.wheel) { shortlist.is_for(sector.mounting.wheel) }

  // Even listing the moves takes effort.
  if not is_worth_trying(best_hope, shortlist, effort) { return }

  var promising = List<(Move, Score)>()
  for move in sector.moves(edit effort) {
    if not is_worth_trying(best_hope, shortlist, effort) { return }
    sector.apply(move)
    if sector.best_hope(edit effort) is some(hope) and is_worth_trying(hope, shortlist, effort) {
      promising.push((move, hope))
    }

    sector.undo(move)
  }

  // Trying the best first rules out more of the rest, and leaves a good answer if effort runs out.
  promising.sort_with((a, b) => a.1.beats(b.1))
  for (move, hope) in promising {
    if not is_worth_trying(hope, shortlist, effort) { break }

    sector.apply(move)
    if move is not :skip(_) and not is_in_stock(sector, supply, edit effort) {
      sector.undo(move)
      continue
    }

    if move is not :skip(_) and sector.is_pattern() {
      effort.spend(sector.mounting.wheel.rim_holes + shortlist.entries.size)
      shortlist.offer(entry_for(sector))
    }

    explore(edit sector, hope, supply, edit shortlist, edit effort)
    sector.undo(move)
  }
}

fn is_worth_trying(hope: Score, shortlist: Shortlist, effort: Effort) -> Bool {
  if effort.is_used_up() { return false }
  if effort.has_steps_for_evenness() { return shortlist.has_room_for(hope) }
  hope.spokes > shortlist.most_spokes()
}

fn is_in_stock(sector: Sector, supply: Supply?, edit effort: Effort) -> Bool {
  given = supply else return true
  effort.spend(sector.slots.size)
  given.can_build(sector.mounting.wheel, sector.repeats, sector.spokes(), edit effort)
}

fn entry_for(sector: Sector) -> Entry {
  spokes = sector.spokes().map(laced => Laced {
    ..laced,
    spoke: sector.mounting.shifted_spoke(laced.spoke, sector.shift),
  })

  Entry(sector.mounting.shifted(sector.shift), sector.repeats, spokes, sector.score())
}

// The sector that a pattern was made from.
pub fn first_sector(pattern: Pattern) -> List<Laced> {
  spokes = pattern.spokes.first_items(pattern.spokes.size / pattern.repeats)
  spokes.map(spoke => Laced { spoke, angle: pattern.mounting.angle(spoke) })
}

// Makes a pattern of each entry, which checks it against every rule.
fn whole_patterns(shortlist: Shortlist, limits: Limits) -> List<Found> {
  var best = List<Found>()
  for at, entry in shortlist.entries {
    invariant best.size == at and every i in 0..at { best[i].score == shortlist.entries[i].score }

    pattern = Pattern(entry.mounting, limits, entry.repeats, around_the_wheel(entry)) catch fault {
      panic("the search broke a rule: {fault}")
    }

    best.push(Found { pattern, score: entry.score })
  }

  best
}

// Repeats the sector's spokes, and lists them in the rim's order.
fn around_the_wheel(entry: Entry) -> List<Spoke> {
  var spokes = List<Spoke>(), sector = entry.sector.map(laced => laced.spoke)
  for _ in 0..entry.repeats {
    spokes.extend(sector)
    sector = sector.map(spoke => entry.mounting.wheel.next_sector(spoke, entry.repeats))
  }

  spokes.sorted_by(spoke => spoke.rim_hole)
}
