// Answers a question that has a stock. It takes two searches at most: one without the stock, which
// the answer is compared with, and one with it. Broken holes may take two more.
import ./effort { Effort, Missed }
import ./kit { builds }
import ./question { Findings, Found, Question, Stocked, answers }
import ./search
import ./sparing
import ./supply { Supply }

// Like `search.find`, but each pattern has its stock lengths. All that's done for the stock
// shares the steps of one more search.
pub fn find(question: Question, supply: Supply, steps: Int) -> Findings {
  // Every pattern can be built from the stock, with the lengths that it's given.
  claim every found in result.best {
    found.stock_lengths is some(lengths) and builds(supply, found.pattern, lengths)
  }

  claim answers(result.best, question)

  intact = search.find(question.intact(), steps)
  unstocked = sparing.adapt(intact, question, steps)
  kept = unchanged_by_broken(intact, question, supply, steps)
  findings = from_stock(kept else unstocked, question, supply, steps)
  stocked = Stocked {
    tolerance: supply.stock.tolerance,
    spokes_without: unstocked.most_spokes(),
    missed_without: unstocked.missed,
  }

  has_none_if_intact = if unstocked.best.is_empty() {
    unstocked.has_none_if_intact
  } else {
    kept is some(usual) and usual.rules_out_all()
  }

  Findings { ..findings, stocked, has_none_if_intact }
}

// Returns what the stock builds on an intact rim, if that's a finished search and leaves the broken
// holes empty. Another search might pick other lacings that tie with these.
fn unchanged_by_broken(
  intact: Findings,
  question: Question,
  supply: Supply,
  steps: Int,
) -> Findings? {
  proved require answers(intact.best, question.intact())

  claim if result is some(kept) { answers(kept.best, question) }

  if question.wheel.broken.is_empty() { return none }
  usual = from_stock(intact, question.intact(), supply, steps)
  spares_broken = usual.best.all(found => question.wheel.spares_broken(found.pattern.spokes))
  if usual.missed != :nothing or not spares_broken { return none }
  sparing.adapt(usual, question, steps)
}

// Returns the patterns of `start` if the stock builds them all, and otherwise the best that it
// does.
fn from_stock(start: Findings, question: Question, supply: Supply, steps: Int) -> Findings {
  proved require answers(start.best, question)

  claim answers(result.best, question)
  claim every found in result.best {
    found.stock_lengths is some(lengths) and builds(supply, found.pattern, lengths)
  }

  var effort = Effort(steps / 10)
  known = start.best.filter(found => is_known_to_build(supply, found, edit effort))

  // If the stock builds the whole list, there's no need to look further. That also keeps the
  // lacings as they are where the first search stopped early, and a second might stop elsewhere.
  builds_all = known.size == start.best.size
  search_steps = if builds_all { 0 } else { steps / 10 * 8 }
  findings = if builds_all {
    copy start
  } else {
    search.find(question, search_steps, supply, known)
  }

  best = with_lengths(findings.best, supply, steps - search_steps - effort.spent)
  missed: Missed = if best.size == findings.best.size {
    findings.missed
  } else if best.is_empty() or findings.missed == :more_spokes {
    :more_spokes
  } else {
    :more_even
  }

  Findings { best, missed }
}

fn is_known_to_build(supply: Supply, found: Found, edit effort: Effort) -> Bool {
  pattern = found.pattern
  supply.can_build(
    pattern.mounting.wheel,
    pattern.repeats,
    search.first_sector(pattern),
    edit effort,
  )
}

// Gives each pattern its lengths, and cuts the list short where the effort runs out.
fn with_lengths(buildable: [Found], supply: Supply, allowed: Int) -> List<Found> {
  claim result.size <= buildable.size
  claim every at, found in result {
    found.pattern == buildable[at].pattern
      and found.score == buildable[at].score
      and found.stock_lengths is some(lengths)
      and builds(supply, found.pattern, lengths)
  }

  var best = List<Found>(), effort = Effort(allowed)
  for found in buildable {
    chosen = kit.choose(supply, found.pattern, edit effort) catch _ { break }
    lengths = chosen else panic("the search only lists what can be built")
    best.push(Found { ..found, stock_lengths: lengths })
  }

  best
}
