// Finds the patterns that a stock can build, starting from a list that's known already.
import ./effort { Effort }
import ./kit { builds }
import ./millimetres { Millimetres }
import ./question { Findings, Found, Missed, Question, answers }
import ./search
import ./supply { Supply }

// For each pattern, `lengths` has a stock length for each group, down its table.
pub data Buildable { findings: Findings, lengths: List<List<Millimetres>> }

// Every pattern can be built from the stock, with the lengths that it's given.
pub spec fn builds_each(supply: Supply, best: [Found], lengths: [List<Millimetres>]) -> Bool {
  lengths.size == best.size
    and every at, found in best { builds(supply, found.pattern, lengths[at]) }
}

// Checking the known list, searching and choosing the lengths share the steps of one search, so
// that a stock at most doubles the wait. The search is the long job, and gets most of them. The
// lengths get what's left, about a tenth or more, since no pattern is listed without them.
const tenths_for_checking = 1
const tenths_for_searching = 8

// Returns the patterns of `start` if the stock builds them all. Otherwise it searches for the best
// that it does.
pub fn find(start: Findings, question: Question, supply: Supply, steps: Int) -> Buildable {
  proved require answers(start.best, question)

  claim answers(result.findings.best, question)
  claim builds_each(supply, result.findings.best, result.lengths)

  var checking = Effort(steps / 10 * tenths_for_checking)
  known = start.best.filter(found => is_known_to_build(supply, found, edit checking))

  // If the stock builds the whole list, there's no need to look further. That also keeps the
  // lacings as they are where the first search stopped early, and a second might stop elsewhere.
  builds_all = known.size == start.best.size
  search_steps = if builds_all { 0 } else { steps / 10 * tenths_for_searching }
  findings = if builds_all {
    copy start
  } else {
    search.find(question, search_steps, supply, known)
  }

  lengths = choose_lengths(findings.best, supply, steps - search_steps - checking.spent)
  Buildable { findings: cut_short(findings, lengths.size), lengths }
}

fn is_known_to_build(supply: Supply, found: Found, edit effort: Effort) -> Bool {
  pattern = found.pattern
  supply.can_build(
    pattern.mounting.wheel,
    pattern.repeats,
    search.first_sector(pattern),
    edit effort,
  )
}

// Returns each pattern's lengths, as far down the list as the steps last.
fn choose_lengths(best: [Found], supply: Supply, steps: Int) -> List<List<Millimetres>> {
  claim result.size <= best.size
  claim every at, lengths in result { builds(supply, best[at].pattern, lengths) }

  var all = List<List<Millimetres>>(), effort = Effort(steps)
  for found in best {
    chosen = kit.choose(supply, found.pattern, edit effort) catch _ { break }
    all.push(chosen else panic("the search only lists what can be built"))
  }

  all
}

// Keeps the first patterns, and owns up to losing the rest. All have the same number of spokes.
fn cut_short(findings: Findings, size: Int) -> Findings {
  missed: Missed = if size == findings.best.size {
    findings.missed
  } else if size == 0 or findings.missed == :more_spokes {
    :more_spokes
  } else {
    :more_even
  }

  Findings { best: copy findings.best[..size], missed }
}
