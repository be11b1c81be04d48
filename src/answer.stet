// Runs the searches that a question needs, and puts its answer together. There are four at most, in
// this order, and each but the first is skipped if a list that's known already will do:
//
//   1. An intact rim, with no stock. This one always runs.
//   2. The broken rim, with no stock, unless every pattern from 1 can be shifted to fit it.
//   3. An intact rim with the stock, unless that builds every pattern from 1.
//   4. The broken rim with the stock, unless that builds every pattern of the list that it starts
//      from. That's the one from 3 if it's finished and fits as it is, and otherwise the one from 2.
import ./buildable { Buildable, builds_each }
import ./millimetres { Millimetres }
import ./question { Findings, Missed, Question, answers }
import ./search
import ./sparing
import ./supply { Supply }

pub data Answer {
  findings: Findings,
  stock: StockUse?,
  has_none_if_intact: Bool,  // the same refusal would be given if no hole were broken
}

// What the patterns take from a stock, and how the same question is answered without one.
pub data StockUse {
  lengths: List<List<Millimetres>>,  // for each pattern, one for each group down its table
  tolerance: Millimetres,
  spokes_without: Int,
  missed_without: Missed,
}

// `steps` are for each of the searches.
pub fn find(question: Question, supply: Supply?, steps: Int) -> Answer {
  claim answers(result.findings.best, question)
  claim if supply is some(given) {
    result.stock is some(stock) and builds_each(given, result.findings.best, stock.lengths)
  }

  intact = search.find(question.intact(), steps)
  unstocked = Answer {
    findings: sparing.find(intact, question, steps),
    stock: none,
    has_none_if_intact: intact.rules_out_all(),
  }

  given = supply else return unstocked
  with_stock(unstocked, built_as_if_intact(intact, question, given, steps), question, given, steps)
}

// If the rim has broken holes, returns what the stock builds without them, so long as that search
// finishes and its list leaves them empty. Another search might pick other lacings that tie.
fn built_as_if_intact(
  intact: Findings,
  question: Question,
  supply: Supply,
  steps: Int,
) -> Findings? {
  proved require answers(intact.best, question.intact())

  claim if result is some(kept) { answers(kept.best, question) }

  if question.wheel.broken.is_empty() { return none }
  built = buildable.find(intact, question.intact(), supply, steps).findings
  if built.missed == :nothing { sparing.as_it_is(built, question) } else { none }
}

// Starts from the `preferred` list if there is one, and otherwise from the answer without a stock.
fn with_stock(
  unstocked: Answer,
  preferred: Findings?,
  question: Question,
  supply: Supply,
  steps: Int,
) -> Answer {
  proved require answers(unstocked.findings.best, question)
  proved require if preferred is some(start) { answers(start.best, question) }

  claim answers(result.findings.best, question)
  claim result.stock is some(stock) and builds_each(supply, result.findings.best, stock.lengths)

  Buildable { findings, lengths } =
    take buildable.find(preferred else unstocked.findings, question, supply, steps)
  stock = StockUse {
    lengths,
    tolerance: supply.stock.tolerance,
    spokes_without: unstocked.findings.most_spokes(),
    missed_without: unstocked.findings.missed,
  }

  // If there's no pattern even without the stock, the refusal is that answer's.
  has_none_if_intact = if unstocked.findings.best.is_empty() {
    unstocked.has_none_if_intact
  } else {
    preferred is some(start) and start.rules_out_all()
  }

  Answer { findings, stock, has_none_if_intact }
}
