// Decides what has to be said about an answer: why it has no pattern, or what its list may lack.
// report.stet has the words for each case.
import ./answer { Answer }
import ./wheel { Wheel }

pub type Refusal =
  | cannot_repeat
  | cannot_balance
  | none_found(Cause)
  | none_around_broken_holes(Cause)

// Why the searches found nothing. A number is the spokes that the wheel takes without the stock.
pub type Cause = limits | stopped_early | stock(Int) | stopped_early_with_stock(Int)

pub type Warning =
  | may_have_missed_spokes
  | may_have_missed_evenness             // no pattern has more spokes
  | may_have_missed_evenness_from_stock  // none that the stock can build has more
  | stock_costs_spokes(Int)              // the wheel takes this many without it

// Returns none if the answer has patterns.
pub fn refusal(wheel: Wheel, answer: Answer) -> Refusal? {
  if not answer.findings.best.is_empty() { return none }
  if wheel.repeat_counts().is_empty() { return :cannot_repeat }
  if wheel.mountings().is_empty() { return :cannot_balance }

  // The broken holes are only blamed if they may be the cause.
  if wheel.broken.is_empty() or answer.has_none_if_intact {
    :none_found(cause(answer))
  } else {
    :none_around_broken_holes(cause(answer))
  }
}

fn cause(answer: Answer) -> Cause {
  has_stopped = answer.findings.missed == :more_spokes

  // The stock is only blamed if the wheel takes spokes without it.
  if spokes_without_stock(answer) is some(spokes) {
    if has_stopped { :stopped_early_with_stock(spokes) } else { :stock(spokes) }
  } else if has_stopped or may_take_more_without_stock(answer) {
    :stopped_early
  } else {
    :limits
  }
}

// Lists the warnings on an answer that has patterns, in the order that they're printed.
pub fn warnings(answer: Answer) -> List<Warning> {
  // The search for what a stock can build says nothing of other patterns.
  early_stop: Warning? = match answer.findings.missed {
    :nothing => none
    :more_even if may_take_more_without_stock(answer) => :may_have_missed_evenness_from_stock
    :more_even => :may_have_missed_evenness
    :more_spokes => :may_have_missed_spokes
  }

  cost = spokes_without_stock(answer).map(spokes => Warning.stock_costs_spokes(spokes))
  [early_stop, cost].filter_map(warning => warning)
}

// The spokes that were found without the stock, if they're more than the answer has.
fn spokes_without_stock(answer: Answer) -> Int? {
  spokes = try answer.stock?.spokes_without
  if spokes > answer.findings.most_spokes() { spokes } else { none }
}

fn may_take_more_without_stock(answer: Answer) -> Bool {
  spokes_without_stock(answer) is not none or answer.stock?.missed_without == :more_spokes
}
