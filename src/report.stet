// Words the answer: the patterns that were found, or why there are none.
import unicode
import ./answer { Answer }
import ./kit
import ./millimetres { Millimetres }
import ./notes { notes_on }
import ./pattern { Limits, Pattern }
import ./question { Found }
import ./sizes { Sizes }
import ./tables
import ./verdict { Cause, Refusal, Warning, warnings }
import ./wheel { Wheel }

const caution = """
  These patterns are geometry only. Their strength and their spokes' clearance are
  unknown: assess a wheel yourself before anyone rides on it.

  """

const key = """
  Gap          the most empty rim holes in a row
  Same flange  spokes that go to the same flange as the one before them on the rim
  Same lean    spokes that lean the same way as the one before them on their flange
  Crosses      the cross number to give a spoke calculator, with the hub's hole count
  ~            rounded (a fraction of a turn is always exact)

  Look at the wheel from its right side, and number all holes clockwise. Any left hub
  hole can be hole 1, and right hub hole 1 is the flange offset clockwise from it.
  A spoke leans forward if its rim hole is clockwise from its hub hole.

  """

const advice = "Narrower angle limits may find more."

pub fn patterns(wheel: Wheel, limits: Limits, answer: Answer, sizes: Sizes? = none) -> Text {
  var heading = question_lines(wheel, limits)
  if sizes is some(given) { heading.add(size_lines(given)) }
  if answer.stock is some(stock) { heading.add("Stock tolerance:  {stock.tolerance} mm\n") }

  var sections: List<Text> = [heading, caution]
  for warning in warnings(answer) { sections.push("{warning_text(warning)}\n") }
  sections.push(comparison(answer.findings.best))
  sections.push(key)
  for index, found in answer.findings.best {
    lengths = answer.stock.map(stock => stock.lengths[index])
    sections.push(details(index + 1, found.pattern, sizes, lengths))
  }

  sections.join("\n")
}

fn warning_text(warning: Warning) -> Text {
  ending = "has more spokes, but the search stopped early and may have missed a more even one."
  match warning {
    :may_have_missed_spokes =>
      "The search stopped early, and may have missed a pattern with more spokes. {advice}"
    :may_have_missed_evenness => "No pattern {ending}"
    :may_have_missed_evenness_from_stock => "No pattern that the stock can build {ending}"
    :stock_costs_spokes(spokes) => without_stock(spokes)
  }
}

fn without_stock(spokes: Int) -> Text { "Without --stock, this wheel takes {spokes} spokes." }

fn question_lines(wheel: Wheel, limits: Limits) -> Text {
  drilling = if wheel.is_staggered {
    "staggered (hole 1 has to face left)"
  } else {
    "centre-drilled (if they face left and right, use --staggered)"
  }

  broken: Text = if wheel.broken.is_empty() {
    ""
  } else {
    "\nBroken holes:     {tables.format_holes(wheel.broken.sorted())}"
  }

  """
    Hub:              {wheel.hub_holes} holes, {wheel.flange_holes()} on each flange
    Rim:              {wheel.rim_holes} holes, {drilling}{broken}
    Flange offset:    {wheel.offset.describe()}
    Spoke angles:     {limits.least.describe()} to {limits.most.describe()}
    Shared symmetry:  {wheel.symmetry()}-fold

    """
}

fn size_lines(sizes: Sizes) -> Text {
  """
    ERD:              {sizes.erd} mm
    Flange diameter:  {sizes.flange_diameter.describe()}
    Flange distance:  {sizes.flange_distance.pair.describe()}

    """
}

fn comparison(best: [Found]) -> Text {
  var rows: List<List<Text>> = [
    ["Pattern", "Spokes", "Repeats", "Groups", "Gap", "Same flange", "Same lean", "Degrees"],
  ]
  for index, Found { pattern, score } in best {
    rows.push([
      "{index + 1}",
      "{pattern.spokes.size}",
      "{pattern.repeats}",
      "{tables.groups(pattern).size}",
      "{score.longest_gap}",
      "{score.same_flange}",
      "{score.same_lean}",
      degree_range(pattern),
    ])
  }

  unicode.format_table(rows, [:right, :right, :right, :right, :right, :right, :right, :left])
}

fn degree_range(pattern: Pattern) -> Text {
  sizes = pattern.spokes.map(spoke => pattern.mounting.angle(spoke).abs()).sorted()
  least = pattern.mounting.wheel.turn(sizes[0])
  most = pattern.mounting.wheel.turn(sizes[sizes.size - 1])
  if least == most { least.degrees() } else { "{least.degrees()} to {most.degrees()}" }
}

fn details(
  number: Int,
  pattern: Pattern,
  sizes: Sizes?,
  stock_lengths: List<Millimetres>?,
) -> Text {
  wheel = pattern.mounting.wheel
  sector = "every {wheel.rim_holes / pattern.repeats} rim holes"
  var text = """
    Pattern {number}: {pattern.spokes.size} spokes, repeating {pattern.repeats} times ({sector})
    {hub_position(pattern)}
    Empty left hub holes:  {tables.empty_hub_holes(pattern, :left)}
    Empty right hub holes: {tables.empty_hub_holes(pattern, :right)}

    """
  if stock_lengths is some(lengths) {
    text.add("Take from stock: {kit.picking_list(pattern, lengths)}\n")
  }

  for note in notes_on(pattern) { text.add("Note: {note}\n") }
  "{text}\n{tables.group_table(pattern, sizes, stock_lengths)}\n{tables.lacing_table(pattern)}"
}

fn hub_position(pattern: Pattern) -> Text {
  twist = pattern.mounting.wheel.turn(pattern.mounting.left)
  place = if twist.numerator == 0 { "in line with" } else { "{twist.describe()} clockwise from" }
  "Once laced, left hub hole 1 is {place} rim hole 1."
}

pub fn why_none(wheel: Wheel, limits: Limits, refusal: Refusal) -> Text {
  match refusal {
    :cannot_repeat =>
      "no pattern can repeat, because {hole_counts(wheel)} have no common divisor above 1"
    :cannot_balance => {
      step = wheel.offset_step().describe()
      "no pattern can balance both flanges, because the offset isn't a multiple of {step}"
    }
    :none_found(cause) => cause_text(cause, limits)
    :none_around_broken_holes(cause) =>
      "with the broken holes left empty, {cause_text(cause, limits)}"
  }
}

fn hole_counts(wheel: Wheel) -> Text {
  rim = if wheel.is_staggered {
    "the rim's on each side ({wheel.rim_holes / 2})"
  } else {
    "the rim's ({wheel.rim_holes})"
  }

  "a flange's hole count ({wheel.flange_holes()}) and {rim}"
}

fn cause_text(cause: Cause, limits: Limits) -> Text {
  stopped = "the search stopped early, before it had found a pattern"
  match cause {
    :limits =>
      "no pattern has all its spokes from {limits.least.describe()} to {limits.most.describe()}"
    :stopped_early => "{stopped}. {advice}"
    :stock(spokes) => "no pattern can be built from this stock. {without_stock(spokes)}"
    :stopped_early_with_stock(spokes) =>
      "{stopped} for this stock. {without_stock(spokes)} {advice}"
  }
}
