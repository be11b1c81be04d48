// The command line, and the exit codes.
import cli
import io
import system
import ./answer { find }
import ./command_line { uses_of }
import ./hole_list { HoleList, list_form }
import ./offset { Offset, expected_form }
import ./pattern { Limits }
import ./question { Question }
import ./report
import ./search
import ./sizes { DistancesInRange, Erd, SizePair, Sizes, cut_decimal_comma, fits_in_rim }
import ./stock { BadLine, Stock, Tolerance }
import ./supply { Supply }
import ./turn { Turn }
import ./verdict
import ./wheel { Hole, HubHoles, RimHoles, Wheel }

// At half a turn a spoke would pass through the axle, and lean neither way.
type SpokeAngle = Turn where not Turn(1, 2).is_at_most(it), "must be less than half a turn"
type PatternCount = Int where 1 <= it <= 100

// Finds repeating spoke patterns for a hub and a rim whose hole counts differ.
// Write an ANGLE in degrees (22.5deg) or as a fraction of a turn (1/16). A spoke's angle
// is the one at the axle, between its hub hole and its rim hole: 0 is radial, and
// three-cross on 36 holes is 60. A spoke's angle may leave out deg, but the offset needs
// its unit unless it's 0. The offset is an angle, and not a distance in millimetres.
// A SIZE is in millimetres, with one decimal at most (44.5 or 44.5mm). For spoke lengths,
// give --erd, --flange-diameter and --flange-distance together. The last two take one
// size for both flanges, or LEFT,RIGHT. A distance like 32,5 could be either, so it's
// refused: write 32.5 or 32mm,5mm.
// With the sizes, --stock lists only the patterns that your spokes can build. Each line
// of its FILE has a length and a count (250.5 12). Blank lines and lines that start
// with # are skipped.
// A LIST is rim hole numbers with commas between them (8,2), counting from 1 as the lacing
// table does. A second --broken adds to the first, and a second --stock is refused. If
// any other option is repeated, its last value counts.
data Options {
  hub: HubHoles,  // holes in the hub, on both flanges together
  rim: RimHoles,  // holes in the rim, without the valve's
  // how far the right flange's holes are clockwise from the left's (default: halfway)
  offset: Offset?,
  staggered: Bool,                     // the rim's holes are drilled toward each flange in turn
  broken: List<HoleList>,              // rim holes that can't take a spoke
  min_angle: SpokeAngle,               // the smallest spoke angle to accept
  max_angle: SpokeAngle,               // the largest spoke angle to accept
  patterns: PatternCount = 3,          // the most patterns to print
  erd: Erd?,                           // the effective rim diameter (100 to 1000)
  flange_diameter: SizePair?,          // through the holes' centres (10 up to the ERD less 50)
  flange_distance: DistancesInRange?,  // from the rim's centre line (0 to 200)
  stock: Text?,                        // the spokes on the shelf, all in one file
  // how far a stock length may be from a group's (0 to 5) (1 by default)
  tolerance: Tolerance?,
}
  where is_within_spacing(offset, hub),
    "--offset must be an angle, and less than the one between a flange's holes",
    min_angle.is_at_most(max_angle), "--min-angle is above --max-angle",
    not staggered or rim % 2 == 0, "a --staggered rim has an even number of holes",
    broken.all(list => list.numbers.all(number => number <= rim)),
    "--broken has a number that's above the rim's count",
    is_within_rim(flange_diameter, erd),
    "--flange-diameter must be from 10 mm up to the ERD less 50"

Options is cli.Cli {
  hub as "--hub HOLES",
  rim as "--rim HOLES",
  offset as "--offset ANGLE",
  broken as "--broken LIST",
  min_angle as "--min-angle ANGLE",
  max_angle as "--max-angle ANGLE",
  patterns as "--patterns N",
  erd as "--erd SIZE",
  flange_diameter as "--flange-diameter SIZE",
  flange_distance as "--flange-distance SIZE",
  stock as "--stock FILE",
  tolerance as "--tolerance SIZE"
}

// Every hub has a right hole within this angle of a left one, so a larger offset is a mistake.
fn is_within_spacing(offset: Offset?, hub: HubHoles) -> Bool {
  given = offset?.angle else return true
  i128(given.numerator) * (hub / 2) < given.denominator
}

fn is_within_rim(diameter: SizePair?, erd: Erd?) -> Bool {
  fits_in_rim(diameter else return true, erd else return true)
}

// Lists the options that are left out, although one that was given needs them.
fn Options.missing(self) -> List<Text> {
  needs_stock = @stock is not none or @tolerance is not none
  needs_sizes =
    needs_stock or @erd is not none or @flange_diameter is not none or @flange_distance is not none
  var names = List<Text>()
  if needs_sizes and @erd is none { names.push("--erd") }
  if needs_sizes and @flange_diameter is none { names.push("--flange-diameter") }
  if needs_sizes and @flange_distance is none { names.push("--flange-distance") }
  if needs_stock and @stock is none { names.push("--stock") }
  names
}

fn Options.sizes(self) -> Sizes? {
  Sizes {
    erd: try @erd,
    flange_diameter: try @flange_diameter,
    flange_distance: try @flange_distance,
  }
}

// Reads the stock file, if one was given.
fn Options.supply(self, arguments: [system.Setting]) -> Supply? {
  // Only an argument itself can be a path, and `cli.parse` returns a copy. `cli.read` would keep
  // it, but can print, which only `print` may do.
  given = try uses_of("--stock", arguments).first()
  sizes = @sizes() else panic("--stock is refused without the sizes")

  // A comment may be in any encoding, and a stray byte elsewhere makes a bad line.
  text = io.read("{given.value}", max_bytes: stock.max_file_bytes).utf8_lossy()
  Supply { sizes, stock: Stock(text, @tolerance else stock.default_tolerance) }
}

fn Options.wheel(self) -> Wheel {
  // The wheel has the offset that was given, or else its flanges' holes are halfway apart.
  claim if @offset is some(given) {
    result.offset == given.angle
  } else {
    result.offset.numerator * @hub == result.offset.denominator
  }

  // Its broken holes are just the ones that were named.
  claim every list in @broken {
    every number in list.numbers { result.broken.any(hole => hole + 1 == number) }
  }

  claim every hole in result.broken {
    any list in @broken { list.numbers.has(hole + 1) }
  }

  var broken = List<Hole>()
  for list in @broken {
    for number in list.numbers { broken.push_unique(number - 1) }
  }

  Wheel {
    hub_holes: @hub,
    rim_holes: @rim,
    offset: @offset?.angle else Turn(1, @hub),
    is_staggered: @staggered,
    broken,
  }
}

// Nobody compares more patterns than this, and a longer list can take minutes and gigabytes.
claim before search.find(question: question) { question.wanted <= 100 }
claim before report.patterns(answer: answer) { answer.findings.best.size <= 100 }

// No listed pattern puts a spoke in a hole that the options say is broken.
claim before report.patterns(wheel: wheel) { Options.wheel returned wheel }

claim before report.patterns(wheel: wheel, answer: answer) {
  every found in answer.findings.best {
    every spoke in found.pattern.spokes { not wheel.broken.has(spoke.rim_hole) }
  }
}

// Nothing is printed in any other way, so lost output always gets its exit code.
claim never uses Console except [print]
claim never uses Stdout except [print]

// Returns the exit code.
fn print(text: Str) -> u8 {
  claim if result == 0 { io.with_stdout returned _ } else { result == 3 }

  io.with_stdout(add => add(text)) catch e {
    return io.report(3, "lace: the output is incomplete: {e}")
  }

  0
}

// Whether a word that `is_stray` follows the option's value, as in `--offset 25 mm`.
fn has_loose_word(arguments: [system.Setting], option: Literal, is_stray: fn(Str) -> Bool) -> Bool {
  uses_of(option, arguments)
    .any(use => arguments.get(use.position + 1) is some(next) and is_stray(next))
}

// If the mistake is a flange distance that could be one size or two, says how to write each.
fn decimal_comma_advice(stop: cli.Error, arguments: [system.Setting]) -> Text? {
  if stop.reason is not :invalid or stop.name.unquoted() != "--flange-distance" { return none }
  distances = uses_of("--flange-distance", arguments)
  given = try distances.first_where(use => use.position == stop.position)
  (whole, decimal) = try cut_decimal_comma(given.value)
  "write {whole}.{decimal} for both flanges, or {whole}mm,{decimal}mm for left and right"
}

// Answers a command line that asks for help or has a mistake, and returns the exit code.
fn explain(stop: cli.Error, arguments: [system.Setting]) -> u8 {
  if stop.reason is :help { return print(stop.help.map(line => "{line}\n").join("")) }

  has_operand = stop.reason is :no_operands
  mistake: LogLine = if has_operand
      and has_loose_word(arguments, "--offset", word => word is "mm" | "deg") {
    "--offset {system.unquoted_line(expected_form)}"
  } else if has_operand
      and has_loose_word(arguments, "--broken", word => not word.starts_with("--")) {
    "--broken {system.unquoted_line(list_form)}"
  } else if stop.reason is :invalid and stop.name.unquoted() == "--patterns" {
    // A message on the type would be left out for a number that is too large for an Int.
    "--patterns: must be at least 1 and at most 100"
  } else if decimal_comma_advice(stop, arguments) is some(advice) {
    "--flange-distance could be one size or two: {system.unquoted_line(advice)}"
  } else {
    stop.text()
  }

  refuse(mistake)
}

fn refuse(mistake: LogLine) -> u8 { io.report(2, "lace: {mistake} (see --help)") }

pub fn main() -> u8 {
  arguments = Env.args()
  words = arguments.map(argument => argument[..])
  options = cli.parse<Options>("lace", words) catch e { return explain(e, arguments) }

  // The parser keeps only the last one. A List would keep them all, but the help would then say
  // that the option can be repeated.
  if uses_of("--stock", arguments).size > 1 {
    return refuse("--stock can be given only once: put all the stock in one file")
  }

  missing = options.missing()
  if not missing.is_empty() {
    return refuse("the options given also need {system.unquoted_line(missing.join(", "))}")
  }

  supply = options.supply(arguments) catch e {
    return match e {
      io.Error { reason: :too_large, .. } => refuse(
        "--stock: the file is over {system.unquoted_line(stock.max_file_bytes.with_commas())} bytes"
      )
      io.Error(unreadable) => refuse("--stock: {unreadable}")
      BadLine { number } => refuse(
        "--stock: line {number} must be a length ({stock.shortest} to {stock.longest} mm, with one decimal at most), blanks, and a count (0 to {stock.max_count})"
      )
    }
  }

  wheel = options.wheel()
  limits = Limits { least: options.min_angle, most: options.max_angle }
  question = Question { wheel, limits, wanted: options.patterns }
  answer = find(question, supply, search.usual_effort(wheel))
  if verdict.refusal(wheel, answer) is some(refusal) {
    return io.report(1, "lace: {system.unquoted_line(report.why_none(wheel, limits, refusal))}")
  }

  print(report.patterns(wheel, limits, answer, options.sizes()))
}
