// The command line's options, and the wheel and the stock that they describe.
import cli
import system { Setting }
import ./command_line { uses_of }
import ./hole_list { HoleList }
import ./mistakes { Mistake, diagnose }
import ./offset { Offset }
import ./pattern { Limits }
import ./question { Question, max_patterns }
import ./sizes { DistancesInRange, Erd, SizePair, Sizes, fits_in_rim }
import ./stock { Tolerance, default_tolerance }
import ./stock_file
import ./supply { Supply }
import ./turn { Turn }
import ./wheel { Hole, HubHoles, RimHoles, Wheel }

// At half a turn a spoke would pass through the axle, and lean neither way.
type SpokeAngle = Turn where not Turn(1, 2).is_at_most(it), "must be less than half a turn"
type PatternCount = Int where 1 <= it <= max_patterns

// Finds repeating spoke patterns for a hub and a rim whose hole counts differ.
// Write an ANGLE in degrees (22.5deg) or as a fraction of a turn (1/16). A spoke's angle
// is the one at the axle, between its hub hole and its rim hole: 0 is radial, and
// three-cross on 36 holes is 60. A spoke's angle may leave out deg, but the offset needs
// its unit unless it's 0. The offset is an angle, and not a distance in millimetres.
// A SIZE is in millimetres, with one decimal at most (44.5 or 44.5mm). For spoke lengths,
// give --erd, --flange-diameter and --flange-distance together. The last two take one
// size for both flanges, or LEFT,RIGHT. A distance like 32,5 could be either, so it's
// refused: write 32.5 or 32mm,5mm.
// With the sizes, --stock lists only the patterns that your spokes can build. Each line
// of its FILE has a length and a count (250.5 12). Blank lines and lines that start
// with # are skipped.
// A LIST is rim hole numbers with commas between them (8,2), counting from 1 as the lacing
// table does. A second --broken adds to the first, and a second --stock is refused. If
// any other option is repeated, its last value counts.
pub data Options {
  hub: HubHoles,  // holes in the hub, on both flanges together
  rim: RimHoles,  // holes in the rim, without the valve's
  // how far the right flange's holes are clockwise from the left's (default: halfway)
  offset: Offset?,
  staggered: Bool,                     // the rim's holes are drilled toward each flange in turn
  broken: List<HoleList>,              // rim holes that can't take a spoke
  min_angle: SpokeAngle,               // the smallest spoke angle to accept
  max_angle: SpokeAngle,               // the largest spoke angle to accept
  patterns: PatternCount = 3,          // the most patterns to print
  erd: Erd?,                           // the effective rim diameter (100 to 1000)
  flange_diameter: SizePair?,          // through the holes' centres (10 up to the ERD less 50)
  flange_distance: DistancesInRange?,  // from the rim's centre line (0 to 200)
  stock: Text?,                        // the spokes on the shelf, all in one file
  // how far a stock length may be from a group's (0 to 5) (1 by default)
  tolerance: Tolerance?,
}
  where is_within_spacing(offset, hub),
    "--offset must be an angle, and less than the one between a flange's holes",
    min_angle.is_at_most(max_angle), "--min-angle is above --max-angle",
    not staggered or rim % 2 == 0, "a --staggered rim has an even number of holes",
    broken.all(list => list.numbers.all(number => number <= rim)),
    "--broken has a number that's above the rim's count",
    is_within_rim(flange_diameter, erd),
    "--flange-diameter must be from 10 mm up to the ERD less 50"

Options is cli.Cli {
  hub as "--hub HOLES",
  rim as "--rim HOLES",
  offset as "--offset ANGLE",
  broken as "--broken LIST",
  min_angle as "--min-angle ANGLE",
  max_angle as "--max-angle ANGLE",
  patterns as "--patterns N",
  erd as "--erd SIZE",
  flange_diameter as "--flange-diameter SIZE",
  flange_distance as "--flange-distance SIZE",
  stock as "--stock FILE",
  tolerance as "--tolerance SIZE"
}

// Every hub has a right hole within this angle of a left one, so a larger offset is a mistake.
fn is_within_spacing(offset: Offset?, hub: HubHoles) -> Bool {
  given = offset?.angle else return true
  i128(given.numerator) * (hub / 2) < given.denominator
}

fn is_within_rim(diameter: SizePair?, erd: Erd?) -> Bool {
  fits_in_rim(diameter else return true, erd else return true)
}

pub data HelpRequest { text: Text }

// Fails with a HelpRequest or a Mistake. `cli.read` would print those itself, and lost output would
// then not get its exit code.
pub fn Options.read(arguments: [Setting]) -> Options {
  options = cli.parse<Options>("lace", arguments.map(argument => argument[..])) catch stop {
    if stop.reason is :help {
      fail HelpRequest { text: stop.help.map(line => "{line}\n").join("") }
    }

    fail diagnose(stop, arguments)
  }

  // The parser keeps only the last one. A List would keep them all, but the help would then say
  // that the option can be repeated.
  if uses_of("--stock", arguments).size > 1 { fail Mistake.second_stock }

  missing = options.missing()
  if not missing.is_empty() { fail Mistake.missing_options(missing) }
  options
}

// Lists the options that are left out, although one that was given needs them.
fn Options.missing(self) -> List<Text> {
  needs_stock = @stock is not none or @tolerance is not none
  needs_sizes =
    needs_stock or @erd is not none or @flange_diameter is not none or @flange_distance is not none
  var names = List<Text>()
  if needs_sizes and @erd is none { names.push("--erd") }
  if needs_sizes and @flange_diameter is none { names.push("--flange-diameter") }
  if needs_sizes and @flange_distance is none { names.push("--flange-distance") }
  if needs_stock and @stock is none { names.push("--stock") }
  names
}

pub fn Options.sizes(self) -> Sizes? {
  Sizes {
    erd: try @erd,
    flange_diameter: try @flange_diameter,
    flange_distance: try @flange_distance,
  }
}

// Reads the stock file, if one was given. Only an argument itself can be a path, and the field
// `stock` is a copy.
pub fn Options.supply(self, arguments: [Setting]) -> Supply? {
  file = try uses_of("--stock", arguments).first()
  sizes = @sizes() else panic("--stock is refused without the sizes")
  Supply { sizes, stock: stock_file.read("{file.value}", @tolerance else default_tolerance) }
}

pub fn Options.question(self) -> Question {
  Question {
    wheel: @wheel(),
    limits: Limits { least: @min_angle, most: @max_angle },
    wanted: @patterns,
  }
}

pub fn Options.wheel(self) -> Wheel {
  // The wheel has the offset that was given, or else its flanges' holes are halfway apart.
  claim if @offset is some(given) {
    result.offset == given.angle
  } else {
    result.offset.numerator * @hub == result.offset.denominator
  }

  // Its broken holes are just the ones that were named.
  claim every list in @broken {
    every number in list.numbers { result.broken.any(hole => hole + 1 == number) }
  }

  claim every hole in result.broken {
    any list in @broken { list.numbers.has(hole + 1) }
  }

  var broken = List<Hole>()
  for list in @broken {
    for number in list.numbers { broken.push_unique(number - 1) }
  }

  Wheel {
    hub_holes: @hub,
    rim_holes: @rim,
    offset: @offset?.angle else Turn(1, @hub),
    is_staggered: @staggered,
    broken,
  }
}
