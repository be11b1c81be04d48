// The command line, and the exit codes.
import cli
import io
import system
import ./offset { Offset }
import ./pattern { Limits }
import ./report
import ./search
import ./turn { Turn }
import ./wheel { HubHoles, RimHoles, Wheel }

// At half a turn a spoke would pass through the axle, and lean neither way.
type SpokeAngle = Turn where not Turn(1, 2).is_at_most(it), "must be less than half a turn"
type PatternCount = Int where it >= 1, "must be at least 1"

// Finds repeating spoke patterns for a hub and a rim whose hole counts differ.
// Write an ANGLE in degrees (22.5) or as a fraction of a turn (1/16). A spoke's angle
// is the one at the axle, between its hub hole and its rim hole: 0 is radial, and
// three-cross on 36 holes is 60.
data Options {
  hub: HubHoles,  // holes in the hub, on both flanges together
  rim: RimHoles,  // holes in the rim, without the valve's
  // how far the right flange's holes are clockwise from the left's (default: halfway)
  offset: Offset?,
  staggered: Bool,             // the rim's holes are drilled toward each flange in turn
  min_angle: SpokeAngle,       // the smallest spoke angle to accept
  max_angle: SpokeAngle,       // the largest spoke angle to accept
  patterns: PatternCount = 3,  // the most patterns to print
}
  where is_within_spacing(offset, hub),
    "--offset must be an angle, and less than the one between a flange's holes",
    min_angle.is_at_most(max_angle), "--min-angle is above --max-angle",
    not staggered or rim % 2 == 0, "a --staggered rim has an even number of holes"

Options is cli.Cli {
  hub as "--hub HOLES",
  rim as "--rim HOLES",
  offset as "--offset ANGLE",
  min_angle as "--min-angle ANGLE",
  max_angle as "--max-angle ANGLE",
  patterns as "--patterns N"
}

// A larger offset is probably a distance in millimetres, which would give a wrong pattern.
fn is_within_spacing(offset: Offset?, hub: HubHoles) -> Bool {
  given = offset?.angle else return true
  i128(given.numerator) * (hub / 2) < given.denominator
}

fn Options.wheel(self) -> Wheel {
  // The wheel has the offset that was given, or else its flanges' holes are halfway apart.
  claim if @offset is some(given) {
    result.offset == given.angle
  } else {
    result.offset.numerator * @hub == result.offset.denominator
  }

  Wheel {
    hub_holes: @hub,
    rim_holes: @rim,
    offset: @offset?.angle else Turn(1, @hub),
    is_staggered: @staggered,
  }
}

fn main() -> u8 {
  options = cli.read<Options>("lace") catch e { return cli.report(e) }
  wheel = options.wheel()
  limits = Limits { least: options.min_angle, most: options.max_angle }
  findings = search.find(wheel, limits, options.patterns)
  if findings.best.is_empty() {
    return io.report(1, "lace: {system.unquoted_line(report.why_none(wheel, limits, findings))}")
  }

  text = report.patterns(wheel, limits, findings)
  io.with_stdout(add => add(text)) catch e {
    return io.report(3, "lace: the output is incomplete: {e}")
  }

  0
}
