// The command line, and the exit codes.
import cli
import io
import ./turn { Turn }
import ./wheel { HubHoles, RimHoles, Wheel }

// Finds repeating spoke patterns for a hub and a rim whose hole counts differ.
// Write an ANGLE in degrees (22.5) or as a fraction of a turn (1/16).
data Options {
  hub: HubHoles,  // holes in the hub, on both flanges together
  rim: RimHoles,  // holes in the rim, without the valve's
  offset: Turn?,  // how far the right flange's holes are ahead of the left's (default: halfway)
}
  where is_within_spacing(offset, hub),
    "--offset must be an angle, and less than the one between a flange's holes"

Options is cli.Cli {
  hub as "--hub HOLES", rim as "--rim HOLES", offset as "--offset ANGLE"
}

// A larger offset is probably a distance in millimetres, which would give a wrong pattern.
fn is_within_spacing(offset: Turn?, hub: HubHoles) -> Bool {
  given = offset else return true
  i128(given.numerator) * (hub / 2) < given.denominator
}

fn Options.wheel(self) -> Wheel {
  Wheel { hub_holes: @hub, rim_holes: @rim, offset: @offset else Turn(1, @hub) }
}

fn main() -> u8 {
  options = cli.read<Options>("lace") catch e { return cli.report(e) }
  text = "Shared symmetry: {options.wheel().symmetry()}-fold\n"
  io.with_stdout(add => add(text)) catch e {
    return io.report(3, "lace: the output is incomplete: {e}")
  }

  0
}
