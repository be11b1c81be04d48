// The rules that every pattern keeps. A Pattern can only be made here, and only Patterns are
// printed, so a slip in the search can't reach the mechanic.
import ./turn { Turn }
import ./wheel { Flange, Mounting, Spoke, Wheel }

// The spoke angles that the mechanic accepts, whichever way a spoke leans. Both ends are included.
pub data Limits { least: Turn, most: Turn }

pub fn Limits.allows(self, mounting: Mounting, spoke: Spoke) -> Bool {
  claim result == is_within(self, mounting.angle(spoke).abs(), mounting.wheel.ticks_per_turn())

  angle = mounting.wheel.turn(mounting.angle(spoke))
  @least.is_at_most(angle) and angle.is_at_most(@most)
}

spec fn is_within(limits: Limits, ticks: Int, whole: Int) -> Bool {
  limits.least.numerator * whole <= ticks * limits.least.denominator
    and ticks * limits.most.denominator <= limits.most.numerator * whole
}

// The spokes of a whole wheel.
pub type Pattern {
  pub readonly mounting: Mounting,
  pub readonly limits: Limits,
  pub readonly repeats: Int,
  pub readonly spokes: List<Spoke>,
}
  // Every spoke joins holes that exist.
  claim every spoke in @spokes {
    2 * spoke.hub_hole < @mounting.wheel.hub_holes and spoke.rim_hole < @mounting.wheel.rim_holes
  }
  // On a staggered rim, every spoke goes to the flange that its hole is drilled toward.
  claim if @mounting.wheel.is_staggered {
    every spoke in @spokes {
      spoke.rim_hole % 2 == if spoke.flange == :left { 0 } else { 1 }
    }
  }
  // No spoke is in a broken hole.
  claim every spoke in @spokes { not @mounting.wheel.broken.has(spoke.rim_hole) }
  // No hole takes two spokes.
  claim every spoke in @spokes {
    @spokes.count(other => other.rim_hole == spoke.rim_hole) == 1
      and @spokes.count(other => other.flange == spoke.flange and other.hub_hole == spoke.hub_hole)
        == 1
  }
  // The wheel is two or more equal sectors, and turning it by one takes each spoke to another.
  claim @repeats >= 2
    and @mounting.wheel.flange_holes() % @repeats == 0
    and @mounting.wheel.rim_holes % @repeats == 0
    and every spoke in @spokes { @spokes.has(@mounting.wheel.next_sector(spoke, @repeats)) }
  // On each flange, as many spokes lean backward at an angle as lean forward at it.
  claim every spoke in @spokes {
    count_at(@mounting, @spokes, spoke.flange, @mounting.angle(spoke))
      == count_at(@mounting, @spokes, spoke.flange, -@mounting.angle(spoke))
  }
  // No spoke is outside the mechanic's limits.
  claim every spoke in @spokes {
    is_within(@limits, @mounting.angle(spoke).abs(), @mounting.wheel.ticks_per_turn())
  }
  // Both flanges have spokes, and the same number.
  claim 0
    < @spokes.count(spoke => spoke.flange == :left)
    == @spokes.count(spoke => spoke.flange == :right)

spec fn count_at(mounting: Mounting, spokes: [Spoke], flange: Flange, angle: Int) -> Int {
  spokes.count(spoke => spoke.flange == flange and mounting.angle(spoke) == angle)
}

pub type Fault =
  | no_such_hole
  | wrong_side
  | broken_hole
  | shared_hole
  | not_repeating
  | unbalanced
  | outside_limits
  | unequal_flanges

// Fails with the first rule that the spokes break.
pub fn Pattern.new(
  mounting: Mounting,
  limits: Limits,
  repeats: Int,
  take spokes: List<Spoke>,
) -> Pattern {
  claim if succeeds {
    result.mounting == mounting
      and result.limits == limits
      and result.repeats == repeats
      and result.spokes == old spokes
  }

  if not spokes.all(spoke => mounting.wheel.has_holes_for(spoke)) { fail Fault.no_such_hole }
  if not spokes.all(spoke => mounting.wheel.is_drilled_for(spoke)) { fail Fault.wrong_side }
  if not mounting.wheel.spares_broken(spokes) { fail Fault.broken_hole }
  if not spokes.all(spoke => has_own_holes(spoke, spokes)) { fail Fault.shared_hole }
  if not is_repeating(mounting.wheel, repeats, spokes) { fail Fault.not_repeating }
  if not spokes.all(spoke => is_matched(mounting, spoke, spokes)) { fail Fault.unbalanced }
  if not spokes.all(spoke => limits.allows(mounting, spoke)) { fail Fault.outside_limits }
  if not has_equal_flanges(spokes) { fail Fault.unequal_flanges }

  Pattern { mounting, limits, repeats, spokes }
}

fn has_own_holes(spoke: Spoke, spokes: [Spoke]) -> Bool {
  at_rim = spokes.count(other => other.rim_hole == spoke.rim_hole)
  at_hub = spokes.count(other => other.flange == spoke.flange and other.hub_hole == spoke.hub_hole)
  at_rim == 1 and at_hub == 1
}

fn is_repeating(wheel: Wheel, repeats: Int, spokes: [Spoke]) -> Bool {
  repeats >= 2
    and wheel.flange_holes() % repeats == 0
    and wheel.rim_holes % repeats == 0
    and spokes.all(spoke => spokes.has(wheel.next_sector(spoke, repeats)))
}

fn is_matched(mounting: Mounting, spoke: Spoke, spokes: [Spoke]) -> Bool {
  angle = mounting.angle(spoke)
  alike = spokes.count(other => other.flange == spoke.flange and mounting.angle(other) == angle)
  opposite = spokes.count(other => other.flange == spoke.flange and mounting.angle(other) == -angle)
  alike == opposite
}

fn has_equal_flanges(spokes: [Spoke]) -> Bool {
  0 < spokes.count(spoke => spoke.flange == :left) == spokes.count(spoke => spoke.flange == :right)
}
