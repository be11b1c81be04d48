// A hub and a rim: the symmetry that they share, and the angle of a spoke between them.
//
// Holes are numbered from 0 in the forward direction, each flange on its own. Angles are counted in
// ticks, which are fine enough to keep every angle of a balanced pattern whole.
import ./turn { Turn }

// This is far beyond any real wheel, and keeps a slip of the finger from filling memory.
const max_holes = 1000

pub type HubHoles = Int
  where 2 <= it <= max_holes and it % 2 == 0, "must be an even number from 2 to 1000"

pub type RimHoles = Int where 1 <= it <= max_holes, "must be from 1 to 1000"
pub type Hole = Int where 0 <= it < max_holes

pub type Flange = left | right
pub data Spoke { flange: Flange, hub_hole: Hole, rim_hole: Hole }

// `offset` is how far the right flange's first hole is ahead of the left's. A staggered rim's holes
// are drilled toward each flange in turn, starting with the left. `broken` are the rim holes that
// can't take a spoke.
pub data Wheel {
  hub_holes: HubHoles,
  rim_holes: RimHoles,
  offset: Turn,
  is_staggered: Bool = false,
  broken: List<Hole> = [],
} where not is_staggered or rim_holes % 2 == 0

pub fn Wheel.flange_holes(self) -> Int {
  claim 2 * result == @hub_holes

  @hub_holes / 2
}

pub fn Wheel.intact(self) -> Wheel { Wheel { ..self, broken: [] } }

pub fn Wheel.ticks_per_turn(self) -> Int { @hub_holes * @rim_holes }

// A fraction of a turn, in ticks.
spec fn Wheel.ticks(self, numerator: Int, denominator: Int) -> Int {
  if denominator > 0 { numerator * @ticks_per_turn() / denominator } else { 0 }
}

// Whether two places are the same, apart from whole turns.
spec fn Wheel.is_same_place(self, a: Int, b: Int) -> Bool {
  (a - b).floor_mod(@ticks_per_turn()) == 0
}

// The size of an angle, whichever way it leans.
pub fn Wheel.turn(self, ticks: Int) -> Turn {
  claim result.numerator * @ticks_per_turn() == ticks.abs() * result.denominator

  Turn(ticks.abs(), @ticks_per_turn())
}

// The most sectors that the wheel can be cut into, so that all have the same holes.
pub fn Wheel.symmetry(self) -> Int { @flange_holes().gcd(@rim_holes / @rim_stride()) }

// How many holes apart the rim holes that one flange can use are.
fn Wheel.rim_stride(self) -> Int {
  if @is_staggered { 2 } else { 1 }
}

// Lists how many times a pattern might repeat, from the most down to 2. The smaller counts matter,
// since the smallest sector may have too few holes for a forward and a backward spoke.
pub fn Wheel.repeat_counts(self) -> List<Int> {
  symmetry = @symmetry()
  var counts = List<Int>()
  for count in reverse 2..=symmetry {
    if symmetry % count == 0 { counts.push(count) }
  }

  counts
}

pub fn Wheel.has_holes_for(self, spoke: Spoke) -> Bool {
  spoke.hub_hole < @flange_holes() and spoke.rim_hole < @rim_holes
}

pub fn Wheel.is_drilled_for(self, spoke: Spoke) -> Bool {
  not @is_staggered or (spoke.rim_hole % 2 == 0) == (spoke.flange == :left)
}

pub fn Wheel.spares_broken(self, spokes: [Spoke]) -> Bool {
  spokes.all(spoke => not @broken.has(spoke.rim_hole))
}

// Where the spoke lands if the wheel is turned forward by one of `repeats` equal sectors.
pub fn Wheel.next_sector(self, spoke: Spoke, repeats: Int) -> Spoke {
  require repeats > 0

  claim result.flange == spoke.flange and @has_holes_for(result)

  Spoke {
    flange: spoke.flange,
    hub_hole: (spoke.hub_hole + @flange_holes() / repeats) % @flange_holes(),
    rim_hole: (spoke.rim_hole + @rim_holes / repeats) % @rim_holes,
  }
}

// The angles that one flange offers are all two of these steps apart. They can only come in
// opposite pairs if each is a whole number of steps.
fn Wheel.step_ticks(self) -> Int { @symmetry() * @rim_stride() }

// Both flanges can be balanced only if the offset is a multiple of this.
pub fn Wheel.offset_step(self) -> Turn { @turn(@step_ticks()) }

// A wheel with its hub turned to one position in the rim. `left` and `right` are how many ticks
// each flange's first hole is ahead of the rim's.
pub type Mounting { pub readonly wheel: Wheel, pub readonly left: u32, pub readonly right: u32 }
  // The flanges are exactly the given offset apart.
  claim (@right - @left) * @wheel.offset.denominator
    == @wheel.offset.numerator * @wheel.ticks_per_turn()

// Lists the hub's positions at which both flanges offer angles in opposite pairs. Any other such
// position is one of these, shifted. There are none if the offset is between steps.
pub fn Wheel.mountings(self) -> List<Mounting> {
  claim every mounting in result { mounting.wheel == self }

  if @ticks_per_turn() % @offset.denominator != 0 { return [] }
  offset = @offset.numerator * (@ticks_per_turn() / @offset.denominator)
  step = @step_ticks()
  if offset % step != 0 { return [] }

  [
    Mounting { wheel: self, left: 0, right: u32(offset) },
    Mounting { wheel: self, left: u32(step), right: u32(step + offset) },
  ]
}

// To shift a lacing is to move all its spokes forward by some rim holes, and the hub with them.
// That keeps its angles and its score, so it only matters if holes are broken. This lists the
// shifts that are less than one of `sectors`, and that keep a staggered rim's sides.
pub fn Wheel.shifts(self, sectors: Int) -> List<Int> {
  if @broken.is_empty() { return [0] }
  List.filled_by(@rim_holes / sectors / @rim_stride(), index => index * @rim_stride())
}

// The hub's holes are renumbered, so that the first is still the next from the rim's first.
pub fn Mounting.shifted(self, shift: Int) -> Mounting {
  claim result.wheel == @wheel

  left = (@left + shift * @wheel.hub_holes) % (2 * @wheel.rim_holes)
  Mounting { wheel: @wheel, left: u32(left), right: u32(left + @right - @left) }
}

// The spoke's holes, as the shifted mounting numbers them.
pub fn Mounting.shifted_spoke(self, spoke: Spoke, shift: Int) -> Spoke {
  hub_shift = (@left + shift * @wheel.hub_holes) / (2 * @wheel.rim_holes)
  Spoke {
    flange: spoke.flange,
    hub_hole: (spoke.hub_hole + hub_shift) % @wheel.flange_holes(),
    rim_hole: (spoke.rim_hole + shift) % @wheel.rim_holes,
  }
}

// Shifts move a hub by an even number of steps, and can move it by any even number.
pub fn Mounting.is_shift_of(self, other: Mounting) -> Bool {
  @wheel == other.wheel and (Int(@left) - other.left) % (2 * @wheel.step_ticks()) == 0
}

// Where a spoke's ends are, in ticks from the rim's first hole. These go by evenly spaced holes and
// the offset as it was given. They check `lead`, so they mustn't share its arithmetic.
spec fn Mounting.rim_end(self, spoke: Spoke) -> Int {
  @wheel.ticks(spoke.rim_hole, @wheel.rim_holes)
}

spec fn Mounting.hub_end(self, spoke: Spoke) -> Int {
  offset = @wheel.ticks(@wheel.offset.numerator, @wheel.offset.denominator)
  along_flange = @wheel.ticks(spoke.hub_hole, @wheel.flange_holes())
  @left + along_flange + if spoke.flange == :right { offset } else { 0 }
}

// Ticks are fine enough that none of those fractions is rounded.
pub proof fn ends_are_exact(mounting: Mounting, hole: Hole) {
  claim is_whole_ticks(mounting.wheel, hole, mounting.wheel.rim_holes)
  claim is_whole_ticks(mounting.wheel, hole, mounting.wheel.flange_holes())
  claim is_whole_ticks(
    mounting.wheel, mounting.wheel.offset.numerator, mounting.wheel.offset.denominator,
  )
}

spec fn is_whole_ticks(wheel: Wheel, numerator: Int, denominator: Int) -> Bool {
  wheel.ticks(numerator, denominator) * denominator == numerator * wheel.ticks_per_turn()
}

fn Mounting.first_hole(self, flange: Flange) -> Int {
  match flange {
    :left => @left
    :right => @right
  }
}

// How many ticks the spoke's rim hole is ahead of its hub hole.
fn Mounting.lead(self, spoke: Spoke) -> Int {
  claim result == @rim_end(spoke) - @hub_end(spoke)

  // A turn has hub holes * rim holes ticks, so each part's spacing comes from the other's count.
  rim_end = spoke.rim_hole * @wheel.hub_holes
  hub_end = @first_hole(spoke.flange) + spoke.hub_hole * 2 * @wheel.rim_holes
  rim_end - hub_end
}

// The spoke's lead, taken the short way around. It's positive
// for a spoke that leans forward, and negative for one that leans backward.
pub fn Mounting.angle(self, spoke: Spoke) -> Int {
  // Turning forward from the hub hole by exactly this angle reaches the rim hole.
  claim @wheel.is_same_place(@hub_end(spoke) + result, @rim_end(spoke))

  // No other angle in this range does that.
  claim -@wheel.ticks_per_turn() < 2 * result <= @wheel.ticks_per_turn()

  whole = @wheel.ticks_per_turn()
  ahead = @lead(spoke).floor_mod(whole)
  if 2 * ahead > whole { ahead - whole } else { ahead }
}

// `next_sector` turns both ends of a spoke forward by exactly 1/repeats of a turn.
pub proof fn repeats_are_one_sector_on(mounting: Mounting, spoke: Spoke, repeats: Int) {
  require repeats > 0,
    mounting.wheel.flange_holes() % repeats == 0,
    mounting.wheel.rim_holes % repeats == 0

  spec wheel = mounting.wheel
  spec next = wheel.next_sector(spoke, repeats)
  spec sector = wheel.ticks(1, repeats)
  claim is_whole_ticks(wheel, 1, repeats)
  claim wheel.is_same_place(mounting.rim_end(spoke) + sector, mounting.rim_end(next))
  claim wheel.is_same_place(mounting.hub_end(spoke) + sector, mounting.hub_end(next))

  steps_around(wheel, spoke.rim_hole, wheel.rim_holes, wheel.hub_holes, repeats)
  steps_around(wheel, spoke.hub_hole, wheel.flange_holes(), 2 * wheel.rim_holes, repeats)
}

// The same, for one ring of holes that are `spacing` ticks apart.
proof fn steps_around(wheel: Wheel, hole: Hole, holes: Int, spacing: Int, repeats: Int) {
  require holes > 0, holes * spacing == wheel.ticks_per_turn(), repeats > 0, holes % repeats == 0

  spec next = (hole + holes / repeats) % holes
  claim is_whole_ticks(wheel, 1, repeats)
  claim wheel.is_same_place(
    wheel.ticks(hole, holes) + wheel.ticks(1, repeats),
    wheel.ticks(next, holes),
  )

  divides_exactly(wheel, hole, holes, spacing)
  divides_exactly(wheel, next, holes, spacing)
  divides_exactly(wheel, 1, repeats, holes / repeats * spacing)

  // Wrapping the hole's number around only drops whole turns.
  laps = (hole + holes / repeats) / holes
  prove (hole + holes / repeats - next) * spacing == laps * wheel.ticks_per_turn()
}

proof fn divides_exactly(wheel: Wheel, count: Int, parts: Int, size: Int) {
  require parts > 0, parts * size == wheel.ticks_per_turn()
  claim wheel.ticks(count, parts) == count * size

  prove count * wheel.ticks_per_turn() == (count * size) * parts
}

// A repeat is exact: turning a spoke by a sector doesn't change its angle, and so not its length.
pub proof fn repeats_keep_their_angle(mounting: Mounting, spoke: Spoke, repeats: Int) {
  require repeats > 0, mounting.wheel.has_holes_for(spoke)
  require mounting.wheel.flange_holes() % repeats == 0, mounting.wheel.rim_holes % repeats == 0
  claim mounting.angle(mounting.wheel.next_sector(spoke, repeats)) == mounting.angle(spoke)

  wheel = mounting.wheel
  next = wheel.next_sector(spoke, repeats)
  hub_shift = wheel.flange_holes() / repeats
  rim_shift = wheel.rim_holes / repeats
  hub_laps = (spoke.hub_hole + hub_shift) / wheel.flange_holes()
  rim_laps = (spoke.rim_hole + rim_shift) / wheel.rim_holes

  // Both ends move by the same number of ticks, apart from whole laps.
  prove rim_shift * wheel.hub_holes == hub_shift * 2 * wheel.rim_holes
  prove mounting.lead(next) == mounting.lead(spoke) + (hub_laps - rim_laps) * wheel.ticks_per_turn()
  laps_are_ignored(mounting.lead(spoke), hub_laps - rim_laps, wheel.ticks_per_turn())
}

proof fn laps_are_ignored(ticks: Int, laps: Int, whole: Int) {
  require whole > 0
  claim (ticks + laps * whole).floor_mod(whole) == ticks.floor_mod(whole)
}
