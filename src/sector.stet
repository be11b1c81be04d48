// One repeating sector while it's being laced, and the moves that keep it within the rules.
//
// A sector is the first holes of the rim. Its spokes may come from any hub hole, but hub holes that
// are a whole number of sectors apart count as one, since the repeats take them all.
//
// On a rim with broken holes, one sector serves for each shift of its mounting. It keeps its own
// numbering, and the broken holes move back to meet it.
import ./effort { Effort }
import ./pattern { Limits }
import ./score { Laced, Score, Slot }
import ./supply { Offer, Supply, group_step }
import ./wheel { Flange, Hole, Mounting, Spoke, Wheel }

// Leaning spokes are only added in opposite pairs, so each flange is balanced after every move.
pub type Move = pair(Laced, Laced) | radial(Laced) | skip(Hole)

pub type Sector {
  pub readonly mounting: Mounting,
  pub readonly repeats: Int,
  pub readonly slots: List<Slot>,
  pub readonly shift: Int = 0,
  sides: List<Side>,  // by flange
  stock_limit: Int?,  // a flange can't have more spokes in the sector than this
}

// What one flange can do in the sector, and has done.
type Side {
  by_rim_hole: List<List<Choice>>,
  partners: List<Spoke>,  // those with the same angle are together
  usable_holes: Int,
  radials: List<Laced>,
  is_taken: List<Bool>,
  spokes: Int = 0,
}

// A spoke that may be laced. Those that lean the other way at its angle are its side's partners
// from `first` up to `end`. A search with a short stock spends most of its time looking at them.
data Choice { laced: Laced, first: u32, end: u32 }

pub fn Sector.new(
  mounting: Mounting,
  limits: Limits,
  repeats: Int,
  supply: Supply? = none,
) -> Sector {
  sides = Flange.all.map(flange => Side(mounting, limits, repeats, flange, supply))
  stock_limit = supply.map(given => most_per_flange(given, mounting.wheel, repeats, sides))
  Sector {
    mounting,
    repeats,
    slots: List.filled(mounting.wheel.rim_holes / repeats, Slot.open),
    sides,
    stock_limit,
  }
}

// Without this, the search would try every lacing in the hope of more spokes than the stock has.
fn most_per_flange(supply: Supply, wheel: Wheel, repeats: Int, sides: [Side]) -> Int {
  (left, right) = (sides[0].offers(:left, repeats), sides[1].offers(:right, repeats))
  alone = min(supply.most_spokes(wheel, repeats, left), supply.most_spokes(wheel, repeats, right))
  min(alone, supply.most_spokes(wheel, repeats, left + right) / 2) / repeats
}

fn Side.offers(self, flange: Flange, repeats: Int) -> List<Offer> {
  by_size = @by_rim_hole.join([]).group_by(choice => choice.laced.angle.abs())
  by_size.map((ticks, choices) => {
    // A rim hole that offers both leans can only take one of them.
    holes = Set.of(choices.map(choice => choice.laced.spoke.rim_hole)).size
    spokes = holes * repeats
    Offer { flange, ticks, spokes: spokes - spokes % group_step(ticks, repeats) }
  })
}

fn Side.new(
  mounting: Mounting,
  limits: Limits,
  repeats: Int,
  flange: Flange,
  supply: Supply?,
) -> Side {
  rim_holes = mounting.wheel.rim_holes / repeats
  hub_holes = mounting.wheel.flange_holes() / repeats
  var by_angle = Map<Int, List<Laced>>()
  for rim_hole in 0..rim_holes {
    for hub_hole in 0..mounting.wheel.flange_holes() {
      spoke = Spoke { flange, hub_hole, rim_hole }
      angle = mounting.angle(spoke)
      if mounting.wheel.is_drilled_for(spoke) and limits.allows(mounting, spoke) {
        by_angle.get_or_insert(angle, []).push(Laced { spoke, angle })
      }
    }
  }

  // An angle is no use unless one length has a spoke, or a pair, for every repeat.
  if supply is some(given) {
    by_angle.retain((angle, _) => {
      given.largest_group(mounting.wheel, flange, angle) >= group_step(angle, repeats)
    })
  }

  // Spokes that can never be matched are left out, so that `best_hope` doesn't count on them.
  var by_rim_hole = List.filled(rim_holes, List<Choice>()), usable = Set<Int>()
  var partners = List<Spoke>()
  for angle, choices in by_angle {
    opposites = by_angle.get(-angle) else continue
    first = u32(partners.size)
    partners.append(opposites.map(other => other.spoke))
    for choice in choices {
      if angle == 0 or opposites.any(other => are_apart(choice.spoke, other.spoke, hub_holes)) {
        by_rim_hole[choice.spoke.rim_hole].push(Choice {
          laced: choice,
          first,
          end: u32(partners.size),
        })

        usable.add(choice.spoke.hub_hole % hub_holes)
      }
    }
  }

  radials = by_angle.get(0) else []
  is_taken = List.filled(hub_holes, false)
  Side { by_rim_hole, partners, usable_holes: usable.size, radials, is_taken }
}

fn Side.opposites(self, choice: Choice) -> [Spoke] { @partners[choice.first..choice.end] }

fn are_apart(a: Spoke, b: Spoke, hub_holes: Int) -> Bool {
  a.rim_hole != b.rim_hole and a.hub_hole % hub_holes != b.hub_hole % hub_holes
}

// Starts a sector that has no spokes at a shift. A hole is left empty if it's broken in any repeat.
pub fn Sector.start(edit self, shift: Int) {
  @shift = shift
  for edit slot in @slots { slot = :open }
  for hole in @mounting.wheel.broken { @slots[(hole - shift).floor_mod(@slots.size)] = :empty }
}

// Lists the ways to decide the first open rim hole.
pub fn Sector.moves(self, edit effort: Effort) -> List<Move> {
  hole = @slots.find_where(slot => slot is :open) else return []
  var moves = List<Move>()
  for side in @sides {
    for choice in side.by_rim_hole[hole] {
      first = choice.laced
      if not @fits(first, edit effort) { continue }
      if first.angle == 0 {
        moves.push(:radial(first))
        continue
      }

      for spoke in side.opposites(choice) {
        second = Laced { spoke, angle: -first.angle }
        if are_apart(first.spoke, second.spoke, side.is_taken.size) and @fits(second, edit effort) {
          moves.push(:pair(first, second))
        }
      }
    }
  }

  moves + [:skip(hole)]
}

// Both holes have to be free. Spokes with the same angle also have to be added in the rim's order,
// or a sector would be reached once for each way of pairing them.
fn Sector.fits(self, choice: Laced, edit effort: Effort) -> Bool {
  spoke = choice.spoke
  @has_free_holes(spoke, edit effort) and not @slots[spoke.rim_hole..].any(slot => {
    effort.spend(1)
    slot is :laced(later) and later.angle == choice.angle and later.spoke.flange == spoke.flange
  })
}

fn Sector.has_free_holes(self, spoke: Spoke, edit effort: Effort) -> Bool {
  effort.spend(1)
  is_taken = @sides[Int(spoke.flange)].is_taken
  @slots[spoke.rim_hole] is :open and not is_taken[spoke.hub_hole % is_taken.size]
}

pub fn Sector.apply(edit self, move: Move) { @set_move(move, is_made: true) }
pub fn Sector.undo(edit self, move: Move) { @set_move(move, is_made: false) }

fn Sector.set_move(edit self, move: Move, is_made: Bool) {
  match move {
    :pair(first, second) => {
      @set_spoke(first, is_made)
      @set_spoke(second, is_made)
    }
    :radial(only) => @set_spoke(only, is_made)
    :skip(hole) => @slots[hole] = if is_made { :empty } else { :open }
  }
}

fn Sector.set_spoke(edit self, laced: Laced, is_present: Bool) {
  @slots[laced.spoke.rim_hole] = if is_present { :laced(laced) } else { :open }
  edit side = @sides[Int(laced.spoke.flange)]
  side.is_taken[laced.spoke.hub_hole % side.is_taken.size] = is_present
  side.spokes += if is_present { 1 } else { -1 }
}

// Whether the sector would be a pattern if its open holes were left empty.
pub fn Sector.is_pattern(self) -> Bool { 0 < @sides[0].spokes == @sides[1].spokes }

pub fn Sector.spokes(self) -> List<Laced> {
  @slots.filter_map(slot => if slot is :laced(laced) { laced } else { none })
}

// The score if the open holes are left empty.
pub fn Sector.score(self) -> Score {
  score.measure(@slots.map(slot => if slot is :open { Slot.empty } else { slot }), @repeats)
}

// A score that no further moves can beat, or none if they can't lead to a pattern.
pub fn Sector.best_hope(self, edit effort: Effort) -> Score? {
  var per_flange = @room_per_flange(edit effort)
  if @stock_limit is some(limit) { per_flange = min(per_flange, limit) }
  if not @can_both_reach(per_flange, edit effort) { per_flange -= 1 }
  if per_flange <= 0 or not @can_both_reach(per_flange, edit effort) { return none }

  effort.spend(2 * @slots.size)
  so_far = score.measure(@slots, @repeats)
  spokes = 2 * per_flange
  even_gap = (@slots.size - spokes).ceil_div(spokes)
  Score { ..so_far, spokes: spokes * @repeats, longest_gap: max(so_far.longest_gap, even_gap) }
}

// Spokes come in pairs, so a flange can only gain an odd number if it can still take a radial one.
fn Sector.can_both_reach(self, per_flange: Int, edit effort: Effort) -> Bool {
  @sides.all(side => {
    needed = per_flange - side.spokes
    needed >= 0 and (needed % 2 == 0 or side.radials.any(radial => @fits(radial, edit effort)))
  })
}

// The most spokes that each flange could end up with, going by the holes that can still be used.
fn Sector.room_per_flange(self, edit effort: Effort) -> Int {
  effort.spend(@slots.size)
  var left = @sides[0].spokes, right = @sides[1].spokes, both = left + right
  for hole, slot in @slots {
    if slot is not :open { continue }

    suits_left = @can_use(@sides[0], hole, edit effort)
    suits_right = @can_use(@sides[1], hole, edit effort)
    if suits_left { left += 1 }
    if suits_right { right += 1 }
    if suits_left or suits_right { both += 1 }
  }

  min(min(min(left, @sides[0].usable_holes), min(right, @sides[1].usable_holes)), both / 2)
}

// Whether the flange has a spoke for this rim hole that still fits, and can still be matched.
fn Sector.can_use(self, side: Side, hole: Int, edit effort: Effort) -> Bool {
  side.by_rim_hole[hole].any(choice => {
    @has_free_holes(choice.laced.spoke, edit effort)
      and side.opposites(choice).any(other => @has_free_holes(other, edit effort))
  })
}
