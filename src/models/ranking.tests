// A slow model of which patterns are listed, and in what order. It's written from NOTES.md, and
// shares no code with the program: it lists every balanced lacing of each flange, joins them in
// every way, and ranks each over the whole wheel.
import ./shelf { Parts, Shelf }

// `offset` is in the model's own units, and the limits are in degrees.
pub data Question {
  flange_holes: Int,
  rim_holes: Int,
  is_staggered: Bool,
  offset: Int,
  least: Int,
  most: Int,
  stock: (Parts, Shelf)? = none,
  broken: List<Int> = [],
}

// The units in a turn. They're twice as fine as the program's ticks, so that the model also tries
// positions of the hub that the program takes to be of no use.
pub fn Question.whole(self) -> Int { 4 * @flange_holes * @rim_holes }

// `side` is 0 for the left flange and 1 for the right.
pub data Wire { side: Int, hub_hole: Int, rim_hole: Int, angle: Int }

// `twist` is how far the left flange's first hole is ahead of the rim's.
pub fn Question.wire(self, twist: Int, side: Int, hub_hole: Int, rim_hole: Int) -> Wire {
  whole = @whole()
  hub_end = twist + side * @offset + hub_hole * whole / @flange_holes
  rim_end = rim_hole * whole / @rim_holes
  Wire {
    side,
    hub_hole,
    rim_hole,
    angle: (rim_end - hub_end + whole / 2).floor_mod(whole) - whole / 2,
  }
}

// A lower rank is listed first.
pub data Rank {
  fewer_spokes: Int,
  longest_gap: Int,
  same_flange: Int,
  same_lean: Int,
  spread: Int,
  fewer_repeats: Int,
}

pub Rank is Ordered

// Each flange's angles, whichever flange is which.
pub type SpokeSet = List<List<Int>>

// `wires` are the whole wheel's, in the rim's order.
pub fn Question.rank(self, wires: [Wire], repeats: Int) -> Rank {
  gaps = neighbours(wires).map(((a, b)) => (b.rim_hole - a.rim_hole - 1).floor_mod(@rim_holes))
  sizes = wires.map(wire => wire.angle.abs()).sorted()
  Rank {
    fewer_spokes: -wires.size,
    longest_gap: gaps.max() else panic("a pattern has spokes"),
    same_flange: neighbours(wires).count(((a, b)) => a.side == b.side),
    same_lean: [0, 1].sum(side => {
      neighbours(wires.filter(wire => wire.side == side)).count(((a, b)) => a.angle * b.angle > 0)
    }),
    spread: sizes[sizes.size - 1] - sizes[0],
    fewer_repeats: -repeats,
  }
}

fn neighbours(ring: [Wire]) -> List<(Wire, Wire)> {
  List.filled_by(ring.size, i => (ring[i], ring[(i + 1) % ring.size]))
}

pub fn spoke_set(wires: [Wire]) -> SpokeSet {
  [0, 1]
    .map(side => wires.filter(wire => wire.side == side).map(wire => wire.angle).sorted())
    .sorted()
}

// The stock lengths for a whole wheel's groups, down the table, or none if it can't be built.
pub fn Question.stock_lengths(self, wires: [Wire]) -> List<Int>? {
  (parts, shelf) = @stock else return List<Int>()
  keys = wires.map(wire => (wire.side, wire.angle.abs())).sorted()
  shelf.pick(
    keys
      .chunks_by(key => key)
      .map(group => (parts.length(group[0].0, group[0].1, @whole()), group.size))
  )
}

// The best rank for each set of spokes, among the buildable patterns with the most spokes.
pub fn Question.best_ranks(self) -> Map<SpokeSet, Rank> {
  var best = Map<SpokeSet, Rank>(), most_spokes = 1
  for repeats in 2..=@rim_holes {
    if @flange_holes % repeats != 0 or @rim_holes % repeats != 0 { continue }
    if @is_staggered and @rim_holes / repeats % 2 != 0 { continue }

    var buildable = Map<List<(Int, Int)>, Bool>()  // by a sector's flanges and angles

    // Turning the hub by two rim holes only renumbers them, even on a staggered rim. If some
    // are broken, their numbers matter, and only the hub's holes can be renumbered.
    twists = if @broken.is_empty() { 2 * @whole() / @rim_holes } else { @whole() / @flange_holes }
    for twist in 0..twists {
      rights = @lacings(repeats, twist, 1).group_by(lacing => lacing.rim_taken)
      for left_taken, lefts in @lacings(repeats, twist, 0).group_by(lacing => lacing.rim_taken) {
        spokes = 2 * repeats * lefts[0].wires.size
        if spokes < most_spokes { continue }

        for right_taken, matches in rights {
          if (left_taken & right_taken) != 0 or matches[0].wires.size != lefts[0].wires.size {
            continue
          }

          for left in lefts {
            for right in matches {
              sector = left.wires + right.wires
              can_build = buildable.get_or_insert_by(
                sector.map(wire => (wire.side, wire.angle.abs())),
                () => @stock_lengths(@around(sector, repeats)) is not none,
              )
              if not can_build { continue }

              if spokes > most_spokes { best.clear() }
              most_spokes = spokes
              wires = @around(sector, repeats)
              rank = @rank(wires, repeats)
              edit kept = best.get_or_insert(spoke_set(wires), rank)
              if rank < kept { kept = rank }
            }
          }
        }
      }
    }
  }

  best
}

// Repeats a sector around the wheel, and lists the spokes in the rim's order.
fn Question.around(self, sector: [Wire], repeats: Int) -> List<Wire> {
  var wires = List<Wire>()
  for repeat in 0..repeats {
    for wire in sector {
      wires.push(Wire {
        ..wire,
        hub_hole: (wire.hub_hole + repeat * @flange_holes / repeats) % @flange_holes,
        rim_hole: wire.rim_hole + repeat * @rim_holes / repeats,
      })
    }
  }

  wires.sort_by_int(wire => wire.rim_hole)
  wires
}

// One flange's spokes in a sector, with a bit for each hole that they take.
data Lacing { wires: List<Wire> = [], hub_taken: u64 = 0, rim_taken: u64 = 0 }

// Lists every balanced way to lace one flange in a sector, including with no spokes.
fn Question.lacings(self, repeats: Int, twist: Int, side: Int) -> List<Lacing> {
  var allowed = List<Wire>()
  for rim_hole in 0..@rim_holes / repeats {
    if @is_staggered and rim_hole % 2 != side { continue }
    if @broken.any(hole => hole % (@rim_holes / repeats) == rim_hole) { continue }

    for hub_hole in 0..@flange_holes {
      wire = @wire(twist, side, hub_hole, rim_hole)
      if @least * @whole() <= 360 * wire.angle.abs() <= @most * @whole() { allowed.push(wire) }
    }
  }

  var lacings: List<Lacing> = [Lacing {}]
  for _, same_size in allowed.group_by(wire => wire.angle.abs()) {
    for wire in same_size {
      hub_bit = u64(1) << (wire.hub_hole % (@flange_holes / repeats))
      rim_bit = u64(1) << wire.rim_hole
      with_room = lacings.filter(
        lacing => (lacing.hub_taken & hub_bit) == 0 and (lacing.rim_taken & rim_bit) == 0
      )
      lacings += with_room.map(lacing => Lacing {
        wires: lacing.wires + [wire],
        hub_taken: lacing.hub_taken | hub_bit,
        rim_taken: lacing.rim_taken | rim_bit,
      })
    }

    // The earlier sizes add up to 0, so this keeps as many of this size forward as backward.
    lacings.retain(lacing => lacing.wires.sum(wire => wire.angle) == 0)
  }

  lacings
}
