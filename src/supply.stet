// A stock as one wheel sees it: the sizes say which of its lengths serve a spoke at each angle.
import ./effort { Effort }
import ./millimetres { Millimetres }
import ./packing { Need }
import ./score { Laced }
import ./sizes { Sizes }
import ./stock { Stock }
import ./wheel { Flange, Wheel }

pub data Supply { sizes: Sizes, stock: Stock }

pub fn Supply.length(self, wheel: Wheel, flange: Flange, ticks: Int) -> Millimetres {
  @sizes.spoke_length(flange, wheel.turn(ticks))
}

// The most spokes that the stock has for one group.
pub fn Supply.largest_group(self, wheel: Wheel, flange: Flange, ticks: Int) -> Int {
  (first, end) = @stock.serving(@length(wheel, flange, ticks))
  @stock.bins[first..end].map(bin => bin.count).max() else 0
}

// A group that a sector could have, with as many spokes around the wheel as its holes allow.
pub data Offer { flange: Flange, ticks: Int, spokes: Int }

// A group grows by this many spokes at a time, since leaning spokes come in pairs.
pub fn group_step(ticks: Int, repeats: Int) -> Int {
  if ticks == 0 { repeats } else { 2 * repeats }
}

// No pattern that's made of these groups can take more spokes from the stock than this. It's the
// most that they could take if a group might be split between lengths.
pub fn Supply.most_spokes(self, wheel: Wheel, repeats: Int, offers: [Offer]) -> Int {
  var left = @stock.bins.map(bin => bin.count - bin.count % (2 * repeats))
  for offer in offers.filter(offer => offer.ticks == 0) {
    (first, end) = @stock.serving(@length(wheel, offer.flange, 0))
    for at in first..end {
      left[at] = @stock.bins[at].count - @stock.bins[at].count % repeats
    }
  }

  // The shortest group has the least choice, so it goes first, and takes the shortest spokes.
  var total = 0
  for offer in offers.sorted_by(offer => @length(wheel, offer.flange, offer.ticks).tenths) {
    largest = @largest_group(wheel, offer.flange, offer.ticks)
    var wanted = min(offer.spokes, largest - largest % group_step(offer.ticks, repeats))
    (first, end) = @stock.serving(@length(wheel, offer.flange, offer.ticks))
    for at in first..end {
      taken = min(wanted, left[at])
      left[at] -= taken
      wanted -= taken
      total += taken
    }
  }

  total
}

// Whether the stock has spokes for a sector and its repeats. Adding spokes never makes that true.
// It's also false if the effort runs out, so the caller has to own up to that.
pub fn Supply.can_build(
  self,
  wheel: Wheel,
  repeats: Int,
  sector: [Laced],
  edit effort: Effort,
) -> Bool {
  var groups = Map<(Flange, Int), Int>()
  for Laced { spoke, angle } in sector {
    groups.get_or_insert((spoke.flange, angle.abs()), 0) += repeats
  }

  effort.spend(50 + 10 * sector.size + 40 * groups.size)
  needs =
    groups.map(((flange, ticks), spokes) => Need(@stock, @length(wheel, flange, ticks), spokes))
  packing.can_meet(@stock.bins, needs, edit effort) catch _ { false }
}
