// A stock as one wheel sees it: the sizes say which of its lengths serve a spoke at each angle.
import ./effort { Effort }
import ./millimetres { Millimetres }
import ./packing { Need }
import ./score { Laced }
import ./sizes { Sizes }
import ./stock { Stock }
import ./wheel { Flange, Wheel }

pub data Supply { sizes: Sizes, stock: Stock }

pub fn Supply.length(self, wheel: Wheel, flange: Flange, ticks: Int) -> Millimetres {
  @sizes.spoke_length(flange, wheel.turn(ticks))
}

// The most spokes that the stock has for one group.
pub fn Supply.largest_group(self, wheel: Wheel, flange: Flange, ticks: Int) -> Int {
  (first, end) = @stock.serving(@length(wheel, flange, ticks))
  @stock.bins[first..end].map(bin => bin.count).max() else 0
}

// Whether the stock has spokes for a sector and its repeats. Adding spokes never makes that true.
// It's also false if the effort runs out, so the caller has to own up to that.
pub fn Supply.can_build(
  self,
  wheel: Wheel,
  repeats: Int,
  sector: [Laced],
  edit effort: Effort,
) -> Bool {
  var groups = Map<(Flange, Int), Int>()
  for Laced { spoke, angle } in sector {
    groups.get_or_insert((spoke.flange, angle.abs()), 0) += repeats
  }

  effort.spend(50 + 10 * sector.size + 40 * groups.size)
  needs =
    groups.map(((flange, ticks), spokes) => Need(@stock, @length(wheel, flange, ticks), spokes))
  packing.can_meet(@stock.bins, needs, edit effort) catch _ { false }
}
