// Shares a stock among groups of spokes, so that each group takes all of its spokes from one bin.
import ./effort { Effort }
import ./millimetres { Millimetres }
import ./stock { Bin, Stock }

// What one group needs. The stock's bins from `first` up to `end` serve it.
pub type Need { length: Millimetres, spokes: Int, first: Int, end: Int }

pub fn Need.new(stock: Stock, length: Millimetres, spokes: Int) -> Need {
  (first, end) = stock.serving(length)
  Need { length, spokes, first, end }
}

// This is bin packing, so some stocks take too long to decide.
pub data OutOfEffort {}

// Returns a stock length for each need, or none if they can't all be met. Each in turn takes the
// nearest length that lets the rest be met, and the shorter on a tie.
pub fn choose(stock: Stock, needs: [Need], edit effort: Effort) -> List<Millimetres>? {
  if not can_meet(stock.bins, needs, edit effort) { return none }

  effort.spend(stock.bins.size)
  var bins = copy stock.bins, chosen = List<Millimetres>()
  for done, need in needs {
    for at in nearest_first(bins, need, edit effort) {
      if bins[at].count < need.spokes { continue }

      bins[at].count -= need.spokes
      if can_meet(bins, needs[done + 1..], edit effort) {
        chosen.push(bins[at].length)
        break
      }

      bins[at].count += need.spokes
    }
  }

  chosen
}

// The bins are shortest first, and the sort keeps that order on a tie.
fn nearest_first(bins: [Bin], need: Need, edit effort: Effort) -> List<Int> {
  effort.spend(10 * (need.end - need.first))
  serving = List.filled_by(need.end - need.first, index => need.first + index)
  serving.sorted_by(at => (bins[at].length.tenths - need.length.tenths).abs())
}

// Whether all the needs can be met at once.
pub fn can_meet(bins: [Bin], needs: [Need], edit effort: Effort) -> Bool {
  effort.spend(50 + 20 * needs.size)
  in_order = needs.sorted_by(need => (need.spokes, need.length.tenths))
  queues = in_order.chunks_by(need => need.spokes)
  var packer = Packer { met: List.filled(queues.size, 0) }
  packer.can_finish(bins, queues, Place { bin: 0, taken: 0 }, edit effort)
}

// Goes along the shelf from its shortest bin, and never turns back.
//
// Needs with as many spokes as each other form a queue, shortest first. All have the same
// tolerance, so two of them that were met out of that order could swap their bins. That leaves only
// one thing to try at each step: which queue goes next.
type Packer {
  met: List<Int>,                            // how many needs of each queue
  dead_ends: Map<List<Int>, Place> = Map(),  // for a value of `met`, the earliest place that failed
}

// The bin that has been reached, and how many spokes have been taken from it.
data Place { bin: Int, taken: Int }

Place is Ordered

// This bounds the memory. A dead end that isn't recorded is only explored again.
const max_dead_ends = 100_000

fn Packer.can_finish(
  edit self,
  bins: [Bin],
  queues: [[Need]],
  place: Place,
  edit effort: Effort,
) -> Bool {
  if effort.is_used_up() { fail OutOfEffort {} }

  effort.spend(20 + 10 * queues.size)
  var steps = List<(Place, Int)>()
  for queue, needs in queues {
    need = needs.get(@met[queue]) else continue
    next = place_after(bins, need, place, edit effort) else return false
    steps.push((next, queue))
  }

  if steps.is_empty() { return true }
  if @dead_ends.get(@met) is some(earliest) and earliest <= place { return false }

  // The nearest bin is tried first, and in it the need that can least afford to wait.
  steps.sort_by(((next, queue)) => (next.bin, queues[queue][@met[queue]].end, -next.taken))
  for (next, queue) in steps {
    @met[queue] += 1
    if @can_finish(bins, queues, next, edit effort) { return true }
    @met[queue] -= 1
  }

  effort.spend(50)
  if @dead_ends.size < max_dead_ends { @dead_ends[@met] = place }
  false
}

// Meets the need from the first bin that can, at this place or after it.
fn place_after(bins: [Bin], need: Need, place: Place, edit effort: Effort) -> Place? {
  for bin in max(place.bin, need.first)..need.end {
    effort.spend(1)
    taken = need.spokes + if bin == place.bin { place.taken } else { 0 }
    if taken <= bins[bin].count { return Place { bin, taken } }
  }

  none
}
