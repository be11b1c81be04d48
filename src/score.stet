// How evenly a pattern fills the rim. This only orders patterns, and says nothing of their
// strength.
import ./wheel { Spoke }

// A spoke with its angle in ticks.
pub data Laced { spoke: Spoke, angle: Int }

// A rim hole of the sector that's being laced. It's open until the search has decided on it.
pub type Slot = open | empty | laced(Laced)

// The fields are in order of importance, and the counts are for the whole wheel.
pub data Score {
  spokes: Int,
  longest_gap: Int,  // empty rim holes in a row
  same_flange: Int,  // spokes that go to the same flange as the one before them
  same_lean: Int,    // spokes that lean the same way as the one before them on their flange
  spread: Int,       // ticks between the smallest angle and the largest
}

pub fn Score.beats(self, other: Score) -> Bool {
  claim if @spokes != other.spokes { result == (@spokes > other.spokes) }
  claim result == comes_first(self, other)

  @penalties() < other.penalties()
}

// The order that NOTES.md gives, apart from the number of repeats.
pub spec fn comes_first(a: Score, b: Score) -> Bool {
  if a.spokes != b.spokes { return a.spokes > b.spokes }
  if a.longest_gap != b.longest_gap { return a.longest_gap < b.longest_gap }
  if a.same_flange != b.same_flange { return a.same_flange < b.same_flange }
  if a.same_lean != b.same_lean { return a.same_lean < b.same_lean }
  a.spread < b.spread
}

fn Score.penalties(self) -> (Int, Int, Int, Int, Int) {
  (-@spokes, @longest_gap, @same_flange, @same_lean, @spread)
}

// Scores a wheel that has `repeats` copies of a sector. Nothing is counted across an open slot, so
// filling those in can only add to the flaws. The search relies on that.
pub fn measure(slots: [Slot], repeats: Int) -> Score {
  // The first lap finds what comes before the sector's start.
  var walk = Walk {}
  for slot in slots { walk.visit(slot) }
  walk.same_flange = 0
  walk.same_lean = 0
  for slot in slots { walk.visit(slot) }

  Score {
    spokes: repeats * slots.count(slot => slot is :laced(_)),
    longest_gap: walk.longest_gap,
    same_flange: repeats * walk.same_flange,
    same_lean: repeats * walk.same_lean,
    spread: if walk.smallest is some(smallest) { walk.largest - smallest } else { 0 },
  }
}

// What has been seen on a walk along the rim.
type Walk {
  gap: Int = 0,
  longest_gap: Int = 0,
  previous: Spoke? = none,
  same_flange: Int = 0,
  leans: [Int; 2] = [0; 2],  // the sign of each flange's latest angle, or 0 if that's unknown
  same_lean: Int = 0,
  smallest: Int? = none,
  largest: Int = 0,
}

fn Walk.visit(edit self, slot: Slot) {
  match slot {
    :open => {
      @gap = 0
      @previous = none
      @leans = [0; 2]
    }
    :empty => {
      @gap += 1
      @longest_gap = max(@longest_gap, @gap)
    }
    :laced(Laced { spoke, angle }) => {
      side = Int(spoke.flange)
      if @previous?.flange == spoke.flange { @same_flange += 1 }
      if angle != 0 and @leans[side] == angle.sign() { @same_lean += 1 }
      @gap = 0
      @previous = spoke
      @leans[side] = angle.sign()
      @smallest = min(@smallest else angle.abs(), angle.abs())
      @largest = max(@largest, angle.abs())
    }
  }
}
