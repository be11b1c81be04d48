// The wheels, limits and stocks that several modules' tests start from.
import ./answer { Answer }
import ./millimetres { Millimetres }
import ./pattern { Limits }
import ./question { Findings, Found, Question }
import ./search { usual_effort }
import ./sizes { SizePair, Sizes, UnambiguousPair }
import ./stock { Stock }
import ./supply { Supply }
import ./turn { Turn }
import ./wheel { Hole, Spoke, Wheel }

// A centre-drilled rim with no broken holes, and a hub whose flanges' holes are halfway apart.
pub fn usual(hub_holes: Int, rim_holes: Int) -> Wheel {
  Wheel { hub_holes, rim_holes, offset: Turn(1, hub_holes) }
}

pub fn degrees(least: Int, most: Int) -> Limits {
  Limits { least: Turn(least, 360), most: Turn(most, 360) }
}

// About two-cross to four-cross, on 36 holes.
pub fn crossed() -> Limits { degrees(40, 80) }

// The flanges' sizes are written as on the command line.
pub fn sizes_of(erd: Int, diameter: Str, distance: Str) -> Sizes {
  Sizes {
    erd: Millimetres { tenths: 10 * erd },
    flange_diameter: SizePair.read(diameter) else panic("that's a diameter"),
    flange_distance: UnambiguousPair.read(distance) else panic("that's a distance"),
  }
}

// The text is a stock file's, and the tolerance is in tenths.
pub fn stock_of(text: Str, tolerance: Int = 10) -> Stock {
  Stock(text, Millimetres { tenths: tolerance })
}

pub fn supply_of(text: Str, distance: Str = "30,20") -> Supply {
  Supply { sizes: sizes_of(530, "50", distance), stock: stock_of(text) }
}

// Runs one search. `allowed` replaces its usual effort.
pub fn searched(wheel: Wheel, limits: Limits, wanted: Int, allowed: Int? = none) -> Findings {
  search.find(Question { wheel, limits, wanted }, allowed else usual_effort(wheel))
}

// Runs all the searches that the command would.
pub fn answered(
  wheel: Wheel,
  limits: Limits,
  wanted: Int,
  supply: Supply? = none,
  allowed: Int? = none,
) -> Answer {
  answer.find(Question { wheel, limits, wanted }, supply, allowed else usual_effort(wheel))
}

// All that says how a pattern is laced. It leaves out the wheel, so that the lists for an intact
// rim and a broken one can be compared.
pub data Lacing { hub_position: u32, repeats: Int, spokes: List<Spoke> }

pub fn lacings(findings: Findings) -> List<Lacing> {
  findings.best.map((Found { pattern, .. }) => Lacing {
    hub_position: pattern.mounting.left,
    repeats: pattern.repeats,
    spokes: pattern.spokes,
  })
}

// The rim holes that no listed pattern uses.
pub fn spare_holes(findings: Findings, rim_holes: Int) -> List<Hole> {
  List.filled_by(rim_holes, hole => Hole(hole)).filter(hole => {
    not findings.best.any(found => found.pattern.spokes.any(spoke => spoke.rim_hole == hole))
  })
}

pub type Digit = Int where 0 <= it <= 9

pub fn written(digits: [Digit]) -> Text { digits.map(digit => "{digit}").join("") }

// Wheels and limits that are small enough for a model. An offset is in quarters of a spacing.
pub type SmallHub = Int where 2 <= it <= 12 and it % 2 == 0
pub type SmallRim = Int where 1 <= it <= 12
pub type Degrees = Int where 0 <= it <= 120
pub type Quarters = Int where 0 <= it <= 3
