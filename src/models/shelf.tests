// A slow model of which stock lengths a pattern takes. It's written from the rules for a stock in
// README.md, and shares no code with the program. All lengths are in tenths of a millimetre.

// A wheel's sizes in millimetres, with the left flange's first.
pub data Parts { erd: Int, diameters: [Int; 2], distances: [Int; 2] }

// Measures between the holes' coordinates. `side` is 0 for the left flange.
pub fn Parts.length(self, side: Int, angle: Int, whole: Int) -> Int {
  radians = (360.0 * F64(angle) / F64(whole)).to_radians()
  radius = F64(@diameters[side]) / 2.0
  (x, y, z) =
    (F64(@erd) / 2.0 - radius * radians.cos(), radius * radians.sin(), F64(@distances[side]))
  (10.0 * (x * x + y * y + z * z).sqrt() - 11.5).to_int() else panic("that's a length")
}

// Each line is a length and a count.
pub data Shelf { lines: List<(Int, Int)>, tolerance: Int }

// The shelf as a stock file.
pub fn Shelf.text(self) -> Text {
  @lines.map(((length, count)) => "{length / 10}.{length % 10} {count}\n").join("")
}

// Each group is a length and a number of spokes. This tries every way to give them stock lengths,
// in the order of preference, and returns the first that overdraws none.
pub fn Shelf.pick(self, groups: [(Int, Int)], picked: [Int] = []) -> List<Int>? {
  (wanted, spokes) = groups.get(picked.size) else return copy picked
  lengths = Set.of(@lines.map(line => line.0)).keys()
  for length in lengths.sorted_by(length => ((length - wanted).abs(), length)) {
    var left = @lines.filter(line => line.0 == length).sum(line => line.1)
    for at, earlier in picked {
      if earlier == length { left -= groups[at].1 }
    }

    if (length - wanted).abs() > @tolerance or left < spokes { continue }
    if @pick(groups, picked + [length]) is some(all) { return all }
  }

  none
}
