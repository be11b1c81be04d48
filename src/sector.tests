import ./samples { degrees, supply_of, usual }

// A 36-hole hub in a 36-hole rim, with only three-cross spokes allowed.
fn three_cross(repeats: Int, supply: Supply? = none) -> Sector {
  wheel = usual(36, 36)
  Sector(wheel.mountings()[0], degrees(60, 60), repeats, supply)
}

test "a sector with one hole on each flange can't be balanced" {
  var effort = Effort(0)
  sector = three_cross(18)
  expect sector.moves(edit effort) == [:skip(0)]
  expect sector.best_hope(edit effort) is none
}

test "two pairs fill the sector of an ordinary wheel" {
  var effort = Effort(0)
  var sector = three_cross(9)
  expect sector.best_hope(edit effort)?.spokes == 36
  sector.apply(sector.moves(edit effort)[0])
  expect not sector.is_pattern()
  sector.apply(sector.moves(edit effort)[0])
  expect sector.is_pattern() and sector.moves(edit effort).is_empty()
  expect sector.spokes().map(laced => laced.spoke.flange) == [:left, :right, :left, :right]
  expect sector.best_hope(edit effort) == sector.score()
}

test "a move can be undone, and never beats an earlier hope" (picks: List<u8>) {
  var effort = Effort(0)
  wheel = usual(24, 20)
  var sector = Sector(wheel.mountings()[0], degrees(0, 90), 2)
  var hopes = List<Score?>()
  for pick in picks {
    moves = sector.moves(edit effort)
    if moves.is_empty() { break }

    move = moves[Int(pick) % moves.size]
    before = copy sector
    hopes.push(sector.best_hope(edit effort))
    sector.apply(move)
    sector.undo(move)
    expect sector == before

    sector.apply(move)
    if sector.is_pattern() {
      expect hopes.all(hope => hope is some(best) and not sector.score().beats(best))
    }
  }
}

test "no more spokes are hoped for than the stock has, in whole pairs for every repeat" {
  (stock, spokes) = each(
    ("254 32", 32),
    ("254 31", 24),
    ("254 19\n253.5 19", 32),
    ("254 11\n253.5 11\n254.5 11", 16),
  )
  var effort = Effort(0)
  supply = supply_of(stock, distance: "30")
  expect three_cross(2, supply).best_hope(edit effort)?.spokes == spokes
}
