import ./samples { usual }
import ./wheel { Spoke }

// `spread` stands in for all of an entry's flaws.
fn entry(left: [Int], right: [Int], spread: Int, repeats: Int = 2) -> Entry {
  laced = left.map(angle => (Flange.left, angle)) + right.map(angle => (Flange.right, angle))
  sector = laced.map(((flange, angle)) => Laced {
    spoke: Spoke { flange, hub_hole: 0, rim_hole: 0 },
    angle,
  })

  score = Score {
    spokes: repeats * laced.size,
    longest_gap: 0,
    same_flange: 0,
    same_lean: 0,
    spread,
  }

  wheel = usual(8, 8)
  Entry(wheel.mountings()[0], repeats, sector, score)
}

fn kept(capacity: Int, offers: [Entry]) -> List<Entry> {
  var shortlist = Shortlist(capacity)
  for offer in offers { shortlist.offer(offer) }
  shortlist.entries
}

test "the best entries are kept in order, and a tie goes to the earlier" {
  (a, b, c, d) = (entry([1], [1], 5), entry([2], [2], 3), entry([3], [3], 5), entry([4], [4], 1))
  expect kept(9, [a, b, c, d]) == [d, b, a, c]
  expect kept(3, [a, b, c, d]) == [d, b, a]
}

test "only the entries with the most spokes are kept" {
  (few, many) = (entry([1], [1], 0), entry([1, 2], [1, 2], 9))
  expect kept(9, [few, many, few]) == [many]
}

test "the same spokes are listed once" {
  (first, flipped) = (entry([1, 2], [3, 4], 5), entry([4, 3], [1, 2], 4))
  expect kept(9, [first, flipped, first]) == [flipped]

  (short, doubled) = (entry([1], [2], 0, repeats: 4), entry([1, 1], [2, 2], 0))
  expect kept(9, [short, doubled]) == [short]
}
