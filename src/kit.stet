// The stock lengths that one pattern is built from, and the rule that they keep. Only lengths that
// pass the check are printed, so a slip in the packing can't reach the mechanic.
import ./effort { Effort }
import ./millimetres { Millimetres }
import ./packing { Need }
import ./pattern { Pattern }
import ./supply { Supply }
import ./tables { Group, groups }

// Returns a length for each of the pattern's groups, down its table, or none if it can't be built.
pub fn choose(supply: Supply, pattern: Pattern, edit effort: Effort) -> List<Millimetres>? {
  claim if succeeds and result is some(lengths) { builds(supply, pattern, lengths) }

  needs = groups(pattern).map(group => {
    Need(supply.stock, printed_length(supply, pattern, group), group.spokes.size)
  })

  lengths = try packing.choose(supply.stock, needs, edit effort)
  if not passes_check(supply, pattern, lengths) { panic("the packing broke a rule") }
  lengths
}

pub spec fn builds(supply: Supply, pattern: Pattern, lengths: [Millimetres]) -> Bool {
  all = groups(pattern)
  tolerance = supply.stock.tolerance.tenths
  lengths.size == all.size
    // Each group's length is within the tolerance.
    and (every at, group in all {
      -tolerance <= lengths[at].tenths - printed_length(supply, pattern, group).tenths <= tolerance
    })
    // No length is overdrawn.
    and every length in lengths {
      any bin in supply.stock.bins {
        bin.length == length and taken(all, lengths, length) <= bin.count
      }
    }
}

spec fn taken(all: [Group], lengths: [Millimetres], length: Millimetres) -> Int {
  range_list(0, min(all.size, lengths.size))
    .sum(at => if lengths[at] == length { all[at].spokes.size } else { 0 })
}

fn passes_check(supply: Supply, pattern: Pattern, lengths: [Millimetres]) -> Bool {
  claim result == builds(supply, pattern, lengths)

  all = groups(pattern)
  if lengths.size != all.size { return false }
  for at, group in all {
    error = lengths[at].tenths - printed_length(supply, pattern, group).tenths
    if error.abs() > supply.stock.tolerance.tenths { return false }
  }

  lengths.all(length => {
    spokes = spokes_of(all, lengths, length)
    supply.stock.bins.any(bin => bin.length == length and spokes <= bin.count)
  })
}

fn printed_length(supply: Supply, pattern: Pattern, group: Group) -> Millimetres {
  supply.length(pattern.mounting.wheel, group.flange, group.ticks)
}

fn spokes_of(all: [Group], lengths: [Millimetres], length: Millimetres) -> Int {
  require lengths.size == all.size

  claim result == taken(all, lengths, length)

  var spokes = 0
  for at, group in all {
    if lengths[at] == length { spokes += group.spokes.size }
  }

  spokes
}

// What to take from the shelf, shortest first, as in "12 of 249 mm, 12 of 250 mm".
pub fn picking_list(pattern: Pattern, lengths: [Millimetres]) -> Text {
  all = groups(pattern)
  distinct = Set.of(lengths).keys().sorted_by(length => length.tenths)
  distinct.map(length => "{spokes_of(all, lengths, length)} of {length} mm").join(", ")
}
