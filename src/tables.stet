// The tables that a mechanic builds one pattern from. Holes are shown counting from 1.
import unicode
import ./millimetres { Millimetres }
import ./pattern { Pattern }
import ./sizes { Sizes }
import ./wheel { Flange, Spoke }

// Spokes of one length. The flanges never share a group, since a hub's sides can differ in size.
pub data Group { flange: Flange, ticks: Int, spokes: List<Spoke> }

// Lists the left flange's groups and then the right's, with the shortest spokes first.
pub fn groups(pattern: Pattern) -> List<Group> {
  // A group's spokes are all on its flange and at its angle, and it has every spoke that is.
  claim every group in result {
    group.spokes
      == pattern.spokes.filter(spoke => length_key(pattern, spoke) == (group.flange, group.ticks))
  }

  // No group is empty or listed twice.
  claim every group in result { group.spokes.size > 0 }
  claim result.all_distinct(group => (group.flange, group.ticks))

  // Each spoke is in exactly one group.
  claim every spoke in pattern.spokes { result.count(group => group.spokes.has(spoke)) == 1 }

  keys = length_keys(pattern)
  all = keys.map(((flange, ticks)) => Group {
    flange,
    ticks,
    spokes: pattern.spokes.filter(spoke => length_key(pattern, spoke) == (flange, ticks)),
  })

  // A group has a spoke just when it has that spoke's key, and each key is listed once.
  prove every spoke in pattern.spokes { all.count(group => group.spokes.has(spoke)) == 1 } by {
    prove every group in all {
      group.spokes.has(spoke) == ((group.flange, group.ticks) == length_key(pattern, spoke))
    }

    count_same(
      all,
      group => group.spokes.has(spoke),
      group => (group.flange, group.ticks) == length_key(pattern, spoke),
    )
    prove keys.count(key => key == length_key(pattern, spoke)) == 1
  }

  all
}

fn length_keys(pattern: Pattern) -> List<(Flange, Int)> {
  claim result.all_distinct(key => key)
  claim every spoke in pattern.spokes { result.has(length_key(pattern, spoke)) }
  claim every key in result {
    any spoke in pattern.spokes { length_key(pattern, spoke) == key }
  }

  var keys = List<(Flange, Int)>()
  for spoke in pattern.spokes {
    invariant keys.all_distinct(key => key)

    keys.push_unique(length_key(pattern, spoke))
  }

  keys.sort_by(((flange, ticks)) => (Int(flange), ticks))
  keys
}

fn length_key(pattern: Pattern, spoke: Spoke) -> (Flange, Int) {
  // The claims on `groups` are stated through this, so it needs its own.
  claim result.0 == spoke.flange and result.1 == pattern.mounting.angle(spoke).abs()

  (spoke.flange, pattern.mounting.angle(spoke).abs())
}

// L1, L2 and so on for the left flange, and R1, R2 and so on for the right.
fn group_name(all: [Group], group: Group) -> Text {
  number = all.count(other => other.flange == group.flange and other.ticks <= group.ticks)
  match group.flange {
    :left => "L{number}"
    :right => "R{number}"
  }
}

pub fn group_table(
  pattern: Pattern,
  sizes: Sizes? = none,
  stock_lengths: List<Millimetres>? = none,
) -> Text {
  wheel = pattern.mounting.wheel
  all = groups(pattern)
  var titles: List<Text> = ["Group", "Flange", "Spokes", "Turn", "Degrees", "Crosses"]
  if sizes is not none { titles.push("Length mm") }
  if stock_lengths is not none { titles.push("Stock mm") }
  titles.push("Rim holes")

  var rows: List<List<Text>> = [titles]
  for at, group in all {
    angle = wheel.turn(group.ticks)
    var row: List<Text> = [
      group_name(all, group),
      group.flange.name,
      "{group.spokes.size}",
      "{angle}",
      angle.degrees(),
      angle.decimal(wheel.flange_holes(), 3),
    ]
    if sizes is some(given) { row.push(given.spoke_length(group.flange, angle).to_fixed()) }
    if stock_lengths is some(lengths) { row.push("{lengths[at]}") }
    row.push(format_holes(group.spokes.map(spoke => spoke.rim_hole)))
    rows.push(row)
  }

  numbers = List.filled(titles.size - 3, unicode.Align.right)
  unicode.format_table(rows, [:left, :left] + numbers + [:left])
}

pub fn lacing_table(pattern: Pattern) -> Text {
  var rows = lacing_rows(pattern, groups(pattern))
  rows.insert(0, ["Rim hole", "Flange", "Hub hole", "Lean", "Turn", "Group"])
  unicode.format_table(rows, [:right, :left, :right, :left, :right, :left])
}

// `all` is the pattern's groups.
fn lacing_rows(pattern: Pattern, all: [Group]) -> List<List<Text>> {
  proved require every spoke in pattern.spokes {
    any group in all { group.spokes.has(spoke) }
  }

  proved require every group in all {
    every spoke in group.spokes { pattern.spokes.has(spoke) }
  }

  // There's a row for each hole of the rim.
  claim result.size == pattern.mounting.wheel.rim_holes

  // Each spoke is shown in its rim hole's row.
  claim every spoke in pattern.spokes { shows_spoke(result[spoke.rim_hole], pattern, spoke) }

  // The other rows say that their hole is broken if it is, and otherwise that it's empty.
  claim every hole, row in result {
    shows_no_spoke(row, pattern, hole) or any spoke in pattern.spokes { spoke.rim_hole == hole }
  }

  wheel = pattern.mounting.wheel
  var rows = List<List<Text>>()
  for hole in 0..wheel.rim_holes {
    invariant rows.size == hole and every at, row in rows { shows_no_spoke(row, pattern, at) }

    rows.push(["{hole + 1}", if wheel.broken.has(hole) { "broken" } else { "empty" }])
  }

  for groups_done, group in all {
    invariant rows.size == wheel.rim_holes
    invariant every hole, row in rows {
      shows_no_spoke(row, pattern, hole) or any spoke in pattern.spokes { spoke.rim_hole == hole }
    }

    invariant every done in all[..groups_done] {
      every spoke in done.spokes { shows_spoke(rows[spoke.rim_hole], pattern, spoke) }
    }

    for spokes_done, spoke in group.spokes {
      invariant rows.size == wheel.rim_holes
      invariant every hole, row in rows {
        shows_no_spoke(row, pattern, hole) or any other in pattern.spokes { other.rim_hole == hole }
      }

      invariant every done in all[..groups_done] {
        every other in done.spokes { shows_spoke(rows[other.rim_hole], pattern, other) }
      }

      invariant every other in group.spokes[..spokes_done] {
        shows_spoke(rows[other.rim_hole], pattern, other)
      }

      prove every other in pattern.spokes { other.rim_hole != spoke.rim_hole or other == spoke }
      rows[spoke.rim_hole] = spoke_row(pattern, spoke, group_name(all, group))
    }
  }

  rows
}

fn spoke_row(pattern: Pattern, spoke: Spoke, take group: Text) -> List<Text> {
  claim shows_spoke(result, pattern, spoke)

  angle = pattern.mounting.angle(spoke)
  [
    "{spoke.rim_hole + 1}",
    spoke.flange.name,
    "{spoke.hub_hole + 1}",
    lean(angle),
    "{pattern.mounting.wheel.turn(angle)}",
    group,
  ]
}

spec fn shows_no_spoke(row: [Text], pattern: Pattern, hole: Int) -> Bool {
  is_broken = pattern.mounting.wheel.broken.any(broken => broken == hole)
  row.size == 2
    and row[0] == signed_decimal(hole + 1)
    and row[1] == (if is_broken { "broken" } else { "empty" })
}

// This covers the cells that say where the spoke goes, and not its Turn or its Group.
spec fn shows_spoke(row: [Text], pattern: Pattern, spoke: Spoke) -> Bool {
  angle = pattern.mounting.angle(spoke)
  row.size == 6
    and row[0] == signed_decimal(spoke.rim_hole + 1)
    and row[1] == (if spoke.flange == :left { "left" } else { "right" })
    and row[2] == signed_decimal(spoke.hub_hole + 1)
    and row[3] == (if angle == 0 { "radial" } else if angle < 0 { "backward" } else { "forward" })
}

fn lean(angle: Int) -> Str {
  if angle > 0 { "forward" } else if angle < 0 { "backward" } else { "radial" }
}

pub fn empty_hub_holes(pattern: Pattern, flange: Flange) -> Text {
  var empty = List<Int>()
  for hole in 0..pattern.mounting.wheel.flange_holes() {
    if not pattern.spokes.any(spoke => spoke.flange == flange and spoke.hub_hole == hole) {
      empty.push(hole)
    }
  }

  if empty.is_empty() { "none" } else { format_holes(empty) }
}

pub fn format_holes(holes: [Int]) -> Text { holes.map(hole => "{hole + 1}").join(" ") }
