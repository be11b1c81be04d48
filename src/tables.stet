// The tables that a mechanic builds one pattern from. Holes are shown counting from 1.
import unicode
import ./pattern { Pattern }
import ./wheel { Flange, Spoke }

// Spokes of one length. The flanges never share a group, since a hub's sides can differ in size.
pub data Group { flange: Flange, ticks: Int, spokes: List<Spoke> }

// Lists the left flange's groups and then the right's, with the shortest spokes first.
pub fn groups(pattern: Pattern) -> List<Group> {
  // A group's spokes are all on its flange and at its angle, and it has every spoke that is.
  claim every group in result {
    group.spokes
      == pattern.spokes.filter(spoke => length_key(pattern, spoke) == (group.flange, group.ticks))
  }

  // No group is empty or listed twice.
  claim every group in result { group.spokes.size > 0 }
  claim result.all_distinct(group => (group.flange, group.ticks))

  // Each spoke is in exactly one group.
  claim every spoke in pattern.spokes { result.count(group => group.spokes.has(spoke)) == 1 }

  keys = length_keys(pattern)
  all = keys.map(((flange, ticks)) => Group {
    flange,
    ticks,
    spokes: pattern.spokes.filter(spoke => length_key(pattern, spoke) == (flange, ticks)),
  })

  prove every spoke in pattern.spokes { all.count(group => group.spokes.has(spoke)) == 1 } by {
    prove every group in all {
      group.spokes.has(spoke) == ((group.flange, group.ticks) == length_key(pattern, spoke))
    }

    count_same(
      all,
      group => group.spokes.has(spoke),
      group => (group.flange, group.ticks) == length_key(pattern, spoke),
    )
    prove keys.count(key => key == length_key(pattern, spoke)) == 1
    prove all.count(group => (group.flange, group.ticks) == length_key(pattern, spoke)) == 1
  }

  all
}

fn length_keys(pattern: Pattern) -> List<(Flange, Int)> {
  claim result.all_distinct(key => key)
  claim every spoke in pattern.spokes { result.has(length_key(pattern, spoke)) }
  claim every key in result {
    any spoke in pattern.spokes { length_key(pattern, spoke) == key }
  }

  var keys = List<(Flange, Int)>()
  for at, spoke in pattern.spokes {
    invariant keys.all_distinct(key => key)
    invariant every done in pattern.spokes[..at] { keys.has(length_key(pattern, done)) }
    invariant every key in keys {
      any other in pattern.spokes { length_key(pattern, other) == key }
    }

    keys.push_unique(length_key(pattern, spoke))
  }

  keys.sort_by(((flange, ticks)) => (Int(flange), ticks))
  keys
}

fn length_key(pattern: Pattern, spoke: Spoke) -> (Flange, Int) {
  // The claims on `groups` are stated through this, so it needs its own.
  claim result.0 == spoke.flange and result.1 == pattern.mounting.angle(spoke).abs()

  (spoke.flange, pattern.mounting.angle(spoke).abs())
}

// L1, L2 and so on for the left flange, and R1, R2 and so on for the right.
fn group_name(all: [Group], group: Group) -> Text {
  number = all.count(other => other.flange == group.flange and other.ticks <= group.ticks)
  match group.flange {
    :left => "L{number}"
    :right => "R{number}"
  }
}

pub fn group_table(pattern: Pattern) -> Text {
  wheel = pattern.mounting.wheel
  all = groups(pattern)
  var rows: List<List<Text>> = [
    ["Group", "Flange", "Spokes", "Turn", "Degrees", "Crosses", "Rim holes"],
  ]
  for group in all {
    angle = wheel.turn(group.ticks)
    rows.push([
      group_name(all, group),
      group.flange.name,
      "{group.spokes.size}",
      "{angle}",
      angle.degrees(),
      angle.decimal(wheel.flange_holes(), 3),
      hole_list(group.spokes.map(spoke => spoke.rim_hole)),
    ])
  }

  unicode.format_table(rows, [:left, :left, :right, :right, :right, :right, :left])
}

// Has a row for each hole of the rim.
pub fn lacing_table(pattern: Pattern) -> Text {
  wheel = pattern.mounting.wheel
  all = groups(pattern)
  var rows = List<List<Text>>()
  for hole in 0..wheel.rim_holes { rows.push(["{hole + 1}", "empty"]) }
  for group in all {
    for spoke in group.spokes {
      angle = pattern.mounting.angle(spoke)
      rows[spoke.rim_hole] = [
        "{spoke.rim_hole + 1}",
        spoke.flange.name,
        "{spoke.hub_hole + 1}",
        lean(angle),
        "{wheel.turn(angle)}",
        group_name(all, group),
      ]
    }
  }

  rows.insert(0, ["Rim hole", "Flange", "Hub hole", "Lean", "Turn", "Group"])
  unicode.format_table(rows, [:right, :left, :right, :left, :right, :left])
}

fn lean(angle: Int) -> Str {
  if angle > 0 { "forward" } else if angle < 0 { "backward" } else { "radial" }
}

pub fn empty_hub_holes(pattern: Pattern, flange: Flange) -> Text {
  var empty = List<Int>()
  for hole in 0..pattern.mounting.wheel.flange_holes() {
    if not pattern.spokes.any(spoke => spoke.flange == flange and spoke.hub_hole == hole) {
      empty.push(hole)
    }
  }

  if empty.is_empty() { "none" } else { hole_list(empty) }
}

fn hole_list(holes: [Int]) -> Text { holes.map(hole => "{hole + 1}").join(" ") }
