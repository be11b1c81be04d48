import ./samples { answered, crossed, lacings, searched, spare_holes, usual }
import ./wheel { Hole }

test "a list that leaves the broken holes empty already stays as it is" {
  wheel = Wheel { ..usual(each(12, 16, 24), each(36, 48)), is_staggered: each(false, true) }
  wanted = each(1, 2)
  intact = searched(wheel, crossed(), wanted)
  spare = spare_holes(intact, wheel.rim_holes)
  expect not intact.best.is_empty() and not spare.is_empty()
  for broken in [spare, copy spare.last_items(1)] {
    findings = answered(Wheel { ..wheel, broken }, crossed(), wanted).findings
    expect lacings(findings) == lacings(intact) and findings.missed == intact.missed
  }
}

test "one broken hole costs nothing if holes are left empty anyway, even in a hurry" {
  wheel = usual(each(24, 28, 32), 36)
  allowed = each(20_000, 10_000_000)
  intact = searched(wheel, crossed(), 3, allowed)
  findings = answered(
    Wheel { ..wheel, broken: [Hole(each(0, 1, 17, 35))] },
    crossed(),
    3,
    allowed: allowed,
  ).findings
  expect findings.best.map(found => found.score) == intact.best.map(found => found.score)
  expect not findings.best.is_empty() and findings.missed == intact.missed
}
