import ./samples { answered, crossed, lacings, searched, supply_of, usual }
import ./wheel { Wheel }

fn everything() -> Supply {
  supply_of(List.filled_by(40, index => "{235 + index} 1000\n").join(""))
}

test "a stock that can build everything changes no lacing, even if the search stops early" {
  wheel = usual(each(36, 40), each(24, 32, 36))
  allowed = each(60_000, 200_000, 10_000_000)
  without = searched(wheel, crossed(), 3, allowed)
  findings = answered(wheel, crossed(), 3, everything(), allowed).findings
  expect lacings(findings) == lacings(without) and findings.missed == without.missed
}

test "the best pattern keeps its lacing if the stock builds it, and not the rest of the list" {
  without = searched(usual(36, 24), crossed(), 3)
  findings = answered(usual(36, 24), crossed(), 3, supply_of("251 18\n254 6")).findings
  expect lacings(findings) != lacings(without)
  expect lacings(findings)[0] == lacings(without)[0]
}

// These lengths serve many angles, so there are far too many lacings to try them all.
test "a short stock doesn't send the search after more spokes than it has" {
  findings = answered(
    usual(36, 32),
    crossed(),
    1,
    supply_of("248 7\n251 7\n254 7\n257 7"),
    10_000_000,
  ).findings
  expect findings.missed == :nothing and findings.most_spokes() == 16
}

test "with broken holes, a stock is compared with the answer that has them too" {
  wheel = Wheel { ..usual(36, 24), broken: [4, 9] }
  without = answered(wheel, crossed(), 3).findings
  expect 0 < without.most_spokes() < 24
  expect lacings(answered(wheel, crossed(), 3, everything()).findings) == lacings(without)
  expect answered(wheel, crossed(), 3, supply_of(each("", "251 12"))).stock?.spokes_without
    == without.most_spokes()
}
