// The notes on a pattern, and their order.
import server/scenarios { run_command }
import ./tool { expect_answer, run_with_stock, with_tool }

const hub_12_rim_18: [u8] = embed "../../test/expected/hub-12-rim-18.txt"
const hub_36_rim_32: [u8] = embed "../../test/expected/hub-36-rim-32.txt"
const hub_16_rim_12: [u8] = embed "../../test/expected/hub-16-rim-12.txt"
const hub_8_rim_12: [u8] = embed "../../test/expected/hub-8-rim-12.txt"
const reversing_32_16: [u8] = embed "../../test/expected/reversing-hub-32-rim-16.txt"
const reversing_12_16: [u8] = embed "../../test/expected/reversing-hub-12-rim-16.txt"

fn notes_of(arguments: Str) -> List<Text> {
  outcome = run_command("{arguments} --patterns 1")
  expect outcome.exit_code == 0
  outcome.stdout.lines().filter(line => line.starts_with("Note: ")).map(line => "{line}")
}

test "radial flanges and very wide angles get a note" with scenarios {
  with_tool(() => {
    radial = run_command("--hub 32 --rim 32 --min-angle 0 --max-angle 0").stdout
    expect radial.contains("every left spoke is radial")
      and radial.contains("every right spoke is radial")
    expect run_command("--hub 32 --rim 32 --min-angle 90 --max-angle 90").stdout
      .contains("Note: spokes at a quarter turn")
    expect not run_command("--hub 36 --rim 36 --min-angle 80 --max-angle 80").stdout
      .contains("Note:")
  })
}

test "a flange is nearly radial below 10 degrees, and not at 10" with scenarios {
  with_tool(() => {
    barely =
      "spoke is less than 10 deg from radial, so that flange can barely drive or brake the rim."
    expect notes_of("--hub 36 --rim 32 --min-angle 0 --max-angle 1").first_items(2)
      == ["Note: every left {barely}", "Note: every right {barely}"]
    expect notes_of("--hub 12 --rim 18 --offset 0 --min-angle 10 --max-angle 10").is_empty()
  })
}

test "spokes at exactly 10 degrees get no note" with scenarios {
  expect_answer(
    "--hub 12 --rim 18 --offset 0 --min-angle 10deg --max-angle 10deg --patterns 100",
    hub_12_rim_18,
  )
}

const other_way_round = "Note: the hub can go in the other way round, which swaps the flanges' jobs but may need other spoke lengths."
const half_radial = "--hub 32 --rim 16 --min-angle 0 --max-angle 20 --erd 530 --flange-distance 30"

test "with one radial flange, a note says that the hub can go in the other way round"
    with scenarios {
  expect_answer("{half_radial} --flange-diameter 90,45", reversing_32_16)
}

test "the note on reversing follows the flange's, on a staggered rim with a broken hole too"
    with scenarios {
  expect_answer(
    "--hub 12 --rim 16 --staggered --min-angle 0 --max-angle 15 --patterns 1 --broken 3",
    reversing_12_16,
  )
}

test "the lengths for the other way round come from swapping the sizes" with scenarios {
  with_tool(() => {
    swapped = run_command("{half_radial} --flange-diameter 45,90").stdout
    expect swapped.contains(" 243.1  1 3 5 ") and swapped.contains(" 221.9  2 4 6 ")
    expect run_with_stock("{half_radial} --flange-diameter 90,45", "222 8\n243 8\n").stdout
      .contains(
        "every right spoke is radial, so that flange can't drive or brake the rim.\n{other_way_round}\n"
      )
  })
}

fn spacing_note(angle: Str) -> Text {
  "Note: neighbouring spokes are up to {angle} apart, and nothing holds the rim between them."
}

test "spokes more than 1/8 turn apart get a note, even if no hole is empty" with scenarios {
  with_tool(() => {
    expect notes_of("--hub 36 --rim 32 --min-angle 59 --max-angle 61")
      == [spacing_note("7/32 turn (78.75 deg)")]
    expect notes_of("--hub 16 --rim 8 --offset 22.5deg --min-angle 20 --max-angle 70").is_empty()
    expect notes_of("--hub 6 --rim 6 --min-angle 0 --max-angle 0").last()
      == spacing_note("1/6 turn (60 deg)")
  })
}

test "a sparse pattern is listed, with its note" with scenarios {
  expect_answer("--hub 36 --rim 32 --min-angle 59 --max-angle 61 --patterns 1", hub_36_rim_32)
}

test "the flanges' notes come before the one on spacing" with scenarios {
  expect_answer(
    "--hub 16 --rim 12 --offset 1/16 --min-angle 0 --max-angle 10 --patterns 1",
    hub_16_rim_12,
  )
}

test "the quarter-turn note comes before the one on spacing" with scenarios {
  expect_answer("--hub 8 --rim 12 --min-angle 90 --max-angle 120 --patterns 1", hub_8_rim_12)
}
