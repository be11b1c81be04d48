// Rims with broken holes, with a stock or without.
import server/scenarios { CommandResult, run_command }
import ./tool { expect_answer, expect_refusal, measured, no_pattern, run_with_stock, with_tool }

const broken_24_36: [u8] = embed "../../test/expected/broken-hub-24-rim-36.txt"
const broken_12_24: [u8] = embed "../../test/expected/broken-hub-12-rim-24.txt"
const broken_stock_12_24: [u8] = embed "../../test/expected/broken-stock-hub-12-rim-24.txt"
const broken_16_24: [u8] = embed "../../test/expected/broken-hub-16-rim-24.txt"

const roomy_rim = "--hub 24 --rim 36 --min-angle 40 --max-angle 80"
const staggered_rim = "--hub 12 --rim 24 --staggered --min-angle 40 --max-angle 80"

test "broken holes are shown in the heading and the lacing table" with scenarios {
  expect_answer("{roomy_rim} --patterns 1 --broken 8,2", broken_24_36)
}

test "a repeated hole counts once, and a second list adds to the first" with scenarios {
  expect_answer("{staggered_rim} --patterns 2 --broken 24,3,24 --broken 10", broken_12_24)
}

test "anything but a list of the rim's holes is refused" with scenarios {
  with_tool(() => {
    for list in [" 0", " 2,37", " 2,,8", " 2,", " -1", " 8 2", " 8 ,2", "=", "", " 37 --broken 2"] {
      expect_refusal("{roomy_rim} --broken{list}", "--broken")
    }

    expect_refusal(
      "{roomy_rim} --broken 8 2",
      "--broken must be hole numbers from 1 to the rim's count, with commas between them (8,2)",
    )
    expect run_command("{roomy_rim} --broken=1,36").exit_code == 0
  })
}

test "broken holes work with a stock" with scenarios {
  with_tool(() => {
    expect run_with_stock("{staggered_rim} --patterns 1 {measured} --broken 7", "254 6\n248 6\n")
      == CommandResult { stdout: broken_stock_12_24.utf8_lossy() }
  })
}

test "the hub is turned in the rim, so that a broken hole is one of the empty ones" with scenarios {
  with_tool(() => {
    printed = run_command("{roomy_rim} --patterns 1 --broken 1").stdout
    expect printed.contains(
      "      1      24        6       2    1            0          0  55 to 60"
    )
    expect printed.contains("left hub hole 1 is 1/36 turn (10 deg) clockwise from rim hole 1.")
    expect printed.contains("\n       1  broken\n       2  left ")
  })
}

test "a pattern is shifted by as few holes as will clear the broken one" with scenarios {
  expect_answer(
    "--hub 16 --rim 24 --min-angle 40 --max-angle 80 --patterns 1 --broken 1",
    broken_16_24,
  )
}

test "says that the broken holes leave no pattern, with a stock or without" with scenarios {
  question = "--hub 8 --rim 8 --min-angle 0 --max-angle 80 --broken 1,2,3,4,5,6,7,8"
  with_tool(() => {
    expect run_command(question) == no_pattern(
      "with the broken holes left empty, no pattern has all its spokes from 0 turn (0 deg) to 2/9 turn (80 deg)"
    )
    for stock in ["", "240 99\n241 99"] {
      expect run_with_stock("{question} {measured}", stock) == run_command(question)
    }
  })
}

// Spokes of this length only suit a quarter turn, and a pair on each flange fills this rim's
// sector.
test "says that the broken holes leave none that the stock can build" with scenarios {
  question = "--hub 8 --rim 8 --min-angle 0 --max-angle 90 {measured}"
  with_tool(() => {
    expect run_with_stock(question, "266 8").exit_code == 0
    expect run_with_stock("{question} --broken 1", "266 8") == no_pattern(
      "with the broken holes left empty, no pattern can be built from this stock. Without --stock, this wheel takes 4 spokes."
    )
    expect run_with_stock("{question} --broken 1", "100 8") == no_pattern(
      "no pattern can be built from this stock. Without --stock, this wheel takes 4 spokes."
    )
  })
}

test "the broken holes aren't blamed if there's no pattern anyway" with scenarios {
  with_tool(() => {
    for question in [
      "--hub 18 --rim 32 --min-angle 0 --max-angle 90",
      "--hub 36 --rim 24 --offset 7deg --min-angle 0 --max-angle 90",
      "--hub 36 --rim 36 --min-angle 56 --max-angle 59.9",
    ] {
      expect run_command("{question} --broken 3") == run_command(question)
      expect run_with_stock("{question} {measured} --broken 3", "250 99") == run_command(question)
    }
  })
}
