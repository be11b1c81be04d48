// The printed patterns, the length of the list, and the messages that there's none.
import server/scenarios { CommandResult, run_command }
import ./tool { expect_refusal, no_pattern, with_tool }

const hub_36_rim_24: [u8] = embed "../../test/expected/hub-36-rim-24.txt"

test "prints a comparison, and each pattern's tables" with scenarios {
  with_tool(() => {
    expect run_command(
      "--hub 36 --rim 24 --offset 10deg --min-angle 1/9 --max-angle 80 --patterns 2"
    ) == CommandResult { stdout: hub_36_rim_24.utf8_lossy() }
  })
}

test "every answer cautions, and none speaks of a test" with scenarios {
  with_tool(() => {
    for parts in ["--hub 24 --rim 36", "--hub 32 --rim 32", "--hub 36 --rim 27"] {
      printed = run_command("{parts} --min-angle 0 --max-angle 90").stdout
      expect printed.contains("Their strength and their spokes' clearance are\nunknown")
      expect not ["test", "strong", "safe"].any(word => printed.lower_ascii().contains(word))
    }
  })
}

test "a staggered rim keeps each flange to its own holes" with scenarios {
  with_tool(() => {
    printed = run_command("--hub 24 --rim 36 --staggered --min-angle 40 --max-angle 80").stdout
    expect printed.contains("36 holes, staggered (hole 1 has to face left)")
    expect printed.contains("Pattern 1: 24 spokes")
    expect run_command("--hub 32 --rim 18 --staggered --min-angle 0 --max-angle 90") == no_pattern(
      "no pattern can repeat, because a flange's hole count (16) and the rim's on each side (9) have no common divisor above 1"
    )
    expect_refusal(
      "--hub 36 --rim 27 --staggered --min-angle 0 --max-angle 90",
      "an even number of holes",
    )
  })
}

test "says why there's no pattern" with scenarios {
  with_tool(() => {
    expect run_command("--hub 18 --rim 32 --min-angle 0 --max-angle 90") == no_pattern(
      "no pattern can repeat, because a flange's hole count (9) and the rim's (32) have no common divisor above 1"
    )
    for angles in ["--min-angle 0 --max-angle 90", "--min-angle 40 --max-angle 80"] {
      expect run_command("--hub 36 --rim 24 --offset 7deg {angles}") == no_pattern(
        "no pattern can balance both flanges, because the offset isn't a multiple of 1/144 turn (2.5 deg)"
      )
    }

    expect run_command("--hub 36 --rim 36 --min-angle 56 --max-angle 59.9") == no_pattern(
      "no pattern has all its spokes from 7/45 turn (56 deg) to 599/3600 turn (59.9 deg)"
    )
  })
}

test "a wheel that can't exist is refused" with scenarios {
  with_tool(() => {
    angles = "--min-angle 40 --max-angle 80"
    expect_refusal("--rim 24 {angles}", "--hub is needed")
    expect_refusal("--hub 35 --rim 24 {angles}", "must be an even number from 2 to 1000")
    expect_refusal("--hub 0 --rim 24 {angles}", "must be an even number from 2 to 1000")
    expect_refusal("--hub 36 --rim 0 {angles}", "must be from 1 to 1000")
    expect_refusal("--hub 36 --rim 1001 {angles}", "must be from 1 to 1000")
    expect_refusal(
      "--hub 36 --rim 24 --offset 20deg {angles}",
      "less than the one between a flange's holes",
    )
    expect_refusal("--hub 36 --rim 24 --offset 9mm {angles}", "as a fraction of a turn")
  })
}

test "a list of more than 100 patterns is refused" with scenarios {
  with_tool(() => {
    for count in ["101", "1000000", "99999999999999999999999"] {
      expect_refusal("--hub 36 --rim 24 --min-angle 40 --max-angle 80 --patterns {count}", "100")
    }
  })
}

test "a list of 100 patterns is printed" with scenarios {
  with_tool(() => {
    printed = run_command("--hub 24 --rim 24 --min-angle 0 --max-angle 100 --patterns 100").stdout
    expect printed.count("\nOnce laced") == 100
  })
}
