// How the offset and the limits are written, and which are refused.
import server/scenarios { run_command }
import ../samples { Digit, written }
import ./tool { expect_answer, expect_refusal, with_tool }

const hub_16_rim_8: [u8] = embed "../../test/expected/hub-16-rim-8.txt"

test "angles may be written with deg" with scenarios {
  expect_answer(
    "--hub 16 --rim 8 --offset 22.5deg --min-angle 20deg --max-angle 70 --patterns 1",
    hub_16_rim_8,
  )
}

test "an angle means the same in each form that's allowed" with scenarios {
  with_tool(() => {
    parts = "--hub 16 --rim 8"
    in_turns = run_command("{parts} --offset 1/16 --min-angle 1/18 --max-angle 7/36")
    expect in_turns.stdout.contains("Flange offset:    1/16 turn (22.5 deg)\n")
    for limits in ["--min-angle 20deg --max-angle 70", "--min-angle 20 --max-angle 70deg"] {
      expect run_command("{parts} --offset 22.5deg {limits}") == in_turns
    }

    for zero in ["0", "0.0", "0deg", "0/1"] {
      expect run_command("{parts} --offset {zero} --min-angle 20 --max-angle 70").stdout
        .contains("Flange offset:    0 turn (0 deg)\n")
    }
  })
}

test "a limit that a spoke misses by a hair still rules it out" with scenarios {
  with_tool(() => {
    three_cross = "--hub 36 --rim 36"
    expect run_command("{three_cross} --min-angle 60 --max-angle 60").exit_code == 0
    for limits in [
      "--min-angle 59 --max-angle 59.9999999999999999",
      "--min-angle 60.0000000000000001 --max-angle 61",
      "--min-angle 59 --max-angle 1000000000000000000/6000000000000000001",
    ] {
      outcome = run_command("{three_cross} {limits}")
      expect outcome.exit_code == 1 and outcome.stdout == ""
      expect outcome.stderr.contains("no pattern has all its spokes from")
    }
  })
}

test "limits that make no sense are refused" with scenarios {
  with_tool(() => {
    parts = "--hub 36 --rim 24"
    expect_refusal("{parts} --min-angle 40", "--max-angle is needed")
    expect_refusal("{parts} --min-angle 41 --max-angle 40", "--min-angle is above --max-angle")
    expect_refusal("{parts} --min-angle 0 --max-angle 1/2", "must be less than half a turn")
    expect_refusal("{parts} --min-angle -5 --max-angle 40", "as a fraction of a turn")
    expect_refusal("{parts} --min-angle 0 --max-angle 40 --patterns 0", "must be at least 1")
  })
}

test "an angle with too many decimals is refused for that reason" with scenarios {
  with_tool(() => {
    long = "12.85714285714285714285"
    for angles in [
      "--offset {long}deg --min-angle 0 --max-angle 80",
      "--min-angle {long} --max-angle 80",
      "--min-angle 0 --max-angle {long}",
    ] {
      expect_refusal("--hub 28 --rim 24 {angles}", "at most 16 decimals")
    }
  })
}

fn expect_offset_refusal(offset: Str) {
  for part in ["an angle and not a distance in millimetres", "(22.5deg)", "(1/16)"] {
    expect_refusal("--hub 24 --rim 36 {offset} --min-angle 40 --max-angle 80", part)
  }
}

test "deg only goes straight after a number of degrees" with scenarios {
  with_tool(() => {
    for offset in ["1/16deg", "0/1deg", "10 deg", "deg"] {
      expect_offset_refusal("--offset {offset}")
    }

    for limits in ["--min-angle 1/9deg --max-angle 80", "--min-angle 40 --max-angle 2/9deg"] {
      expect_refusal("--hub 36 --rim 24 {limits}", "as a fraction of a turn")
    }

    expect_refusal(
      "--hub 36 --offset 10deg --rim 540 mm --min-angle 40 --max-angle 80",
      "doesn't take any operands",
    )
  })
}

test "an offset that may be in millimetres is refused" with scenarios {
  with_tool(() => {
    expect_refusal("--hub 24 --rim 36 --offset 25 --min-angle 40 --max-angle 80", "millimetres")
    expect_refusal("--hub 36 --rim 24 --offset 35mm --min-angle 40 --max-angle 80", "millimetres")
  })
}

test "a distance of any size is refused, and told how to write an angle" (
  whole: List<Digit>,
  decimals: List<Digit>,
) with scenarios {
  number = if decimals.is_empty() {
    "0{written(whole)}"
  } else {
    "{written(whole)}.{written(decimals)}"
  }

  is_zero = (whole + decimals).all(digit => digit == 0)
  with_tool(() => {
    for unit in ["", "mm", " mm"] {
      if is_zero and unit == "" { continue }
      expect_offset_refusal("--offset {number}{unit}")
      expect_offset_refusal("--offset={number}{unit}")
    }
  })
}
