// The wheel's sizes, and the spoke lengths that they give.
import server/scenarios { run_command }
import ./tool { expect_answer, expect_refusal, first_parts, measured, with_sizes, with_tool }

const lengths_36_24: [u8] = embed "../../test/expected/lengths-hub-36-rim-24.txt"
const lengths_12_24: [u8] = embed "../../test/expected/lengths-hub-12-rim-24.txt"

test "sizes add a length to each group" with scenarios {
  expect_answer(
    "{first_parts} --min-angle 40 --max-angle 80 --patterns 1 {measured}",
    lengths_36_24,
  )
}

test "sizes may end in mm, and differ between the flanges" with scenarios {
  question = "--hub 12 --rim 24 --offset 15deg --staggered --min-angle 0 --max-angle 30"
  expect_answer(
    "{question} --patterns 2 --erd 388.5mm --flange-diameter 44.5mm,90mm --flange-distance 32.4,12",
    lengths_12_24,
  )
}

test "the sizes come together, and those left out are named" with scenarios {
  (given, missing) = each(
    ("--erd 530 --flange-diameter 50", "--flange-distance"),
    ("--erd 530 --flange-distance 30", "--flange-diameter"),
    ("--flange-diameter 50 --flange-distance 30", "--erd"),
    ("--erd 530", "--flange-diameter, --flange-distance"),
    ("--flange-diameter 50", "--erd, --flange-distance"),
    ("--flange-distance 30", "--erd, --flange-diameter"),
  )

  with_tool(() => {
    expect_refusal(
      "{first_parts} --min-angle 47.5 --max-angle 47.5 {given}",
      "also need {missing} (",
    )
  })
}

test "a size is accepted up to its limits, and no further" with scenarios {
  with_tool(() => {
    expect run_command(with_sizes("100", "10,50", "0,200")).exit_code == 0
    expect run_command(with_sizes("1000", "950,10", "200mm,0mm")).exit_code == 0
    for erd in ["99.9", "1000.1", "530.25", "530,530", "-530"] {
      expect_refusal(with_sizes(erd, "10", "30"), "--erd")
    }

    for diameter in ["9.9,50", "50,9.9", "480.1,50", "50,480.1", "50,50,50", "5cm"] {
      expect_refusal(with_sizes("530", diameter, "30"), "--flange-diameter")
    }

    for distance in ["200.1,20", "20,200.1", "-1", "30,"] {
      expect_refusal(with_sizes("530", "50", distance), "--flange-distance")
    }
  })
}
