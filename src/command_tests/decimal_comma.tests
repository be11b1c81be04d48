// A size like 32,5 could be one number or two.
import server/scenarios { run_command }
import ../samples { Digit, written }
import ./tool {
  expect_answer, expect_refusal, measured, one_angle, run_with_stock, with_sizes, with_tool,
}

const distances_36_24: [u8] = embed "../../test/expected/distances-hub-36-rim-24.txt"

test "a distance with a decimal comma is refused, and shown both ways" with scenarios {
  with_tool(() => {
    expect_refusal(
      with_sizes("530", "50", "32,5"),
      "--flange-distance could be one size or two: write 32.5 for both flanges, or 32mm,5mm for left and right",
    )
    expect_refusal(
      with_sizes("530", "50", "28,0mm"),
      "write 28.0 for both flanges, or 28mm,0mm for",
    )
  })
}

test "the pair that the refusal shows gives each flange its own lengths" with scenarios {
  expect_answer("{with_sizes("530", "50", "32mm,5mm")} --patterns 1", distances_36_24)
}

test "any other pair of distances is the left's and the right's" with scenarios {
  (distance, read) = each(
    ("32mm,5mm", "left 32 mm, right 5 mm"),
    ("32mm,5", "left 32 mm, right 5 mm"),
    ("32,5.0", "left 32 mm, right 5 mm"),
    ("32.0,5", "left 32 mm, right 5 mm"),
    ("32,05", "left 32 mm, right 5 mm"),
    ("32,.5", "left 32 mm, right 0.5 mm"),
    ("32,50", "left 32 mm, right 50 mm"),
  )

  with_tool(() => {
    expect run_command(with_sizes("530", "50", distance)).stdout
      .contains("Flange distance:  {read}\n")
  })
}

test "no size is read as two if it could be one number with a decimal comma" (
  first: Digit,
  others: List<Digit>,
  decimal: Digit,
) with scenarios {
  whole = "{first}{written(others)}"
  with_tool(() => {
    for unit in ["", "mm"] {
      size = "{whole},{decimal}{unit}"
      for option in ["--erd", "--flange-diameter", "--flange-distance", "--tolerance"] {
        expect_refusal("{one_angle} {measured} {option} {size}", "lace: {option}")
      }

      expect_refusal(
        "{one_angle} {measured} --flange-distance={size}",
        "write {whole}.{decimal} for both flanges, or {whole}mm,{decimal}mm for",
      )
      expect run_with_stock("{one_angle} {measured}", "{size} 24").exit_code == 2
    }
  })
}
