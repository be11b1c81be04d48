// Which patterns a stock can build, and what the answer says of it.
import server/scenarios { CommandResult, run_command }
import ./tool { measured, no_pattern, one_angle, run_with_stock, usual_angles, with_tool }

const stock_36_24: [u8] = embed "../../test/expected/stock-hub-36-rim-24.txt"
const stock_16_12: [u8] = embed "../../test/expected/stock-hub-16-rim-12.txt"
const fewer_spokes_36_24: [u8] = embed "../../test/expected/stock-fewer-spokes-hub-36-rim-24.txt"

test "a stock gives each group a length, and leaves one for the next" with scenarios {
  with_tool(() => {
    expect run_with_stock("{one_angle} {measured} --tolerance 0.6", "249 12\n250 12\n")
      == CommandResult { stdout: stock_36_24.utf8_lossy() }
  })
}

test "a tie goes to the shorter length, and what to take comes before the notes" with scenarios {
  question = "--hub 16 --rim 12 --min-angle 0 --max-angle 10 --patterns 1"
  with_tool(() => {
    expect run_with_stock(
      "{question} --erd 530 --flange-diameter 50 --flange-distance 28.6 --tolerance 2",
      "# bin 4\n241.5mm 40\n\n239.5 1\n240.5 0\n239.5 3\n",
    ) == CommandResult { stdout: stock_16_12.utf8_lossy() }
  })
}

test "a stock can build a pattern that isn't listed without it" with scenarios {
  with_tool(() => {
    printed = run_with_stock("{usual_angles} {measured}", "250 12\n252 12\n").stdout
    expect printed.contains("Stock tolerance:  1 mm\n") and not printed.contains("Without --stock")
    expect printed.contains("Pattern 1: 24 spokes") and not printed.contains("Pattern 2")
    expect printed.contains("Take from stock: 12 of 250 mm, 12 of 252 mm\n")
  })
}

test "with unlike flanges, a pattern is listed the way round that can be built" with scenarios {
  arguments = "{usual_angles} {measured} --tolerance 0"
  with_tool(() => {
    expect run_with_stock(arguments, "250.3 6\n254 6\n251.1 12").stdout
      .contains("L1     left         6   5/36       50      2.5      250.3     250.3")
    expect run_with_stock(arguments, "249.3 6\n253 6\n252.1 12").stdout
      .contains("R1     right        6   5/36       50      2.5      249.3     249.3")
  })
}

test "says how many spokes the wheel would take without the stock" with scenarios {
  with_tool(() => {
    outcome = run_with_stock("{usual_angles} {measured}", "246 12\n264 12\n")
    expect outcome == CommandResult { stdout: fewer_spokes_36_24.utf8_lossy() }
    expect run_command("{usual_angles} {measured} --stock=stock.txt") == outcome
  })
}

test "says that the stock builds nothing, unless nothing could" with scenarios {
  with_tool(() => {
    for stock in ["249 12\n250 12\n", ""] {
      expect run_with_stock("{one_angle} {measured} --tolerance 0.5", stock) == no_pattern(
        "no pattern can be built from this stock. Without --stock, this wheel takes 24 spokes."
      )
    }

    for question in [
      "--hub 18 --rim 32 --min-angle 0 --max-angle 90",
      "--hub 36 --rim 24 --offset 7deg --min-angle 0 --max-angle 90",
      "--hub 36 --rim 36 --min-angle 56 --max-angle 59.9",
    ] {
      expect run_with_stock("{question} {measured}", "250 99") == run_command(question)
    }
  })
}
