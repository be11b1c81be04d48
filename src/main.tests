// These tests run the real main on a simulated machine.
import server/scenarios { CommandResult, read_file, run_command, write_file }

fn with_tool(scene: fn()) { scenarios.run(main, autostart: false, scene) }

fn expect_refusal(arguments: Str, message: Str) {
  outcome = run_command(arguments)
  expect outcome.exit_code == 2 and outcome.stdout == ""
  expect outcome.stderr.contains(message)
  expect outcome.stderr.starts_with("lace: ") and outcome.stderr.ends_with(" (see --help)\n")
}

fn expect_offset_refusal(offset: Str) {
  for part in ["an angle and not a distance in millimetres", "(22.5deg)", "(1/16)"] {
    expect_refusal("--hub 24 --rim 36 {offset} --min-angle 40 --max-angle 80", part)
  }
}

fn no_pattern(reason: Str) -> CommandResult {
  CommandResult { exit_code: 1, stderr: "lace: {reason}\n" }
}

fn expect_answer(arguments: Str, answer: [u8]) {
  with_tool(() => {
    expect run_command(arguments) == CommandResult { stdout: answer.utf8_lossy() }
  })
}

const hub_36_rim_24: [u8] = embed "../test/expected/hub-36-rim-24.txt"
const hub_16_rim_8: [u8] = embed "../test/expected/hub-16-rim-8.txt"
const hub_12_rim_18: [u8] = embed "../test/expected/hub-12-rim-18.txt"
const hub_36_rim_32: [u8] = embed "../test/expected/hub-36-rim-32.txt"
const hub_16_rim_12: [u8] = embed "../test/expected/hub-16-rim-12.txt"
const hub_8_rim_12: [u8] = embed "../test/expected/hub-8-rim-12.txt"

test "prints a comparison, and each pattern's tables" with scenarios {
  with_tool(() => {
    expect run_command(
      "--hub 36 --rim 24 --offset 10deg --min-angle 1/9 --max-angle 80 --patterns 2"
    ) == CommandResult { stdout: hub_36_rim_24.utf8_lossy() }
  })
}

test "angles may be written with deg" with scenarios {
  expect_answer(
    "--hub 16 --rim 8 --offset 22.5deg --min-angle 20deg --max-angle 70 --patterns 1",
    hub_16_rim_8,
  )
}

test "spokes at exactly 10 degrees get no note" with scenarios {
  expect_answer(
    "--hub 12 --rim 18 --offset 0 --min-angle 10deg --max-angle 10deg --patterns 100",
    hub_12_rim_18,
  )
}

test "a sparse pattern is listed, with its note" with scenarios {
  expect_answer("--hub 36 --rim 32 --min-angle 59 --max-angle 61 --patterns 1", hub_36_rim_32)
}

test "the flanges' notes come before the one on spacing" with scenarios {
  expect_answer(
    "--hub 16 --rim 12 --offset 1/16 --min-angle 0 --max-angle 10 --patterns 1",
    hub_16_rim_12,
  )
}

test "the quarter-turn note comes before the one on spacing" with scenarios {
  expect_answer("--hub 8 --rim 12 --min-angle 90 --max-angle 120 --patterns 1", hub_8_rim_12)
}

test "every answer cautions, and none speaks of a test" with scenarios {
  with_tool(() => {
    for parts in ["--hub 24 --rim 36", "--hub 32 --rim 32", "--hub 36 --rim 27"] {
      printed = run_command("{parts} --min-angle 0 --max-angle 90").stdout
      expect printed.contains("Their strength and their spokes' clearance are\nunknown")
      expect not ["test", "strong", "safe"].any(word => printed.lower_ascii().contains(word))
    }
  })
}

test "radial flanges and very wide angles get a note" with scenarios {
  with_tool(() => {
    radial = run_command("--hub 32 --rim 32 --min-angle 0 --max-angle 0").stdout
    expect radial.contains("every left spoke is radial")
      and radial.contains("every right spoke is radial")
    expect run_command("--hub 32 --rim 32 --min-angle 90 --max-angle 90").stdout
      .contains("Note: spokes at a quarter turn")
    expect not run_command("--hub 36 --rim 36 --min-angle 80 --max-angle 80").stdout
      .contains("Note:")
  })
}

fn notes_of(arguments: Str) -> List<Text> {
  outcome = run_command("{arguments} --patterns 1")
  expect outcome.exit_code == 0
  outcome.stdout.lines().filter(line => line.starts_with("Note: ")).map(line => "{line}")
}

test "a flange is nearly radial below 10 degrees, and not at 10" with scenarios {
  with_tool(() => {
    barely =
      "spoke is less than 10 deg from radial, so that flange can barely drive or brake the rim."
    expect notes_of("--hub 36 --rim 32 --min-angle 0 --max-angle 1").first_items(2)
      == ["Note: every left {barely}", "Note: every right {barely}"]
    expect notes_of("--hub 12 --rim 18 --offset 0 --min-angle 10 --max-angle 10").is_empty()
  })
}

fn spacing_note(angle: Str) -> Text {
  "Note: neighbouring spokes are up to {angle} apart, and nothing holds the rim between them."
}

test "spokes more than 1/8 turn apart get a note, even if no hole is empty" with scenarios {
  with_tool(() => {
    expect notes_of("--hub 36 --rim 32 --min-angle 59 --max-angle 61")
      == [spacing_note("7/32 turn (78.75 deg)")]
    expect notes_of("--hub 16 --rim 8 --offset 22.5deg --min-angle 20 --max-angle 70").is_empty()
    expect notes_of("--hub 6 --rim 6 --min-angle 0 --max-angle 0").last()
      == spacing_note("1/6 turn (60 deg)")
  })
}

test "a staggered rim keeps each flange to its own holes" with scenarios {
  with_tool(() => {
    printed = run_command("--hub 24 --rim 36 --staggered --min-angle 40 --max-angle 80").stdout
    expect printed.contains("36 holes, staggered (hole 1 has to face left)")
    expect printed.contains("Pattern 1: 24 spokes")
    expect run_command("--hub 32 --rim 18 --staggered --min-angle 0 --max-angle 90") == no_pattern(
      "no pattern can repeat, because a flange's hole count (16) and the rim's on each side (9) have no common divisor above 1"
    )
    expect_refusal(
      "--hub 36 --rim 27 --staggered --min-angle 0 --max-angle 90",
      "an even number of holes",
    )
  })
}

test "says why there's no pattern" with scenarios {
  with_tool(() => {
    expect run_command("--hub 18 --rim 32 --min-angle 0 --max-angle 90") == no_pattern(
      "no pattern can repeat, because a flange's hole count (9) and the rim's (32) have no common divisor above 1"
    )
    for angles in ["--min-angle 0 --max-angle 90", "--min-angle 40 --max-angle 80"] {
      expect run_command("--hub 36 --rim 24 --offset 7deg {angles}") == no_pattern(
        "no pattern can balance both flanges, because the offset isn't a multiple of 1/144 turn (2.5 deg)"
      )
    }

    expect run_command("--hub 36 --rim 36 --min-angle 56 --max-angle 59.9") == no_pattern(
      "no pattern has all its spokes from 7/45 turn (56 deg) to 599/3600 turn (59.9 deg)"
    )
  })
}

test "a limit that a spoke misses by a hair still rules it out" with scenarios {
  with_tool(() => {
    three_cross = "--hub 36 --rim 36"
    expect run_command("{three_cross} --min-angle 60 --max-angle 60").exit_code == 0
    for limits in [
      "--min-angle 59 --max-angle 59.9999999999999999",
      "--min-angle 60.0000000000000001 --max-angle 61",
      "--min-angle 59 --max-angle 1000000000000000000/6000000000000000001",
    ] {
      outcome = run_command("{three_cross} {limits}")
      expect outcome.exit_code == 1 and outcome.stdout == ""
      expect outcome.stderr.contains("no pattern has all its spokes from")
    }
  })
}

test "an angle with too many decimals is refused for that reason" with scenarios {
  with_tool(() => {
    long = "12.85714285714285714285"
    for angles in [
      "--offset {long}deg --min-angle 0 --max-angle 80",
      "--min-angle {long} --max-angle 80",
      "--min-angle 0 --max-angle {long}",
    ] {
      expect_refusal("--hub 28 --rim 24 {angles}", "at most 16 decimals")
    }
  })
}

test "an offset that may be in millimetres is refused" with scenarios {
  with_tool(() => {
    expect_refusal("--hub 24 --rim 36 --offset 25 --min-angle 40 --max-angle 80", "millimetres")
    expect_refusal("--hub 36 --rim 24 --offset 35mm --min-angle 40 --max-angle 80", "millimetres")
  })
}

test "an angle means the same in each form that's allowed" with scenarios {
  with_tool(() => {
    parts = "--hub 16 --rim 8"
    in_turns = run_command("{parts} --offset 1/16 --min-angle 1/18 --max-angle 7/36")
    expect in_turns.stdout.contains("Flange offset:    1/16 turn (22.5 deg)\n")
    for limits in ["--min-angle 20deg --max-angle 70", "--min-angle 20 --max-angle 70deg"] {
      expect run_command("{parts} --offset 22.5deg {limits}") == in_turns
    }

    for zero in ["0", "0.0", "0deg", "0/1"] {
      expect run_command("{parts} --offset {zero} --min-angle 20 --max-angle 70").stdout
        .contains("Flange offset:    0 turn (0 deg)\n")
    }
  })
}

test "deg only goes straight after a number of degrees" with scenarios {
  with_tool(() => {
    for offset in ["1/16deg", "0/1deg", "10 deg", "deg"] {
      expect_offset_refusal("--offset {offset}")
    }

    for limits in ["--min-angle 1/9deg --max-angle 80", "--min-angle 40 --max-angle 2/9deg"] {
      expect_refusal("--hub 36 --rim 24 {limits}", "as a fraction of a turn")
    }

    expect_refusal(
      "--hub 36 --offset 10deg --rim 540 mm --min-angle 40 --max-angle 80",
      "doesn't take any operands",
    )
  })
}

type Digit = Int where 0 <= it <= 9

fn written(digits: [Digit]) -> Text { digits.map(digit => "{digit}").join("") }

test "a distance of any size is refused, and told how to write an angle" (
  whole: List<Digit>,
  decimals: List<Digit>,
) with scenarios {
  number = if decimals.is_empty() {
    "0{written(whole)}"
  } else {
    "{written(whole)}.{written(decimals)}"
  }

  is_zero = (whole + decimals).all(digit => digit == 0)
  with_tool(() => {
    for unit in ["", "mm", " mm"] {
      if is_zero and unit == "" { continue }
      expect_offset_refusal("--offset {number}{unit}")
      expect_offset_refusal("--offset={number}{unit}")
    }
  })
}

test "a wheel that can't exist is refused" with scenarios {
  with_tool(() => {
    angles = "--min-angle 40 --max-angle 80"
    expect_refusal("--rim 24 {angles}", "--hub is needed")
    expect_refusal("--hub 35 --rim 24 {angles}", "must be an even number from 2 to 1000")
    expect_refusal("--hub 0 --rim 24 {angles}", "must be an even number from 2 to 1000")
    expect_refusal("--hub 36 --rim 0 {angles}", "must be from 1 to 1000")
    expect_refusal("--hub 36 --rim 1001 {angles}", "must be from 1 to 1000")
    expect_refusal(
      "--hub 36 --rim 24 --offset 20deg {angles}",
      "less than the one between a flange's holes",
    )
    expect_refusal("--hub 36 --rim 24 --offset 9mm {angles}", "as a fraction of a turn")
  })
}

test "limits that make no sense are refused" with scenarios {
  with_tool(() => {
    parts = "--hub 36 --rim 24"
    expect_refusal("{parts} --min-angle 40", "--max-angle is needed")
    expect_refusal("{parts} --min-angle 41 --max-angle 40", "--min-angle is above --max-angle")
    expect_refusal("{parts} --min-angle 0 --max-angle 1/2", "must be less than half a turn")
    expect_refusal("{parts} --min-angle -5 --max-angle 40", "as a fraction of a turn")
    expect_refusal("{parts} --min-angle 0 --max-angle 40 --patterns 0", "must be at least 1")
  })
}

test "a list of more than 100 patterns is refused" with scenarios {
  with_tool(() => {
    for count in ["101", "1000000", "99999999999999999999999"] {
      expect_refusal("--hub 36 --rim 24 --min-angle 40 --max-angle 80 --patterns {count}", "100")
    }
  })
}

test "a list of 100 patterns is printed" with scenarios {
  with_tool(() => {
    printed = run_command("--hub 24 --rim 24 --min-angle 0 --max-angle 100 --patterns 100").stdout
    expect printed.count("\nOnce laced") == 100
  })
}

const lengths_36_24: [u8] = embed "../test/expected/lengths-hub-36-rim-24.txt"
const lengths_12_24: [u8] = embed "../test/expected/lengths-hub-12-rim-24.txt"

const first_parts = "--hub 36 --rim 24"
const measured = "--erd 530 --flange-diameter 50 --flange-distance 30,20"

test "sizes add a length to each group" with scenarios {
  expect_answer(
    "{first_parts} --min-angle 40 --max-angle 80 --patterns 1 {measured}",
    lengths_36_24,
  )
}

test "sizes may end in mm, and differ between the flanges" with scenarios {
  question = "--hub 12 --rim 24 --offset 15deg --staggered --min-angle 0 --max-angle 30"
  expect_answer(
    "{question} --patterns 2 --erd 388.5mm --flange-diameter 44.5mm,90mm --flange-distance 32.4,12",
    lengths_12_24,
  )
}

test "the sizes come together, and those left out are named" with scenarios {
  (given, missing) = each(
    ("--erd 530 --flange-diameter 50", "--flange-distance"),
    ("--erd 530 --flange-distance 30", "--flange-diameter"),
    ("--flange-diameter 50 --flange-distance 30", "--erd"),
    ("--erd 530", "--flange-diameter, --flange-distance"),
    ("--flange-diameter 50", "--erd, --flange-distance"),
    ("--flange-distance 30", "--erd, --flange-diameter"),
  )

  with_tool(() => {
    expect_refusal(
      "{first_parts} --min-angle 47.5 --max-angle 47.5 {given}",
      "also need {missing} (",
    )
  })
}

fn with_sizes(erd: Str, diameter: Str, distance: Str) -> Text {
  sizes = "--erd {erd} --flange-diameter {diameter} --flange-distance {distance}"
  "{first_parts} --min-angle 40 --max-angle 80 {sizes}"
}

test "a size is accepted up to its limits, and no further" with scenarios {
  with_tool(() => {
    expect run_command(with_sizes("100", "10,50", "0,200")).exit_code == 0
    expect run_command(with_sizes("1000", "950,10", "200mm,0mm")).exit_code == 0
    for erd in ["99.9", "1000.1", "530.25", "530,530", "-530"] {
      expect_refusal(with_sizes(erd, "10", "30"), "--erd")
    }

    for diameter in ["9.9,50", "50,9.9", "480.1,50", "50,480.1", "50,50,50", "5cm"] {
      expect_refusal(with_sizes("530", diameter, "30"), "--flange-diameter")
    }

    for distance in ["200.1,20", "20,200.1", "-1", "30,"] {
      expect_refusal(with_sizes("530", "50", distance), "--flange-distance")
    }
  })
}

test "a distance with a decimal comma is refused, and shown both ways" with scenarios {
  with_tool(() => {
    expect_refusal(
      with_sizes("530", "50", "32,5"),
      "--flange-distance could be one size or two: write 32.5 for both flanges, or 32mm,5mm for left and right",
    )
    expect_refusal(
      with_sizes("530", "50", "28,0mm"),
      "write 28.0 for both flanges, or 28mm,0mm for",
    )
  })
}

const distances_36_24: [u8] = embed "../test/expected/distances-hub-36-rim-24.txt"

test "the pair that the refusal shows gives each flange its own lengths" with scenarios {
  expect_answer("{with_sizes("530", "50", "32mm,5mm")} --patterns 1", distances_36_24)
}

test "any other pair of distances is the left's and the right's" with scenarios {
  (distance, read) = each(
    ("32mm,5mm", "left 32 mm, right 5 mm"),
    ("32mm,5", "left 32 mm, right 5 mm"),
    ("32,5.0", "left 32 mm, right 5 mm"),
    ("32.0,5", "left 32 mm, right 5 mm"),
    ("32,05", "left 32 mm, right 5 mm"),
    ("32,.5", "left 32 mm, right 0.5 mm"),
    ("32,50", "left 32 mm, right 50 mm"),
  )

  with_tool(() => {
    expect run_command(with_sizes("530", "50", distance)).stdout
      .contains("Flange distance:  {read}\n")
  })
}

const stock_36_24: [u8] = embed "../test/expected/stock-hub-36-rim-24.txt"
const stock_16_12: [u8] = embed "../test/expected/stock-hub-16-rim-12.txt"

const one_angle = "{first_parts} --min-angle 47.5 --max-angle 47.5"
const usual_angles = "{first_parts} --min-angle 40 --max-angle 80"

fn run_with_stock(arguments: Str, stock: Str) -> CommandResult {
  write_file("stock.txt", stock)
  outcome = run_command("{arguments} --stock stock.txt")
  expect read_file("stock.txt") == stock
  outcome
}

test "a stock gives each group a length, and leaves one for the next" with scenarios {
  with_tool(() => {
    expect run_with_stock("{one_angle} {measured} --tolerance 0.6", "249 12\n250 12\n")
      == CommandResult { stdout: stock_36_24.utf8_lossy() }
  })
}

test "a tie goes to the shorter length, and what to take comes before the notes" with scenarios {
  question = "--hub 16 --rim 12 --min-angle 0 --max-angle 10 --patterns 1"
  with_tool(() => {
    expect run_with_stock(
      "{question} --erd 530 --flange-diameter 50 --flange-distance 28.6 --tolerance 2",
      "# bin 4\n241.5mm 40\n\n239.5 1\n240.5 0\n239.5 3\n",
    ) == CommandResult { stdout: stock_16_12.utf8_lossy() }
  })
}

test "a stock can build a pattern that isn't listed without it" with scenarios {
  with_tool(() => {
    printed = run_with_stock("{usual_angles} {measured}", "250 12\n252 12\n").stdout
    expect printed.contains("Stock tolerance:  1 mm\n") and not printed.contains("Without --stock")
    expect printed.contains("Pattern 1: 24 spokes") and not printed.contains("Pattern 2")
    expect printed.contains("Take from stock: 12 of 250 mm, 12 of 252 mm\n")
  })
}

test "with unlike flanges, a pattern is listed the way round that can be built" with scenarios {
  arguments = "{usual_angles} {measured} --tolerance 0"
  with_tool(() => {
    expect run_with_stock(arguments, "250.3 6\n254 6\n251.1 12").stdout
      .contains("L1     left         6   5/36       50      2.5      250.3     250.3")
    expect run_with_stock(arguments, "249.3 6\n253 6\n252.1 12").stdout
      .contains("R1     right        6   5/36       50      2.5      249.3     249.3")
  })
}

const fewer_spokes_36_24: [u8] = embed "../test/expected/stock-fewer-spokes-hub-36-rim-24.txt"

test "says how many spokes the wheel would take without the stock" with scenarios {
  with_tool(() => {
    outcome = run_with_stock("{usual_angles} {measured}", "246 12\n264 12\n")
    expect outcome == CommandResult { stdout: fewer_spokes_36_24.utf8_lossy() }
    expect run_command("{usual_angles} {measured} --stock=stock.txt") == outcome
  })
}

test "says that the stock builds nothing, unless nothing could" with scenarios {
  with_tool(() => {
    for stock in ["249 12\n250 12\n", ""] {
      expect run_with_stock("{one_angle} {measured} --tolerance 0.5", stock) == no_pattern(
        "no pattern can be built from this stock. Without --stock, this wheel takes 24 spokes."
      )
    }

    for question in [
      "--hub 18 --rim 32 --min-angle 0 --max-angle 90",
      "--hub 36 --rim 24 --offset 7deg --min-angle 0 --max-angle 90",
      "--hub 36 --rim 36 --min-angle 56 --max-angle 59.9",
    ] {
      expect run_with_stock("{question} {measured}", "250 99") == run_command(question)
    }
  })
}

test "a stock needs the sizes, and a tolerance needs a stock" with scenarios {
  with_tool(() => {
    write_file("stock.txt", "247 24\n")
    expect_refusal(
      "{one_angle} --stock stock.txt",
      "need --erd, --flange-diameter, --flange-distance (",
    )
    expect_refusal("{one_angle} {measured} --tolerance 1", "need --stock (")
    expect run_command("{one_angle} {measured} --stock stock.txt --tolerance 5mm").exit_code == 0
    for tolerance in ["5.1", "0.25", "-1", "1,1"] {
      expect_refusal(
        "{one_angle} {measured} --stock stock.txt --tolerance {tolerance}",
        "--tolerance",
      )
    }
  })
}

test "the stock's name may be joined to its option" with scenarios {
  with_tool(() => {
    write_file("empty.txt", "")
    write_file("stock.txt", "249 24\n")
    expect run_command("{one_angle} {measured} --stock=stock.txt").exit_code == 0
    expect run_command("{one_angle} {measured} --stock=empty.txt").exit_code == 1
    expect_refusal("{one_angle} {measured} --stock=", "--stock")
  })
}

const one_stock_only = "--stock can be given only once: put all the stock in one file"

test "a second stock file is refused, and doesn't replace the first" with scenarios {
  with_tool(() => {
    write_file("a.txt", "250 12\n252 12\n")
    write_file("b.txt", "300 12\n")
    expect_refusal("{usual_angles} {measured} --stock a.txt --stock b.txt", one_stock_only)
  })
}

type StockFile = short | long | both
data StockOption { file: StockFile, is_joined: Bool, comes_first: Bool }
type StockOptions = List<StockOption> where 1 <= it.size <= 4

table stock_lines(file: StockFile) -> Str {
  :short => "249 12\n"
  :long  => "250 12\n"
  :both  => "249 12\n250 12\n"
}

test "all the stock that's given counts, or else it's refused" (options: StockOptions)
    with scenarios {
  question = "{one_angle} {measured}"
  with_tool(() => {
    var arguments = question, all_lines = ""
    for StockOption { file, is_joined, comes_first } in options {
      write_file("{file.name}.txt", stock_lines(file))
      all_lines.add(stock_lines(file))
      option = if is_joined { "--stock={file.name}.txt" } else { "--stock {file.name}.txt" }
      arguments = if comes_first { "{option} {arguments}" } else { "{arguments} {option}" }
    }

    if options.size == 1 {
      expect run_command(arguments) == run_with_stock(question, all_lines)
    } else {
      expect_refusal(arguments, one_stock_only)
    }
  })
}

test "of any other repeated option but --broken, the last value counts" with scenarios {
  earlier = each(
    "--hub 24 --rim 36 --offset 0 --min-angle 0 --max-angle 10 --patterns 2",
    "--erd 600 --flange-diameter 90 --flange-distance 32,5 --tolerance 0",
  )

  question = "{usual_angles} --offset 10deg --patterns 1 {measured} --tolerance 2"
  with_tool(() => {
    once = run_with_stock(question, "250 12\n252 12\n")
    expect once.exit_code == 0
    expect run_with_stock("{earlier} {question}", "250 12\n252 12\n") == once
  })
}

const line_ends_36_24: [u8] = embed "../test/expected/line-ends-hub-36-rim-24.txt"

test "a stock's lines may end in a bare carriage return" with scenarios {
  question = "{usual_angles} {measured}"
  with_tool(() => {
    expect run_with_stock("{question} --patterns 1", "# top\r250 12\r252 12\r")
      == CommandResult { stdout: line_ends_36_24.utf8_lossy() }
    write_file("stock.txt", "# top\r250 12\r\n\r# bottom\n252 twelve\r")
    expect_refusal("{question} --stock stock.txt", "line 5 ")
  })
}

test "a stock file that's missing, too large or has a bad line is refused" with scenarios {
  with_tool(() => {
    arguments = "{one_angle} {measured} --stock stock.txt"
    expect_refusal(arguments, "no such file")
    write_file("stock.txt", "# bin 1\n247 12\n248 twelve\n")
    expect_refusal(arguments, "line 3 ")
    write_file("stock.txt", concat(["# ", [u8(0xe9)], "\n249 24", [u8(0xe9)]]))
    expect_refusal(arguments, "line 2 ")
    write_file("stock.txt", "249 24\n".pad_end(100_000, '#'))
    expect run_command(arguments).exit_code == 0
    write_file("stock.txt", "249 24\n".pad_end(100_001, '#'))
    expect_refusal(arguments, "100,000 bytes")
  })
}

test "no size is read as two if it could be one number with a decimal comma" (
  first: Digit,
  others: List<Digit>,
  decimal: Digit,
) with scenarios {
  whole = "{first}{written(others)}"
  with_tool(() => {
    for unit in ["", "mm"] {
      size = "{whole},{decimal}{unit}"
      for option in ["--erd", "--flange-diameter", "--flange-distance", "--tolerance"] {
        expect_refusal("{one_angle} {measured} {option} {size}", "lace: {option}")
      }

      expect_refusal(
        "{one_angle} {measured} --flange-distance={size}",
        "write {whole}.{decimal} for both flanges, or {whole}mm,{decimal}mm for",
      )
      expect run_with_stock("{one_angle} {measured}", "{size} 24").exit_code == 2
    }
  })
}

const broken_24_36: [u8] = embed "../test/expected/broken-hub-24-rim-36.txt"
const broken_12_24: [u8] = embed "../test/expected/broken-hub-12-rim-24.txt"
const broken_stock_12_24: [u8] = embed "../test/expected/broken-stock-hub-12-rim-24.txt"

const roomy_rim = "--hub 24 --rim 36 --min-angle 40 --max-angle 80"
const staggered_rim = "--hub 12 --rim 24 --staggered --min-angle 40 --max-angle 80"

test "broken holes are shown in the heading and the lacing table" with scenarios {
  expect_answer("{roomy_rim} --patterns 1 --broken 8,2", broken_24_36)
}

test "a repeated hole counts once, and a second list adds to the first" with scenarios {
  expect_answer("{staggered_rim} --patterns 2 --broken 24,3,24 --broken 10", broken_12_24)
}

test "broken holes work with a stock" with scenarios {
  with_tool(() => {
    expect run_with_stock("{staggered_rim} --patterns 1 {measured} --broken 7", "254 6\n248 6\n")
      == CommandResult { stdout: broken_stock_12_24.utf8_lossy() }
  })
}

test "the hub is turned in the rim, so that a broken hole is one of the empty ones" with scenarios {
  with_tool(() => {
    printed = run_command("{roomy_rim} --patterns 1 --broken 1").stdout
    expect printed.contains(
      "      1      24        6       2    1            0          0  55 to 60"
    )
    expect printed.contains("left hub hole 1 is 1/36 turn (10 deg) clockwise from rim hole 1.")
    expect printed.contains("\n       1  broken\n       2  left ")
  })
}

const broken_16_24: [u8] = embed "../test/expected/broken-hub-16-rim-24.txt"

test "a pattern is shifted by as few holes as will clear the broken one" with scenarios {
  expect_answer(
    "--hub 16 --rim 24 --min-angle 40 --max-angle 80 --patterns 1 --broken 1",
    broken_16_24,
  )
}

const lengths_32_16: [u8] = embed "../test/expected/lengths-hub-32-rim-16.txt"
const broken_12_16: [u8] = embed "../test/expected/broken-hub-12-rim-16.txt"

const other_way_round = "Note: the hub can go in the other way round, which swaps the flanges' jobs but may need other spoke lengths."
const half_radial = "--hub 32 --rim 16 --min-angle 0 --max-angle 20 --erd 530 --flange-distance 30"

test "with one radial flange, a note says that the hub can go in the other way round"
    with scenarios {
  expect_answer("{half_radial} --flange-diameter 90,45", lengths_32_16)
}

test "that note directly follows the flange's, on a staggered rim with a broken hole too"
    with scenarios {
  expect_answer(
    "--hub 12 --rim 16 --staggered --min-angle 0 --max-angle 15 --patterns 1 --broken 3",
    broken_12_16,
  )
}

test "the lengths for the other way round come from swapping the sizes" with scenarios {
  with_tool(() => {
    swapped = run_command("{half_radial} --flange-diameter 45,90").stdout
    expect swapped.contains(" 243.1  1 3 5 ") and swapped.contains(" 221.9  2 4 6 ")
    expect run_with_stock("{half_radial} --flange-diameter 90,45", "222 8\n243 8\n").stdout
      .contains(
        "every right spoke is radial, so that flange can't drive or brake the rim.\n{other_way_round}\n"
      )
  })
}

test "anything but a list of the rim's holes is refused" with scenarios {
  with_tool(() => {
    for list in [" 0", " 2,37", " 2,,8", " 2,", " -1", " 8 2", " 8 ,2", "=", "", " 37 --broken 2"] {
      expect_refusal("{roomy_rim} --broken{list}", "--broken")
    }

    expect_refusal(
      "{roomy_rim} --broken 8 2",
      "--broken must be hole numbers from 1 to the rim's count, with commas between them (8,2)",
    )
    expect run_command("{roomy_rim} --broken=1,36").exit_code == 0
  })
}

test "says that the broken holes leave no pattern, with a stock or without" with scenarios {
  question = "--hub 8 --rim 8 --min-angle 0 --max-angle 80 --broken 1,2,3,4,5,6,7,8"
  with_tool(() => {
    expect run_command(question) == no_pattern(
      "with the broken holes left empty, no pattern has all its spokes from 0 turn (0 deg) to 2/9 turn (80 deg)"
    )
    for stock in ["", "240 99\n241 99"] {
      expect run_with_stock("{question} {measured}", stock) == run_command(question)
    }
  })
}

// Spokes of this length only suit a quarter turn, and a pair on each flange fills this rim's
// sector.
test "says that they leave none that the stock can build" with scenarios {
  question = "--hub 8 --rim 8 --min-angle 0 --max-angle 90 {measured}"
  with_tool(() => {
    expect run_with_stock(question, "266 8").exit_code == 0
    expect run_with_stock("{question} --broken 1", "266 8") == no_pattern(
      "with the broken holes left empty, no pattern can be built from this stock. Without --stock, this wheel takes 4 spokes."
    )
    expect run_with_stock("{question} --broken 1", "100 8") == no_pattern(
      "no pattern can be built from this stock. Without --stock, this wheel takes 4 spokes."
    )
  })
}

test "the broken holes aren't blamed if there's no pattern anyway" with scenarios {
  with_tool(() => {
    for question in [
      "--hub 18 --rim 32 --min-angle 0 --max-angle 90",
      "--hub 36 --rim 24 --offset 7deg --min-angle 0 --max-angle 90",
      "--hub 36 --rim 36 --min-angle 56 --max-angle 59.9",
    ] {
      expect run_command("{question} --broken 3") == run_command(question)
      expect run_with_stock("{question} {measured} --broken 3", "250 99") == run_command(question)
    }
  })
}
