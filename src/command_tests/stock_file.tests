// How a stock is given, and how its file is read.
import server/scenarios { CommandResult, run_command, write_file }
import ./tool { expect_refusal, measured, one_angle, run_with_stock, usual_angles, with_tool }

const line_ends_36_24: [u8] = embed "../../test/expected/line-ends-hub-36-rim-24.txt"

test "a stock needs the sizes, and a tolerance needs a stock" with scenarios {
  with_tool(() => {
    write_file("stock.txt", "247 24\n")
    expect_refusal(
      "{one_angle} --stock stock.txt",
      "need --erd, --flange-diameter, --flange-distance (",
    )
    expect_refusal("{one_angle} {measured} --tolerance 1", "need --stock (")
    expect run_command("{one_angle} {measured} --stock stock.txt --tolerance 5mm").exit_code == 0
    for tolerance in ["5.1", "0.25", "-1", "1,1"] {
      expect_refusal(
        "{one_angle} {measured} --stock stock.txt --tolerance {tolerance}",
        "--tolerance",
      )
    }
  })
}

test "the stock's name may be joined to its option" with scenarios {
  with_tool(() => {
    write_file("empty.txt", "")
    write_file("stock.txt", "249 24\n")
    expect run_command("{one_angle} {measured} --stock=stock.txt").exit_code == 0
    expect run_command("{one_angle} {measured} --stock=empty.txt").exit_code == 1
    expect_refusal("{one_angle} {measured} --stock=", "--stock")
  })
}

const one_stock_only = "--stock can be given only once: put all the stock in one file"

test "a second stock file is refused, and doesn't replace the first" with scenarios {
  with_tool(() => {
    write_file("a.txt", "250 12\n252 12\n")
    write_file("b.txt", "300 12\n")
    expect_refusal("{usual_angles} {measured} --stock a.txt --stock b.txt", one_stock_only)
  })
}

type StockFile = short | long | both
data StockOption { file: StockFile, is_joined: Bool, comes_first: Bool }
type StockOptions = List<StockOption> where 1 <= it.size <= 4

table stock_lines(file: StockFile) -> Str {
  :short => "249 12\n"
  :long  => "250 12\n"
  :both  => "249 12\n250 12\n"
}

test "all the stock that's given counts, or else it's refused" (options: StockOptions)
    with scenarios {
  question = "{one_angle} {measured}"
  with_tool(() => {
    var arguments = question, all_lines = ""
    for StockOption { file, is_joined, comes_first } in options {
      write_file("{file.name}.txt", stock_lines(file))
      all_lines.add(stock_lines(file))
      option = if is_joined { "--stock={file.name}.txt" } else { "--stock {file.name}.txt" }
      arguments = if comes_first { "{option} {arguments}" } else { "{arguments} {option}" }
    }

    if options.size == 1 {
      expect run_command(arguments) == run_with_stock(question, all_lines)
    } else {
      expect_refusal(arguments, one_stock_only)
    }
  })
}

test "of any other repeated option but --broken, the last value counts" with scenarios {
  earlier = each(
    "--hub 24 --rim 36 --offset 0 --min-angle 0 --max-angle 10 --patterns 2",
    "--erd 600 --flange-diameter 90 --flange-distance 32,5 --tolerance 0",
  )

  question = "{usual_angles} --offset 10deg --patterns 1 {measured} --tolerance 2"
  with_tool(() => {
    once = run_with_stock(question, "250 12\n252 12\n")
    expect once.exit_code == 0
    expect run_with_stock("{earlier} {question}", "250 12\n252 12\n") == once
  })
}

test "a stock's lines may end in a bare carriage return" with scenarios {
  question = "{usual_angles} {measured}"
  with_tool(() => {
    expect run_with_stock("{question} --patterns 1", "# top\r250 12\r252 12\r")
      == CommandResult { stdout: line_ends_36_24.utf8_lossy() }
    write_file("stock.txt", "# top\r250 12\r\n\r# bottom\n252 twelve\r")
    expect_refusal("{question} --stock stock.txt", "line 5 ")
  })
}

test "a stock file that's missing, too large or has a bad line is refused" with scenarios {
  with_tool(() => {
    arguments = "{one_angle} {measured} --stock stock.txt"
    expect_refusal(arguments, "no such file")
    write_file("stock.txt", "# bin 1\n247 12\n248 twelve\n")
    expect_refusal(
      arguments,
      "--stock: line 3 must be a length (1 to 1000 mm, with one decimal at most), blanks, and a count (0 to 100000)",
    )
    write_file("stock.txt", concat(["# ", [u8(0xe9)], "\n249 24", [u8(0xe9)]]))
    expect_refusal(arguments, "line 2 ")
    write_file("stock.txt", "249 24\n".pad_end(100_000, '#'))
    expect run_command(arguments).exit_code == 0
    write_file("stock.txt", "249 24\n".pad_end(100_001, '#'))
    expect_refusal(arguments, "--stock: the file is over 100,000 bytes")
  })
}
