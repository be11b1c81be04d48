import ./samples { stock_of }

fn listed(bins: [Bin]) -> Text { bins.map(bin => "{bin.count} of {bin.length}").join(", ") }

test "repeated lengths add up, and comments and blank lines are skipped" {
  expect listed(stock_of("# bin 4\n241.5mm 40\n\n239.5 1\n240.5 0\n239.5mm 3\n").bins)
    == "4 of 239.5, 0 of 240.5, 40 of 241.5"
  expect stock_of(each("", "\n \t\n", "#250 12")).bins.is_empty()
}

test "a file may come from any editor" {
  expect listed(stock_of("\u{feff}250\t12\r\n  # spare\r\n 250.0 \t 3 \r\n1 1").bins)
    == "1 of 1, 15 of 250"
}

test "the limits are on each line, and not on a length's total" {
  expect listed(stock_of("1000 100000\n1000 100000").bins) == "200000 of 1000"
}

test "the first bad line is reported, counting those that are skipped" {
  bad = each(
    "248 twelve",
    "248",
    "248 mm 12",
    "248 12 # spare",
    "248,12",
    "248.25 12",
    "0.9 12",
    "1000.1 12",
    "248 100001",
    "248 -1",
    "248 +1",
    "248 1.5",
    "248 99999999999999999999",
  )
  expect stock_of("# bin 1\n\n247 12\n{bad}\nworse") fails BadLine { number: 4 }
}

table Line | text: Str    | spokes: Int = 0 {
  short    | "250 12"     | 12
  long     | " 252mm\t7 " | 7
  comment  | "# 250 99"
  blank    | " "
  empty    | ""
  bad      | "250"
}

table LineEnd | text: Str {
  lf          | "\n"
  cr          | "\r"
  cr_lf       | "\r\n"
}

test "every line counts or is reported by its number, however the lines end" (
  ended: List<(Line, LineEnd)>,
  last: Line,
) {
  var text = "", lines = List<Line>()
  for (line, end) in ended {
    // This line feed only completes the end of the line before.
    completes_end = text.ends_with("\r") and line == :empty and end == :lf
    if not completes_end { lines.push(line) }
    text.add("{line.text}{end.text}")
  }

  text.add(last.text)
  lines.push(last)
  if lines.find(:bad) is some(index) {
    expect stock_of(text) fails BadLine { number: index + 1 }
  } else {
    expect stock_of(text).bins.sum(bin => bin.count) == lines.sum(line => line.spokes)
  }
}

fn serving(tolerance: Int, tenths: Int) -> Text {
  stock = stock_of("251.1 1\n248.9 1\n250 1\n251 1\n249 1", tolerance)
  (first, end) = stock.serving(Millimetres { tenths })
  stock.bins[first..end].map(bin => "{bin.length}").join(" ")
}

test "a length serves within the tolerance, ends included" {
  expect serving(10, 2500) == "249 250 251"
  expect serving(0, 2500) == "250"
  expect serving(4, 2495) == "" and serving(50, 2438) == "" and serving(50, 2562) == ""
}
