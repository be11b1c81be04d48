// What can be wrong with a command line or its stock file, and the words for it.
import cli
import io
import system { Setting, unquoted_line }
import ./command_line { uses_of }
import ./hole_list { list_form }
import ./offset { expected_form }
import ./question { max_patterns }
import ./sizes { cut_decimal_comma }
import ./stock { longest, max_count, max_file_bytes, shortest }

pub type Mistake =
  | as_parser_says(LogLine)
  | split_offset     // --offset 25 mm
  | split_hole_list  // --broken 8 2
  | pattern_count
  | decimal_comma(Text, Text)  // the digits on each side of the comma in a flange distance
  | missing_options(List<Text>)
  | second_stock
  | unreadable_stock(io.Error)
  | stock_too_large
  | bad_stock_line(Int)

pub Mistake is Shown {
  fn text(self) -> LogLine {
    match self {
      :as_parser_says(message) => message
      :split_offset => "--offset {unquoted_line(expected_form)}"
      :split_hole_list => "--broken {unquoted_line(list_form)}"
      :pattern_count => "--patterns: must be at least 1 and at most {max_patterns}"
      :decimal_comma(whole, decimal) => {
        advice =
          "write {whole}.{decimal} for both flanges, or {whole}mm,{decimal}mm for left and right"
        "--flange-distance could be one size or two: {unquoted_line(advice)}"
      }
      :missing_options(names) => "the options given also need {unquoted_line(names.join(", "))}"
      :second_stock => "--stock can be given only once: put all the stock in one file"
      :unreadable_stock(error) => "--stock: {error}"
      :stock_too_large =>
        "--stock: the file is over {unquoted_line(max_file_bytes.with_commas())} bytes"
      :bad_stock_line(number) => "--stock: line {number} must be a length ({shortest} to {longest} mm, with one decimal at most), blanks, and a count (0 to {max_count})"
    }
  }
}

// Says what made the parser stop, more exactly than it does itself where that's possible.
pub fn diagnose(stop: cli.Error, arguments: [Setting]) -> Mistake {
  exact = match stop.reason {
    :no_operands => split_value(arguments)
    :invalid => invalid_value(stop, arguments)
    else => none
  }

  exact else :as_parser_says(stop.text())
}

// The parser takes the second word of a value for an operand.
fn split_value(arguments: [Setting]) -> Mistake? {
  if words_after("--offset", arguments).any(word => word is "mm" | "deg") { return :split_offset }
  if words_after("--broken", arguments).any(word => not word.starts_with("--")) {
    return :split_hole_list
  }

  none
}

// The argument that follows each of the option's values.
fn words_after(option: Literal, arguments: [Setting]) -> List<Text> {
  uses_of(option, arguments).filter_map(use => "{try arguments.get(use.position + 1)}")
}

fn invalid_value(stop: cli.Error, arguments: [Setting]) -> Mistake? {
  match stop.name.unquoted() {
    // A message on the type would be left out for a number that is too large for an Int.
    "--patterns" => :pattern_count
    "--flange-distance" => {
      distances = uses_of("--flange-distance", arguments)
      refused = try distances.first_where(use => use.position == stop.position)
      (whole, decimal) = try cut_decimal_comma(refused.value)
      :decimal_comma(whole, decimal)
    }
    else => none
  }
}
