// The spokes on the shelf, and how near a length has to be to serve.
import ./millimetres { Millimetres }

pub const max_file_bytes = 100_000

// These limits are on each line of the file.
pub const shortest = Millimetres { tenths: 10 }
pub const longest = Millimetres { tenths: 10_000 }
pub const max_count = 100_000

pub type Tolerance = Millimetres where it.tenths <= 50, "must be from 0 to 5 mm"

pub const default_tolerance = Millimetres { tenths: 10 }

// All the spokes of one length.
pub data Bin { length: Millimetres, count: Int }

// There's one bin for each length, shortest first.
pub type Stock { pub readonly bins: List<Bin>, pub readonly tolerance: Tolerance }

pub data BadLine { number: Int }

// Reads the text of a stock file, and fails at its first bad line.
pub fn Stock.new(text: Str, tolerance: Tolerance) -> Stock {
  claim if succeeds { result.tolerance == tolerance }

  var counts = Map<Millimetres, Int>()
  with_line_feeds = text.replace("\r\n", "\n").replace("\r", "\n")
  for index, line in with_line_feeds.lines() {
    if line.is_blank() or line.trim_start().starts_with("#") { continue }
    bin = read_bin(line) else fail BadLine { number: index + 1 }
    counts.get_or_insert(bin.length, 0) += bin.count
  }

  bins = counts.map((length, count) => Bin { length, count })
  Stock { bins: bins.sorted_by(bin => bin.length.tenths), tolerance }
}

fn read_bin(line: Str) -> Bin? {
  [size, digits] = line.words().list() else return none
  length = try Millimetres.read(size)
  count = try digits.parse_digits(10)
  is_in_range = shortest.tenths <= length.tenths <= longest.tenths and count <= max_count
  if is_in_range { Bin { length, count } } else { none }
}

// The bins that serve a length are those from the first of these positions up to the second.
pub fn Stock.serving(self, length: Millimetres) -> (Int, Int) {
  (
    @bins.partition_point(bin => bin.length.tenths < length.tenths - @tolerance.tenths),
    @bins.partition_point(bin => bin.length.tenths <= length.tenths + @tolerance.tenths),
  )
}
