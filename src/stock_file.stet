// Reads the file that --stock names.
import io
import ./mistakes { Mistake }
import ./stock { BadLine, Stock, Tolerance, max_file_bytes }

pub fn read(path: Path, tolerance: Tolerance) -> Stock {
  bytes = io.read(path, max_bytes: max_file_bytes) catch error {
    fail if error.reason is :too_large {
      Mistake.stock_too_large
    } else {
      Mistake.unreadable_stock(error)
    }
  }

  // A comment may be in any encoding, and a stray byte elsewhere makes a bad line.
  Stock(bytes.utf8_lossy(), tolerance) catch BadLine { number } {
    fail Mistake.bad_stock_line(number)
  }
}
