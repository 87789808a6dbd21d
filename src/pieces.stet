// Reads a network's CSV a piece at a time, on all cores, so that it's never all in memory.
//
// This supposes that each line is a row. If a quoted cell has a line break, its first line isn't a
// valid row. Whenever a line isn't, this gives up, and leaves the whole text to `input.parse`.
import cores
import ./input { Layout, Rows }
import ./network { Network }
import ./targets { Target }

// A piece stays in a core's own cache between being read and being parsed.
pub const usual_size = 1000 * 1024

// How much is read past a piece at first, to find the end of its last line.
const overrun = 4096

data GaveUp {}

// Reads a text of `size` bytes. `read(start, end)` returns some of them, or none if it can't.
pub fn parse(
  size: Size,
  piece_size: Size,
  default_target: Target,
  read: concurrent fn(Size, Size) -> List<u8>?,
) -> Network? {
  require piece_size > 0

  head = try read_lines(size, 0, 0, read)
  layout = try Layout.of_header(head.bytes[..head.end], default_target)
  starts =
    List<Size>.filled_by((size - head.end).ceil_div(piece_size), i => head.end - 1 + i * piece_size)
  rows = cores.fold(
    starts,
    :in_order,
    Rows.after_header(layout),
    start => {
      piece = read_lines(size, start, min(start + piece_size, size), read) else fail GaveUp {}
      Rows.of_lines(piece.bytes[piece.start..piece.end], layout) else fail GaveUp {}
    },
    (edit earlier, take later) => earlier.append(later),
  ) catch _ {
    return none
  }

  if rows.is_empty() { none } else { rows.connect(layout.hours) }
}

// The bytes from `start` up to `end` are whole lines.
data Lines { bytes: List<u8>, start: Size, end: Size }

// Reads each line that follows a line break from `start` up to `end`, or the text's first line if
// both are 0.
fn read_lines(
  size: Size,
  start: Size,
  end: Size,
  read: concurrent fn(Size, Size) -> List<u8>?,
) -> Lines? {
  var bytes = try read(start, min(end + overrun, size))
  var first: Size = 0
  if end > 0 {
    line_break = bytes[..end - start].find('\n') else return Lines { bytes: [], start: 0, end: 0 }
    first = line_break + 1
  }

  loop {
    if bytes[end - start..].find('\n') is some(past) {
      return Lines { bytes, start: first, end: end - start + past + 1 }
    }

    if start + bytes.size == size { return Lines { bytes, start: first, end: size - start } }
    bytes.append(try read(start + bytes.size, min(start + 2 * bytes.size, size)))
  }
}
