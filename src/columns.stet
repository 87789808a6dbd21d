// Lines up a table as `unicode.format_table` does, without making a text for each cell. The rows go
// to a Ruler, which finds the columns' widths, and then to a Writer.
import unicode

const gap = 2
const printable = ascii_set_where(c => c is ' '..='~')
const powers_of_ten: List<Int> = List.filled_by(19, n => 10.pow(n))

// Takes a row's cells in order. The last has to be aligned right.
pub trait Cells {
  // Adds a cell that's aligned left. `is_plain` says that it's known to be printable ASCII.
  left(edit self, text: Str, is_plain: Bool)
    require @has_room_for(text)

  has_room_for(self, text: Str) -> Bool

  // Starts a cell that's aligned right, which is then built from its end by the next two.
  right(edit self)
  prepend(edit self, ascii: Str)
  prepend_decimal(edit self, units: Int, places: Size)  // `units` isn't negative.

  end_row(edit self)
}

pub fn is_printable_ascii(text: Str) -> Bool { text.skip(0, printable) == text.size }

// Returns the text as a table shows it, with nothing that could upset a terminal.
fn made_safe(text: Str) -> Text { unicode.format_table([[text, "|"]], []).trim_suffix("  |\n") }

// Returns the digits of `number.to_fixed(places)`, for a number that isn't negative.
pub inline fn to_units(number: F64, places: Size) -> Int {
  (whole, scale) = (number.floor(), F64(powers_of_ten[places]))
  fraction = number - whole
  below = (fraction * scale).floor()

  // The product isn't rounded before it's compared, so only a real tie counts as one.
  rounded = if fraction.mul_add(scale, -(below + 0.5)) >= 0.0 { below + 1.0 } else { below }
  to_whole(whole) * powers_of_ten[places] + to_whole(rounded)
}

inline fn to_whole(number: F64) -> Int { number.to_int() else panic("a figure is finite") }

inline fn digit_count(units: Int, places: Size) -> Int {
  estimate = (u64(units).bit_width() * 1233) >> 12  // 1233 / 4096 is about log10(2).
  max(estimate + Int(units >= powers_of_ten[estimate]), places + 1)
}

pub type Ruler { pub readonly widths: List<Int>, cells_begun: Size = 0, cell_width: Int = 0 }

pub fn Ruler.new(column_count: Size) -> Ruler { Ruler { widths: List.filled(column_count, 0) } }

pub fn Ruler.include(edit self, other: Ruler) {
  for column, edit width in @widths { width = max(width, other.widths[column]) }
}

inline fn Ruler.widen(edit self, more: Int) {
  @cell_width += more
  @widths[@cells_begun - 1] = max(@widths[@cells_begun - 1], @cell_width)
}

pub Ruler is Cells {
  inline fn has_room_for(self, _text: Str) -> Bool { true }

  inline fn left(edit self, text: Str, is_plain: Bool) {
    @right()
    @widen(
      if is_plain or is_printable_ascii(text) {
        text.size
      } else {
        unicode.display_width(made_safe(text))
      }
    )
  }

  inline fn right(edit self) { (@cells_begun, @cell_width) = (@cells_begun + 1, 0) }
  inline fn prepend(edit self, ascii: Str) { @widen(ascii.size) }

  inline fn prepend_decimal(edit self, units: Int, places: Size) {
    @widen(digit_count(units, places) + Int(places > 0))
  }

  inline fn end_row(edit self) { @cells_begun = 0 }
}

// The bytes start as spaces, so that padding takes no work.
pub type Writer {
  widths: List<Int>,
  bytes: List<u8>,
  cells_begun: Size = 0,
  next_cell: Int = 0,   // Where the next cell starts.
  cell_start: Int = 0,  // Where the part of a right-aligned cell that's been written starts.
}

pub fn Writer.new(widths: [Int], row_count: Size) -> Writer {
  row_bytes = widths.sum() + gap * (widths.size - 1) + 1
  Writer { widths, bytes: List.filled(row_count * row_bytes, u8(' ')) }
}

pub fn Writer.into_bytes(take self) -> List<u8> {
  var bytes = take @bytes
  bytes.truncate(@next_cell)
  bytes
}

// Adds a cell whose width may differ from its size in bytes.
fn Writer.left_unicode(edit self, text: Str) {
  safe = made_safe(text)
  extra_bytes = safe.size - unicode.display_width(safe)
  @bytes.grow_to(@bytes.size + extra_bytes, ' ')
  @left_plain(safe)
  @next_cell += extra_bytes
}

inline fn Writer.left_plain(edit self, text: Str) {
  @bytes[@next_cell..@next_cell + text.size].copy_from(text)
  @right()
}

pub Writer is Cells {
  inline fn has_room_for(self, text: Str) -> Bool {
    width = @widths[@cells_begun]
    text.size <= width or unicode.display_width(made_safe(text)) <= width
  }

  inline fn left(edit self, text: Str, is_plain: Bool) {
    if is_plain or is_printable_ascii(text) { @left_plain(text) } else { @left_unicode(text) }
  }

  inline fn right(edit self) {
    @cell_start = @next_cell + @widths[@cells_begun]
    @next_cell = @cell_start + gap
    @cells_begun += 1
  }

  inline fn prepend(edit self, ascii: Str) {
    @cell_start -= ascii.size
    for at, byte in ascii.bytes { @bytes[@cell_start + at] = byte }
  }

  inline fn prepend_decimal(edit self, units: Int, places: Size) {
    @cell_start = write_decimal(edit @bytes[..@cell_start], u64(units), places)
  }

  inline fn end_row(edit self) {
    @bytes[@next_cell - gap] = '\n'
    (@next_cell, @cells_begun) = (@next_cell - gap + 1, 0)
  }
}

// Writes a number at the end of the bytes, and returns where it starts.
inline fn write_decimal(edit bytes: [u8], units: u64, places: Size) -> Int {
  var at: Int = bytes.size, rest = units
  for _ in 0..places {
    at -= 1
    (bytes[at], rest) = ('0' + u8(rest % 10), rest / 10)
  }

  if places > 0 {
    at -= 1
    bytes[at] = '.'
  }

  loop {
    at -= 1
    (bytes[at], rest) = ('0' + u8(rest % 10), rest / 10)
    if rest == 0 { return at }
  }
}
