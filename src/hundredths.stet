// Reads a row's traffic with a cell in each SIMD lane, if it's written in the usual way: up to
// four digits and up to two decimal places, with no spaces or quotes.
import masks
import cpu/simd512

const block_bytes = 64
const lanes = 8

// A block seldom has more cells than this, which is as many as fit at "0.00,".
const usual_cells_per_block = 13

const each_byte: u64 = 0x0101_0101_0101_0101
const point: u64 = 0x1e  // A decimal point, where a digit is its own value.

// The lists have room past the last cell, so that whole blocks and rows can be written.
pub type Scanner {
  cell_count: Size,
  words: List<u64>,  // The 8 bytes that each cell ends with, with its last byte lowest.
  values: List<u32>,
}

pub fn Scanner.new(cell_count: Size) -> Scanner {
  room = cell_count + block_bytes + lanes
  Scanner { cell_count, words: List.filled(room, u64(0)), values: List.filled(room, u32(0)) }
}

// Reads the cells from `start` to the end of the text. Returns false if any is unusual, if there
// are too many or too few, or if there's too little text to load a word or a block from.
pub fn Scanner.scan(edit self, text: [u8], start: Size) -> Bool {
  start >= 8
    and text.size >= block_bytes
    and find_words(text, start, @cell_count, edit @words)
    and convert(@words[..@cell_count.round_up(lanes)], edit @values)
}

// The cells of the last scan that returned true, in hundredths.
pub fn Scanner.cells(self) -> [u32] { @values[..@cell_count] }

simd fn find_words(text: [u8], start: Size, cell_count: Size, edit words: [u64]) -> Bool {
  require start >= 8, text.size >= block_bytes

  var at: Int = start, count = 0
  while at + block_bytes <= text.size {
    if count >= cell_count { return false }
    block = text[at - 8..at + block_bytes]
    var commas = masks.bitmask_x64(k => block[8 + k] == ',')
    found = commas.count_ones()

    // A fixed count saves a branch that's hard to predict. Words past the last comma are junk.
    edit usual = words[count..count + usual_cells_per_block]
    for k in 0..usual_cells_per_block {
      usual[k] = block.load_be64(masks.first_set_bit(commas))
      commas = masks.clear_first_set_bit(commas)
    }

    for k in usual_cells_per_block..found {
      words[count + k] = block.load_be64(masks.first_set_bit(commas))
      commas = masks.clear_first_set_bit(commas)
    }

    (at, count) = (at + block_bytes, count + found)
  }

  // The last block overlaps the one before.
  if count >= cell_count { return false }
  if at < text.size {
    last = text.size - block_bytes
    var commas = masks.bitmask_x64(k => text[last + k] == ',') >> (at - last)
    while commas != 0 {
      words[count] = text.load_be64(at - 8 + masks.first_set_bit(commas))
      commas = masks.clear_first_set_bit(commas)
      count += 1
    }
  }

  // The last cell also fills any lanes that are left in its row.
  if count + 1 != cell_count { return false }
  words[count..count + lanes].fill(text.load_be64(text.size - 8))
  true
}

simd fn convert(words: [u64], edit values: [u32]) -> Bool {
  require words.size <= values.size

  simd512.enable()
  var faults: u64 = 0
  for at, word in words {
    value = cell_value(word)
    faults |= value
    values[at] = u32.wrap(value)
  }

  faults <= 0xffff_ffff
}

// Returns the hundredths in the cell that a word ends with, or more than 32 bits if it's unusual.
inline fn cell_value(word: u64) -> u64 {
  // `limit` is the lowest bit of the comma before the cell, or 0 if the word has none.
  zero_at_comma = word ^ (each_byte * 0x2c)
  commas = (zero_at_comma -% each_byte) & ~zero_at_comma & (each_byte * 0x80)
  limit = (commas & (0 -% commas)) >> 7
  cell = (word ^ (each_byte * 0x30)) & (limit -% 1)

  // Give it two decimal places, and a 0 in place of its point.
  has_two_places = (cell & 0xff_0000) == point << 16
  has_one_place = (cell & 0xff00) == point << 8
  var digits = if has_one_place { (cell ^ (point << 8)) <<% 8 } else { cell <<% 24 }
  var digits_limit = if has_one_place { limit <<% 8 } else { limit <<% 24 }
  digits = if has_two_places { cell ^ (point << 16) } else { digits }
  digits_limit = if has_two_places { limit } else { digits_limit }

  pairs = (digits +% (digits >> 8) * 10) & 0xff_00ff_00ff_00ff
  value = (pairs & 0xff)
    + ((pairs >> 16) & 0xff) * 10
    + ((pairs >> 32) & 0xff) * 1000
    + (pairs >> 48) * 100_000
  not_digits = ((digits +% each_byte * 0x76) | digits) & (each_byte * 0x80)
  has_one_to_four_digits = (digits_limit & 0x0101_0101_0000_0000) != 0
  if has_one_to_four_digits & (not_digits == 0) { value } else { 1 << 32 }
}
