// Reads a row's traffic with a cell in each SIMD lane, if it's written in the usual way: up to
// four digits and up to two decimal places, with no spaces or quotes.
part proofs/hundredths

import masks
import cpu/simd512

const block_bytes = 64
const lanes = 8

// A block seldom has more cells than this, which is as many as fit at "0.00,".
const usual_cells_per_block = 13

const each_byte: u64 = 0x0101_0101_0101_0101
const point: u64 = 0x1e  // A decimal point, where a digit is its own value.

// The lists have room past the last cell, so that whole blocks and rows can be written.
pub type Scanner {
  pub readonly cell_count: Size,
  words: List<u64>,  // The 8 bytes that each cell ends with, with its last byte lowest.
  values: List<u32>,
}

pub fn Scanner.new(cell_count: Size) -> Scanner {
  room = cell_count + block_bytes + lanes
  Scanner { cell_count, words: List.filled(room, u64(0)), values: List.filled(room, u32(0)) }
}

// The plain version: where the cell at `from` ends.
pub spec fn cell_end(text: [u8], from: Int) -> Int {
  decreases text.size - from

  claim result >= from

  if text.get(from) is some(letter) and letter != ',' { cell_end(text, from + 1) } else { from }
}

// Where a cell starts, if cell 0 does at `start`.
pub spec fn cell_start(text: [u8], start: Int, cell: Int) -> Int {
  claim result >= start

  if cell <= 0 { start } else { cell_end(text, cell_start(text, start, cell - 1)) + 1 }
}

// The hundredths in the cell at `from`, if it's a decimal with up to two places.
pub spec fn plain_value(text: [u8], from: Int) -> Int? {
  opaque

  end = cell_end(text, from)
  if end - 3 >= from and text.get(end - 3) == '.' {
    100 * (try number(text, from, end - 3)) + (try number(text, end - 2, end))
  } else if end - 2 >= from and text.get(end - 2) == '.' {
    100 * (try number(text, from, end - 2)) + 10 * (try number(text, end - 1, end))
  } else {
    100 * (try number(text, from, end))
  }
}

// The number that's written from `from` up to `end`, if that's one digit or more.
spec fn number(text: [u8], from: Int, end: Int) -> Int? {
  decreases end - from

  last = try text.get(end - 1)
  if end <= from or last < '0' or last > '9' { return none }
  ones = Int(last) - Int('0')
  if end == from + 1 { ones } else { 10 * (try number(text, from, end - 1)) + ones }
}

// Whether the text from `start` on has just these cells.
pub spec fn are_cells(text: [u8], start: Int, values: [u32]) -> Bool {
  cell_start(text, start, values.size) == text.size + 1 and every cell, value in values {
    plain_value(text, cell_start(text, start, cell)) == Int(value)
  }
}

// Reads the cells from `start` to the end of the text. Returns false if any is unusual, if there
// are too many or too few, or if there's too little text to load a word or a block from.
pub fn Scanner.scan(edit self, text: [u8], start: Size) -> Bool {
  require text.get(start - 1) == ','

  claim @cell_count == old @cell_count
  claim if result { are_cells(text, start, @cells()) }

  is_read = start >= 8
    and text.size >= block_bytes
    and find_words(text, start, @cell_count, edit @words)
    and convert(@words[..@cell_count.round_up(lanes)], edit @values)
  proof if is_read { row_is_read(text, start, @words, @values[..@cell_count]) }
  is_read
}

// The cells of the last scan that returned true, in hundredths.
pub fn Scanner.cells(self) -> [u32] { @values[..@cell_count] }

simd fn find_words(text: [u8], start: Size, cell_count: Size, edit words: [u64]) -> Bool {
  require 8 <= start <= text.size, text.size >= block_bytes

  claim if result {
    are_words(text, start, words, 0, cell_count)
      and cell_start(text, start, cell_count) == text.size + 1
  }

  var at: Int = start, count = 0
  while at + block_bytes <= text.size {
    invariant is_in_cell(text, start, at, count), are_words(text, start, words, 0, count)

    if count >= cell_count { return false }
    block = text[at - 8..at + block_bytes]
    commas = masks.bitmask_x64(k => block[8 + k] == ',')
    found = add_words(block, commas, edit words[count..], text, start, at, count)
    (at, count) = (at + block_bytes, count + found)
  }

  // The last block overlaps the one before.
  if count >= cell_count { return false }
  if at < text.size {
    last = text.size - block_bytes
    var commas = masks.bitmask_x64(k => text[last + k] == ',')
    commas >>= at - last
    while commas != 0 {
      invariant are_left(text, start, at, count, commas), are_words(text, start, words, 0, count)

      proof comma_ends_cell(text, start, at, count, commas)
      words[count] = text.load_be64(at - 8 + masks.first_set_bit(commas))
      commas = masks.clear_first_set_bit(commas)
      count += 1
    }
  }

  // The last cell also fills any lanes that are left in its row.
  if count + 1 != cell_count { return false }
  proof text_ends_cell(text, start, count)
  words[count..count + lanes].fill(text.load_be64(text.size - 8))
  true
}

// Writes the word before each of a block's commas, and returns how many there are. `block` starts
// with the 8 bytes before it. The other parameters tell the proof where in the text it is.
inline fn add_words(
  block: [u8],
  all_commas: u64,
  edit words: [u64],
  _text: [u8],
  _start: Size,
  _at: Int,
  _first_cell: Int,
) -> Int {
  proved require 8 <= _at,
    _at + block_bytes <= _text.size,
    block == _text[_at - 8.._at + block_bytes]
  proved require are_left(_text, _start, _at, _first_cell, all_commas)

  claim are_words(_text, _start, words, _first_cell, result)
  claim is_in_cell(_text, _start, _at + block_bytes, _first_cell + result)

  var commas = all_commas
  found = commas.count_ones()

  // A fixed count saves a branch that's hard to predict. Words past the last comma are junk.
  edit usual = words[..usual_cells_per_block]
  for k in 0..usual_cells_per_block {
    invariant commas.count_ones() == found - min(k, found)
    invariant are_left(_text, _start, _at, _first_cell + min(k, found), commas)
    invariant are_words(_text, _start, usual, _first_cell, min(k, found))

    proof one_bit_is_cleared(commas)
    proof if k < found { comma_ends_cell(_text, _start, _at, _first_cell + k, commas) }
    usual[k] = block.load_be64(masks.first_set_bit(commas))
    commas = masks.clear_first_set_bit(commas)
  }

  for k in usual_cells_per_block..found {
    invariant commas.count_ones() == found - min(k, found)
    invariant are_left(_text, _start, _at, _first_cell + min(k, found), commas)
    invariant are_words(_text, _start, words, _first_cell, min(k, found))

    proof one_bit_is_cleared(commas)
    proof comma_ends_cell(_text, _start, _at, _first_cell + k, commas)
    words[k] = block.load_be64(masks.first_set_bit(commas))
    commas = masks.clear_first_set_bit(commas)
  }

  proof one_bit_is_cleared(commas)
  proof block_ends(_text, _start, _at, _first_cell + found)
  found
}

simd fn convert(words: [u64], edit values: [u32]) -> Bool {
  require words.size <= values.size

  claim if result {
    every at, word in words { spells(word, values[at]) }
  }

  simd512.enable()
  var faults: u64 = 0
  for at, word in words {
    value = cell_value(word)
    faults |= value
    values[at] = u32.wrap(value)
  }

  faults <= 0xffff_ffff
}

// Returns the hundredths in the cell that a word ends with, or more than 32 bits if it's unusual.
inline fn cell_value(word: u64) -> u64 {
  claim if result <= 0xffff_ffff { spells(word, u32.wrap(result)) }

  (digits, is_usual) = cell_digits(word)
  value = digits_value(digits)
  if is_usual { value } else { 1 << 32 }
}

// Returns the digits of the cell that a word ends with, one in each byte, and whether it's usual.
inline fn cell_digits(word: u64) -> (u64, Bool) {
  // A proof by bits can only compare a byte at a time.
  spec whole_word = before_point(word)
  claim if result.1 { are_digits(result.0) and has_usual_cell(word) } by bits
  claim if result.1 { byte(result.0, 0) == second_place(word) } by bits
  claim if result.1 { byte(result.0, 1) == first_place(word) } by bits
  claim if result.1 { byte(result.0, 3) == whole_digit(whole_word, 0) } by bits
  claim if result.1 { byte(result.0, 4) == whole_digit(whole_word, 1) } by bits
  claim if result.1 { byte(result.0, 5) == whole_digit(whole_word, 2) } by bits
  claim if result.1 { byte(result.0, 6) == whole_digit(whole_word, 3) } by bits

  // `limit` is the lowest bit of the comma before the cell, or 0 if the word has none.
  zero_at_comma = word ^ (each_byte * 0x2c)
  commas = (zero_at_comma -% each_byte) & ~zero_at_comma & (each_byte * 0x80)
  limit = (commas & (0 -% commas)) >> 7
  cell = (word ^ (each_byte * 0x30)) & (limit -% 1)

  // Give it two decimal places, and a 0 in place of its point.
  has_two_places = (cell & 0xff_0000) == point << 16
  has_one_place = (cell & 0xff00) == point << 8
  var digits = if has_one_place { (cell ^ (point << 8)) <<% 8 } else { cell <<% 24 }
  var digits_limit = if has_one_place { limit <<% 8 } else { limit <<% 24 }
  digits = if has_two_places { cell ^ (point << 16) } else { digits }
  digits_limit = if has_two_places { limit } else { digits_limit }

  not_digits = ((digits +% each_byte * 0x76) | digits) & (each_byte * 0x80)
  has_one_to_four_digits = (digits_limit & 0x0101_0101_0000_0000) != 0
  (digits, has_one_to_four_digits & (not_digits == 0))
}

inline fn digits_value(digits: u64) -> u64 {
  claim if are_digits(digits) { result == weighed(digits) }

  pairs = (digits +% (digits >> 8) * 10) & 0xff_00ff_00ff_00ff
  proof pairs_add_up(digits, pairs)
  (pairs & 0xff)
    + ((pairs >> 16) & 0xff) * 10
    + ((pairs >> 32) & 0xff) * 1000
    + (pairs >> 48) * 100_000
}
