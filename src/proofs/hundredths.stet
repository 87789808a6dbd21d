// For the proof that the scanner reads what the plain version does.
part of hundredths

// The cell has started by `at`, and hasn't ended before it.
spec fn is_in_cell(text: [u8], start: Int, at: Int, cell: Int) -> Bool {
  from = cell_start(text, start, cell)
  cell >= 0 and 8 <= from <= at <= text.size and every i in from..at { text[i] != ',' }
}

// The cell has started by the end of the block at `at`, whose commas from there on are in the mask.
spec fn are_left(text: [u8], start: Int, at: Int, cell: Int, commas: u64) -> Bool {
  opaque

  from = cell_start(text, start, cell)
  cell >= 0
    and 8 <= from <= min(at + block_bytes, text.size)
    and 8 <= at <= text.size
    and (every i in from..at { text[i] != ',' })
    and every k in 0..64 {
      has_bit(commas, k) == (at + k >= from and text.get(at + k) == ',')
    }
}

spec fn is_word(text: [u8], start: Int, cell: Int, word: u64) -> Bool {
  opaque

  end = cell_end(text, cell_start(text, start, cell))
  8 <= end <= text.size and word == text.load_be64(end - 8)
}

spec fn are_words(text: [u8], start: Int, words: [u64], first_cell: Int, count: Int) -> Bool {
  0 <= count <= words.size
    and every i in 0..count { is_word(text, start, first_cell + i, words[i]) }
}

// A byte of a word, counting back from the cell's end.
spec fn byte(word: u64, back: Int) -> u64 {
  require 0 <= back < 8

  (word >> (8 * back)) & 0xff
}

spec fn is_digit(code: u64) -> Bool { 0x30 <= code <= 0x39 }
spec fn digit(code: u64) -> u64 { code & 0xf }

// Whether a word ends with a comma and then one to four digits.
spec fn has_whole(word: u64) -> Bool {
  is_digit(byte(word, 0))
    and (byte(word, 1) == 0x2c
      or (is_digit(byte(word, 1))
        and (byte(word, 2) == 0x2c
          or (is_digit(byte(word, 2))
            and (byte(word, 3) == 0x2c or (is_digit(byte(word, 3)) and byte(word, 4) == 0x2c))))))
}

// One of those digits, or 0 if the comma comes first.
spec fn whole_digit(word: u64, back: Int) -> u64 {
  require 0 <= back < 4

  is_past_comma = (back >= 1 and byte(word, 1) == 0x2c)
    or (back >= 2 and byte(word, 2) == 0x2c)
    or (back >= 3 and byte(word, 3) == 0x2c)
  if is_past_comma { 0 } else { digit(byte(word, back)) }
}

spec fn whole(word: u64) -> u64 {
  1000 * whole_digit(word, 3)
    + 100 * whole_digit(word, 2)
    + 10 * whole_digit(word, 1)
    + whole_digit(word, 0)
}

spec fn ends_in_two_places(word: u64) -> Bool { byte(word, 2) == 0x2e and byte(word, 1) != 0x2c }
spec fn ends_in_one_place(word: u64) -> Bool { byte(word, 1) == 0x2e }

spec fn before_point(word: u64) -> u64 {
  if ends_in_two_places(word) { return word >> 24 }
  if ends_in_one_place(word) { word >> 16 } else { word }
}

spec fn first_place(word: u64) -> u64 {
  if ends_in_two_places(word) { return digit(byte(word, 1)) }
  if ends_in_one_place(word) { digit(byte(word, 0)) } else { 0 }
}

spec fn second_place(word: u64) -> u64 {
  if ends_in_two_places(word) { digit(byte(word, 0)) } else { 0 }
}

spec fn has_usual_cell(word: u64) -> Bool {
  has_whole(before_point(word))
    and is_digit(byte(word, 0))
    and (not ends_in_two_places(word) or is_digit(byte(word, 1)))
}

// Whether a word ends with a comma and then a cell of this many hundredths.
spec fn spells(word: u64, value: u32) -> Bool {
  has_usual_cell(word)
    and value == 100 * whole(before_point(word)) + 10 * first_place(word) + second_place(word)
}

// Four digits, a 0 for the point and two more digits.
spec fn are_digits(digits: u64) -> Bool {
  byte(digits, 7) == 0 and byte(digits, 2) == 0 and every back in 0..7 { byte(digits, back) <= 9 }
}

spec fn weighed(digits: u64) -> u64 {
  100_000 * byte(digits, 6)
    + 10_000 * byte(digits, 5)
    + 1000 * byte(digits, 4)
    + 100 * byte(digits, 3)
    + 10 * byte(digits, 1)
    + byte(digits, 0)
}

proof fn pairs_add_up(digits: u64, pairs: u64) {
  require pairs == (digits +% (digits >> 8) * 10) & 0xff_00ff_00ff_00ff

  claim if are_digits(digits) {
    pairs & 0xff == byte(digits, 0) + 10 * byte(digits, 1)
      and (pairs >> 16) & 0xff == 10 * byte(digits, 3)
      and (pairs >> 32) & 0xff == byte(digits, 4) + 10 * byte(digits, 5)
      and pairs >> 48 == byte(digits, 6)
  } by bits
}

proof fn one_bit_is_cleared(mask: u64) {
  claim (mask == 0) == (mask.count_ones() == 0)
  claim masks.clear_first_set_bit(mask).count_ones() == max(mask.count_ones() - 1, 0)
}

proof fn cell_ends_at(text: [u8], from: Int, end: Int) {
  require 0 <= from <= end <= text.size, end == text.size or text[end] == ','
  require every i in from..end { text[i] != ',' }
  decreases end - from

  claim cell_end(text, from) == end

  if from < end { cell_ends_at(text, from + 1, end) }
}

proof fn comma_ends_cell(text: [u8], start: Int, at: Int, cell: Int, commas: u64) {
  require are_left(text, start, at, cell, commas), commas != 0

  spec end = at + masks.first_set_bit(commas)
  claim 8 <= end < text.size and is_word(text, start, cell, text.load_be64(end - 8))
  claim are_left(text, start, at, cell + 1, masks.clear_first_set_bit(commas))

  cell_ends_at(text, cell_start(text, start, cell), end)
}

proof fn block_ends(text: [u8], start: Int, at: Int, cell: Int) {
  require are_left(text, start, at, cell, 0)

  spec end = min(at + block_bytes, text.size)
  claim is_in_cell(text, start, end, cell)
}

proof fn text_ends_cell(text: [u8], start: Int, cell: Int) {
  require is_in_cell(text, start, text.size, cell)

  claim is_word(text, start, cell, text.load_be64(text.size - 8))
  claim cell_start(text, start, cell + 1) == text.size + 1
}

proof fn cell_is_between_commas(text: [u8], from: Int) {
  require from >= 0
  decreases text.size - from

  claim every i in from..cell_end(text, from) { i < text.size and text[i] != ',' }
  claim cell_end(text, from) >= text.size or text[cell_end(text, from)] == ','

  if from < text.size { cell_is_between_commas(text, from + 1) }
}

// The word's lowest `count` bytes are those before `end`.
spec fn has_bytes(word: u64, text: [u8], end: Int, count: Int) -> Bool {
  count <= end <= text.size
    and count <= 8
    and every back in 0..count { byte(word, back) == text[end - 1 - back] }
}

proof fn digit_has_value(code: u64) {
  claim if is_digit(code) { digit(code) + 0x30 == code }
}

proof fn whole_is_number(word: u64, text: [u8], from: Int, end: Int) {
  require has_whole(word), has_bytes(word, text, end, 5)
  require 0 < from <= end, text[from - 1] == ',', every i in from..end { text[i] != ',' }

  claim number(text, from, end) == Int(whole(word))
}

proof fn word_is_read(word: u64, value: u32, text: [u8], from: Int) {
  require text.get(from - 1) == ',',
    has_bytes(word, text, cell_end(text, from), 8),
    spells(word, value)

  claim plain_value(text, from) == Int(value)

  end = cell_end(text, from)
  cell_is_between_commas(text, from)
  prove byte(word, 0) == text[end - 1],
    byte(word, 1) == text[end - 2],
    byte(word, 2) == text[end - 3]
  digit_has_value(byte(word, 0))
  digit_has_value(byte(word, 1))
  if ends_in_two_places(word) {
    whole_is_number(word >> 24, text, from, end - 3)
  } else if ends_in_one_place(word) {
    whole_is_number(word >> 16, text, from, end - 2)
  }
}

proof fn cell_is_read(text: [u8], start: Int, cell: Int, word: u64, value: u32) {
  require text.get(start - 1) == ',', is_word(text, start, cell, word), spells(word, value)

  spec from = cell_start(text, start, cell)
  claim plain_value(text, from) == Int(value)

  word_is_read(word, value, text, from)
}

proof fn row_is_read(text: [u8], start: Int, words: [u64], values: [u32]) {
  require text.get(start - 1) == ',', cell_start(text, start, values.size) == text.size + 1
  require are_words(text, start, words, 0, values.size)
  require every cell, value in values { spells(words[cell], value) }

  claim are_cells(text, start, values)

  prove every cell, value in values {
    plain_value(text, cell_start(text, start, cell)) == Int(value)
  } by {
    cell_is_read(text, start, cell, words[cell], value)
  }
}
