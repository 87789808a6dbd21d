fn scanned(cells: Str, count: Size) -> List<u32>? {
  before = "9,".repeat(32)
  var scanner = Scanner.new(count)
  if scanner.scan(before + cells, before.size) { copy scanner.cells() } else { none }
}

test scanned {
  "0,7,38.5,4.07,655.35", 5 => [0, 700, 3850, 407, 65_535]
  "655.36,9999.99,1000", 3  => [65_536, 999_999, 100_000]
  "10000", 1                => none
  "100000001.00", 1         => none
  "1.005", 1                => none
  "1é", 1                   => none
  "1,", 2                   => none
  "1,2", 1                  => none
  "1,2", 3                  => none
}

expect scanned(",".repeat(500), 3) is none

test "every short cell is read just if it's usual, and then as a float would be" {
  for size in 0..=6 {
    for code in 0..5.pow(size) {
      cell = List.filled_by(size, at => "09./:"[code / 5.pow(at) % 5]).into_text_lossy()
      (whole, places) = cell.cut('.')
      is_usual = whole.size <= 4
        and whole.parse_digits(10) is not none
        and (places is not some(digits)
          or (digits.size <= 2 and digits.parse_digits(10) is not none))
      found = scanned(cell, 1).map(values => F64(values[0]) / 100.0)
      expect found == if is_usual { cell.to_float() } else { none }
    }
  }
}

test "rows of any length are read" (values: List<u16>, is_short: Bool) {
  row = [values, [7]].flatten()
    .repeat(5)
    .map(value => if is_short { value % 10 * 100 } else { value })
  cells = row.map(value => "{F64(value) / 100.0}").join(",")
  expect scanned(cells, row.size) == row.map(value => u32(value))
  expect scanned(cells, row.size - 1) is none and scanned(cells, row.size + 1) is none
}
