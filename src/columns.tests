type Amount = Decimal(2)

fn add_rows<C: Cells>(edit cells: C, rows: [(Text, Int)]) {
  for (name, units) in rows {
    cells.left(name, false)
    cells.right()
    cells.prepend_decimal(units, 0)
    cells.right()
    cells.prepend_decimal(units, 2)
    cells.prepend("~")
    cells.end_row()
  }
}

fn expect_library_table(rows: [(Text, Int)]) {
  var ruler = Ruler.new(3)
  add_rows(edit ruler, rows)
  var writer = Writer.new(ruler.widths, rows.size)
  add_rows(edit writer, rows)

  var texts = List<List<Text>>()
  for (name, units) in rows { texts.push([name, "{units}", "~{Amount.units(units)}"]) }
  expect writer.into_bytes().into_text() == unicode.format_table(texts, [:left, :right, :right])
}

test "a table is the same as the library's" (rows: List<(Text, u64)>) {
  expect_library_table(rows.map(((name, units)) => (copy name, Int(units >> 1))))
}

test "a table is the library's with wide, invisible and unsafe characters" {
  name = each(
    "東京",
    "e\u{301}",
    "a\tb\nc\u{1b}\u{7f}",
    "\u{200e}",
    "\u{202e}x",
    "👩\u{200d}💻",
    "\u{600}",
  )
  expect_library_table([(name, 0), (each("", "abcdefghij"), Int.max_value())])
}

test "a table is the library's on each side of a power of ten" {
  for power in powers_of_ten { expect_library_table([("a", power - 1)]) }
  for power in powers_of_ten { expect_library_table([("a", power)]) }
}

test "figures round as to_fixed does, even next to a tie" (halves: u32, is_huge: Bool) {
  for places in 2..=7 {
    tie = F64(halves) / F64(2 * 10.pow(places))
      + if is_huge { 1e16 / F64(10.pow(places)) } else { 0.0 }
    for number in [tie, tie.nextafter(0.0), tie.nextafter(1e300)] {
      expect to_units(number, places) == number.to_fixed(places).replace(".", "").to_int()
    }
  }
}
