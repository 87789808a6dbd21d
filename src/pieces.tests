import sim
import ./input { Invalid }
import ./samples

const header = "link,overflow,module,price,target,am,pm\n"

fn described(network: Network) -> Text {
  var text = "{network.hours}"
  for i, link in network.links {
    text.add("\n{network.names.get(i)} {link.overflow else -1} {link.module_size} {link.price}")
    text.add(" {link.target} {network.traffic(i)}")
  }

  text
}

fn in_pieces(text: [u8], piece_size: Size) -> Text? {
  network = parse(text.size, piece_size, 0.01, (start, end) => copy text[start..end]) catch e {
    return "{e.line}: {e.message}"
  }

  described(try network)
}

fn whole(text: [u8]) -> Text {
  described(input.parse(input.decode(text), 0.01)) catch Invalid(e) { "{e.line}: {e.message}" }
}

test "pieces of any size give what the whole text does" {
  text = each(
    "{header}a,b,24,9.5,0.1,1.25,2\nb,,30,0,,0.5,700.00",
    "\u{feff}link,overflow,module,price,target,am\r\n\r\n\"a,é\", , 1,2 ,,3\r\n",
    "{header}a,,1,1,,1,1\n\n\nb,,1,1,,1,1\na,,1,1,,1,1\n",
    "{header}a,,1,1,,1,1\n\nb,c,1,1,,1,1\nd,e,1,1,,1,1\n",
    "{header}a,b,1,1,,1,1\nb,c,1,1,,0,0\nc,b,1,1,,0,0\n\n",
  )

  for piece_size in 1..text.size { expect in_pieces(text, piece_size) == whole(text) }
}

test "lines that are longer than a piece and its overrun give what the whole text does" {
  text = samples.national_csv(1, 1000, 900.0)
  expect in_pieces(text, each(1000, 50_000)) == whole(text)
}

test "reading in pieces gives up on a text whose lines aren't all valid rows" {
  rows = each("", "\n", "\"a\nb\",,1,1,,1,1", "a,,1,1,,1", "a,,1,1,,1,1\r", "\u{feff}a,,1,1,,1,1")
  expect in_pieces(header + rows, 8) is none
  expect in_pieces(rows, 8) is none
}

expect in_pieces(concat([header, [0xe9], ",,1,1,,1,1"]), 8) is none

test "a damaged text is read as it would be whole, or not at all" (piece_size: u8) {
  // The first row is long enough that the scanner can read those after it.
  first_row = "{"z".repeat(60)},,1,1,,1,1\n"
  var text =
    copy "{header}{first_row}a,b,24,9.5,0.1,10.25,2\r\nb,,30,0,,0.5,655.35\nc,b,1,1,,0,3.00".bytes
  for _ in 0..Sim.below(4) {
    at = text.size - 1 - Sim.below(text.size - header.size - first_row.size)
    byte = sim.one_of(",,..0169 \"\r\n-+e/:é".bytes)
    match Sim.below(3) {
      0 => text[at] = byte
      1 => text.insert(at, byte)
      else => text.remove(at)
    }
  }

  if in_pieces(text, 1 + Int(piece_size)) is some(found) { expect found == whole(text) }
}
