// Reads a network from a file or from standard input.
import io
import ./input
import ./network { Network }
import ./pieces
import ./targets { Target }

// Reads standard input if there's no path.
pub fn read_network(path: Path?, default_target: Target) -> Network {
  source = Source.open(path)
  in_pieces = pieces.parse(source.size(), pieces.usual_size, default_target, (start, end) => {
    source.piece(start, end)
  })

  take in_pieces else input.parse(input.decode(source.into_bytes()), default_target)
}

// A pipe can only be read once and in order, so its bytes are kept in memory.
type Source = file(io.File) | bytes(List<u8>)

fn Source.open(path: Path?) -> Source {
  opened = if path is some(name) { io.open(name) } else { io.open_stdin() }
  file = take opened else return :bytes(io.stdin().read_all())
  if file.stat().kind is :file { :file(file) } else { :bytes(file.reader().read_all()) }
}

fn Source.size(self) -> Size {
  match self {
    :file(file) => file.size()
    :bytes(bytes) => bytes.size
  }
}

// Returns none if the read fails. The whole is then read, which reports the failure.
fn Source.piece(self, start: Size, end: Size) -> List<u8>? {
  match self {
    :file(file) => file.read_exact(start, end - start) catch _ { none }
    :bytes(bytes) => copy bytes[start..end]
  }
}

fn Source.into_bytes(take self) -> List<u8> {
  match take self {
    :file(file) => file.reader().read_all()
    :bytes(bytes) => bytes
  }
}
