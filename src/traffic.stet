// Keeps links' hourly traffic. Most is in hundredths of an erlang that fit in 16 bits, and such a
// link takes a quarter of the memory. Either way, it reads back exactly.
import cpu/simd512

const cache_line_bytes = 64

pub type Traffic { pub readonly hour_count: Size, pages: List<Page> }

// The hours of several links, end to end. Each thread fills pages of its own.
type Page { hundredths: List<u16> = [], erlangs: List<F64> = [] }

// Where a link's hours are kept.
pub type Location { page: u32, row: u32, is_packed: Bool }

// Sets aside room for this many packed hours.
pub fn Traffic.new(hour_count: Size, room: Size = 0) -> Traffic {
  var page = Page {}
  page.hundredths.reserve_exact(room)
  Traffic { hour_count, pages: [page] }
}

pub fn Traffic.add(edit self, erlangs: [F64]) -> Location {
  require erlangs.size == @hour_count

  hundredths = erlangs.filter_map(load => to_hundredths(load))
  if hundredths.size == erlangs.size { @add_packed(hundredths) } else { @add_floats(erlangs) }
}

pub simd fn Traffic.add_hundredths(edit self, hundredths: [u32]) -> Location {
  require hundredths.size == @hour_count

  var bits: u32 = 0
  for count in hundredths { bits |= count }
  if bits <= u16.max_value() { return @add_packed(hundredths) }
  @add_floats(hundredths.map(count => F64(count) / 100.0))
}

// The callers have checked that each fits in 16 bits.
inline fn Traffic.add_packed(edit self, hundredths: [u32]) -> Location {
  page = @pages.size - 1
  edit packed = @pages[page].hundredths
  row = packed.size / @hour_count
  for count in hundredths { packed.push(u16.wrap(count)) }
  Location { page: u32(page), row: u32(row), is_packed: true }
}

fn Traffic.add_floats(edit self, erlangs: [F64]) -> Location {
  page = @pages.size - 1
  row = @pages[page].erlangs.size / @hour_count
  @pages[page].erlangs.extend(erlangs)
  Location { page: u32(page), row: u32(row), is_packed: false }
}

// Returns how many pages now come before the later ones, which their locations have to allow for.
pub fn Traffic.append(edit self, take later: Traffic) -> Size {
  require later.hour_count == @hour_count

  pages_before = @pages.size
  @pages.append(take later.pages)
  pages_before
}

pub fn Location.after(self, pages: Size) -> Location {
  Location { ..self, page: u32(@page + pages) }
}

pub fn Traffic.copy_to(self, at: Location, edit erlangs: [F64]) {
  page = @pages[at.page]
  if at.is_packed {
    unpack(page.hundredths.chunk(at.row, @hour_count), edit erlangs)
  } else {
    erlangs.copy_from(page.erlangs.chunk(at.row, @hour_count))
  }
}

// Starts fetching a link's hours from memory. The processor follows a long run by itself.
pub fn Traffic.prefetch(self, at: Location) {
  page = @pages[at.page]
  start = at.row * @hour_count
  end = start + min(@hour_count, 256)
  if at.is_packed {
    for hour in start..end by cache_line_bytes / 2 { page.hundredths.prefetch(hour) }
    page.hundredths.prefetch(end - 1)
  } else {
    for hour in start..end by cache_line_bytes / 8 { page.erlangs.prefetch(hour) }
  }
}

simd fn unpack(hundredths: [u16], edit erlangs: [F64]) {
  require erlangs.size == hundredths.size

  simd512.enable()
  for hour, count in hundredths { erlangs[hour] = to_erlangs(count) }
}

// The same as dividing by 100, which is slower. The second constant is what 0.01 lacks as a float.
inline fn to_erlangs(hundredths: u16) -> F64 {
  F64(hundredths).mul_add(0.01, F64(hundredths) * -2.0816681711721684e-19)
}

fn to_hundredths(erlangs: F64) -> u32? {
  hundredths = try u16.of(try (100.0 * erlangs + 0.5).to_int())
  if to_erlangs(hundredths) == erlangs { u32(hundredths) } else { none }
}
