// Keeps links' hourly traffic. Most is in hundredths of an erlang that fit in 16 bits, and such a
// link takes a quarter of the memory. Either way, it reads back exactly.
import cpu/simd512

const cache_line_bytes = 64

pub type Traffic { pub readonly hour_count: Size, pages: List<Page> }
  claim @hour_count > 0
  claim every page in @pages {
    page.hundredths.size % @hour_count == 0 and page.erlangs.size % @hour_count == 0
  }

// The hours of several links, end to end. Each thread fills pages of its own.
type Page { hundredths: List<u16> = [], erlangs: List<F64> = [] }

// Where a link's hours are kept.
pub type Location { page: u32, row: u32, is_packed: Bool }

// This is the count over 100, wherever it's kept. The prover can't see that `to_erlangs` rounds as
// a division does, so a test tries all of its 65,536 values.
pub spec fn from_hundredths(count: u32, at: Location) -> F64 {
  if at.is_packed and count <= u16.max_value() {
    to_erlangs(u16(count))
  } else {
    F64(count) / 100.0
  }
}

pub spec fn Traffic.has(self, at: Location) -> Bool {
  @pages.get(at.page) is some(page)
    and at.row * @hour_count + @hour_count
      <= if at.is_packed { page.hundredths.size } else { page.erlangs.size }
}

// The traffic that's kept for one of a link's hours.
pub spec fn Traffic.erlangs(self, at: Location, hour: Int) -> F64 {
  page = @pages.get(at.page) else return 0.0
  position = at.row * @hour_count + hour
  if at.is_packed {
    to_erlangs(page.hundredths.get(position) else 0)
  } else {
    page.erlangs.get(position) else 0.0
  }
}

// Whether the hours at `here` are just those that `other` has at `there`.
pub spec fn Traffic.has_same(self, here: Location, other: Traffic, there: Location) -> Bool {
  @has(here)
    and every hour in 0..@hour_count { identical(@erlangs(here, hour), other.erlangs(there, hour)) }
}

// Whether all that was kept before still is, in the same place.
pub spec fn Traffic.keeps(self, before: Traffic) -> Bool {
  @hour_count == before.hour_count and every at: Location {
    if before.has(at) { @has_same(at, before, at) }
  }
}

// Sets aside room for this many packed hours.
pub fn Traffic.new(hour_count: Size, room: Size = 0) -> Traffic {
  require hour_count > 0

  var page = Page {}
  page.hundredths.reserve_exact(room)
  Traffic { hour_count, pages: [page] }
}

pub fn Traffic.add(edit self, erlangs: [F64]) -> Location {
  require erlangs.size == @hour_count

  claim @keeps(old self), @has(result)
  claim every hour, load in erlangs { @erlangs(result, hour) == load or load.is_nan() }

  var hundredths = List<u32>()
  for hour, load in erlangs {
    invariant hundredths.size == hour
    invariant every at, count in hundredths {
      count <= u16.max_value() and to_erlangs(u16(count)) == erlangs[at]
    }

    hundredths.push(to_hundredths(load) else return @add_floats(erlangs))
  }

  @add_packed(hundredths)
}

pub simd fn Traffic.add_hundredths(edit self, hundredths: [u32]) -> Location {
  require hundredths.size == @hour_count

  claim @keeps(old self), @has(result)
  claim every hour, count in hundredths {
    identical(@erlangs(result, hour), from_hundredths(count, result))
  }

  var bits: u32 = 0
  for count in hundredths { bits |= count }

  if bits <= u16.max_value() { return @add_packed(hundredths) }
  @add_floats(hundredths.map(count => F64(count) / 100.0))
}

inline fn Traffic.add_packed(edit self, hundredths: [u32]) -> Location {
  proved require hundredths.size == @hour_count
  proved require every count in hundredths { count <= u16.max_value() }

  claim @keeps(old self), @has(result)
  claim every hour, count in hundredths {
    identical(@erlangs(result, hour), from_hundredths(count, result))
  }

  page = @pages.size - 1
  row = @pages[page].hundredths.size / @hour_count
  pack(hundredths, edit @pages[page].hundredths)
  Location { page: u32(page), row: u32(row), is_packed: true }
}

inline fn pack(hundredths: [u32], edit packed: List<u16>) {
  claim packed == old packed + hundredths.map(count => u16.wrap(count))

  for count in hundredths { packed.push(u16.wrap(count)) }
}

fn Traffic.add_floats(edit self, erlangs: [F64]) -> Location {
  proved require erlangs.size == @hour_count

  claim @keeps(old self), @has(result)
  claim every hour, load in erlangs { identical(@erlangs(result, hour), load) }

  page = @pages.size - 1
  row = @pages[page].erlangs.size / @hour_count
  @pages[page].erlangs.extend(erlangs)
  Location { page: u32(page), row: u32(row), is_packed: false }
}

// Returns how many pages now come before the later ones, which their locations have to allow for.
pub fn Traffic.append(edit self, take later: Traffic) -> Size {
  require later.hour_count == @hour_count

  claim @keeps(old self)
  claim every at: Location {
    if (old later).has(at) and at.after(result) returns moved { @has_same(moved, old later, at) }
  }

  pages_before = @pages.size
  @pages.append(take later.pages)
  pages_before
}

pub fn Location.after(self, pages: Size) -> Location {
  Location { ..self, page: u32(@page + pages) }
}

pub fn Traffic.copy_to(self, at: Location, edit erlangs: [F64]) {
  claim erlangs.size == @hour_count
  claim every hour, load in erlangs { identical(load, @erlangs(at, hour)) }

  page = @pages[at.page]
  if at.is_packed {
    unpack(page.hundredths.chunk(at.row, @hour_count), edit erlangs)
  } else {
    erlangs.copy_from(page.erlangs.chunk(at.row, @hour_count))
  }
}

// Starts fetching a link's hours from memory. The processor follows a long run by itself.
pub fn Traffic.prefetch(self, at: Location) {
  page = @pages[at.page]
  start = at.row * @hour_count
  end = start + min(@hour_count, 256)
  if at.is_packed {
    for hour in start..end by cache_line_bytes / 2 { page.hundredths.prefetch(hour) }
    page.hundredths.prefetch(end - 1)
  } else {
    for hour in start..end by cache_line_bytes / 8 { page.erlangs.prefetch(hour) }
  }
}

simd fn unpack(hundredths: [u16], edit erlangs: [F64]) {
  require erlangs.size == hundredths.size

  claim every hour, count in hundredths { identical(erlangs[hour], to_erlangs(count)) }

  simd512.enable()
  for hour, count in hundredths { erlangs[hour] = to_erlangs(count) }
}

// The same as dividing by 100, which is slower. The second constant is what 0.01 lacks as a float.
inline fn to_erlangs(hundredths: u16) -> F64 {
  F64(hundredths).mul_add(0.01, F64(hundredths) * -2.0816681711721684e-19)
}

fn to_hundredths(erlangs: F64) -> u32? {
  claim if result is some(count) {
    count <= u16.max_value() and to_erlangs(u16(count)) == erlangs
  }

  hundredths = try u16.of(try (100.0 * erlangs + 0.5).to_int())
  if to_erlangs(hundredths) == erlangs { u32(hundredths) } else { none }
}
