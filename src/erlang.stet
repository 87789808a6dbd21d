// The Erlang B formula, worked out for many links and hours side by side.
//
// The textbook recurrence, B(n) = A B(n-1) / (n + A B(n-1)), has a division in every step. This
// module follows its reciprocal instead, which takes a multiplication and a multiply-add:
//
//     1/B(0) = 1,    1/B(n) = 1 + (n / A) / B(n-1)
//
// Where blocking is too small for a float, the reciprocal becomes infinite and stays so. That reads
// back as a blocking of 0.
part proofs/blocking

import ./recurrence { inverse_from, is_blocking, is_from_recurrence, is_unblocked }
import ./shortcuts { late_start, unblocked_load }

// A block is this many rows of lanes, which is enough that a step never waits for the one before.
const rows = 8
const row_lanes = 8
const lanes = rows * row_lanes

// Says that the loads from `start` up to `end` in a list are each offered to this many circuits.
pub data Span { circuits: Size, start: Size, end: Size }

// Finds the share that's blocked of each load in the spans. A load of 0 has none blocked.
//
// The spans are packed into blocks, so that no lane is idle however short they are. A load that's
// too light to have any blocking gets no lane, since it would take its block through all of a huge
// link's circuits.
pub fn find_blocking(loads: [F64], take spans: List<Span>, edit shares: [F64]) {
  claim if are_in_order(old spans) {
    every span in old spans { is_found(span, loads, shares) }
  }

  // A block runs until its largest span is done, so spans of like size go together.
  spec given = spans
  spans.sort_by_int(span => span.circuits)

  var block = Block {}
  for at, span in spans {
    if block.filled > 0 and span.circuits > 2 * block.runs[0].circuits + lanes {
      block.flush(loads, spans, edit shares)
    }

    light = unblocked_load(span.circuits)
    var start = span.start
    while start < span.end {
      invariant block.has_loads(loads, spans), start >= span.start
      invariant every run in block.runs { run.circuits <= span.circuits }
      invariant every earlier in 0..at {
        every i in spans[earlier].start..spans[earlier].end {
          is_under_way(block.runs, loads, spans, shares, i)
        }
      }

      // No load is passed over when a span is cut between blocks.
      invariant every i in span.start..start { is_under_way(block.runs, loads, spans, shares, i) }

      end = find_lighter(loads, start, min(span.end, start + lanes - block.filled), light)
      if end == start {
        spec before = shares
        shares[start] = 0.0
        proof light_load_is_done(loads, spans, at, start, before, shares)
        start += 1
        continue
      }

      block.add(Span { circuits: span.circuits, start, end }, loads)
      if block.filled == lanes { block.flush(loads, spans, edit shares) }
      start = end
    }
  }

  if not block.runs.is_empty() { block.flush(loads, spans, edit shares) }
  proof all_are_found(given, spans, loads, shares)
}

// Returns the position of the first load from `start` on that's below `light`, or else `end`.
inline fn find_lighter(loads: [F64], start: Size, end: Size, light: F64) -> Size {
  claim if start <= end { start <= result <= end }
  claim if result < end {
    light > 0.0 and result < loads.size and loads[result] < light
  }

  claim if light > 0.0 {
    every at in start..result { at < loads.size and not (loads[at] < light) }
  }

  if light > 0.0 {
    for at in start..end {
      if loads[at] < light { return at }
    }
  }

  end
}

pub spec fn are_in_order(spans: [Span]) -> Bool {
  every j in 0..spans.size {
    every i in 0..j { spans[i].end <= spans[j].start }
  }
}

// Each of the span's loads has its own blocking, at the same position.
pub spec fn is_found(span: Span, loads: [F64], shares: [F64]) -> Bool {
  every i in span.start..span.end {
    i < loads.size and i < shares.size and is_blocking(shares[i], span.circuits, loads[i])
  }
}

// Some of a span, which is in a block's lanes from `lane` on.
data Run { circuits: Size, start: Size, end: Size, lane: Size }

fn Run.end_lane(self) -> Int { @lane + @end - @start }

// The first `filled` values are those of the runs, end to end, with the fewest circuits first.
type Block { values: [F64; lanes] = [0.0; lanes], filled: Size = 0, runs: List<Run> = [] }

inline fn Block.add(edit self, span: Span, loads: [F64]) {
  run = Run { circuits: span.circuits, start: span.start, end: span.end, lane: @filled }
  @values[run.lane..run.end_lane()].copy_from(loads[run.start..run.end])
  @filled = run.end_lane()
  @runs.push(run)
}

// Only the proof reads `_loads` and `_spans`.
fn Block.flush(edit self, _loads: [F64], _spans: [Span], edit shares: [F64]) {
  proved require @has_loads(_loads, _spans)

  claim @filled == 0, @runs.is_empty()
  claim every i in 0.._loads.size {
    if is_under_way(old @runs, _loads, _spans, old shares, i) { is_done(_loads, _spans, shares, i) }
  }

  first = @values[0]
  @values[@filled..].fill(first)
  loads_to_blocking(edit @values, @runs)
  prove every run in @runs { has_answers(@values, run, _loads, _spans) }

  for run in @runs {
    shares[run.start..run.end].copy_from(@values[run.lane..run.end_lane()])
  }

  @filled = 0
  @runs.clear()
}

// Replaces each of a block's loads with its blocking.
simd fn loads_to_blocking(edit values: [F64; lanes], runs: [Run]) {
  proved require are_sorted(runs)

  claim every run in runs { has_blocking(old values, values, run) }

  var per_erlang = [0.0; lanes]
  for k in 0..lanes { per_erlang[k] = 1.0 / values[k] }

  least = lightest(values)
  start = late_start(least, runs[0].circuits)
  var circuits = start, inverse = [1.0; lanes], found = [1.0; lanes]
  for at, run in runs {
    invariant circuits == if at == 0 { start } else { runs[at - 1].circuits }
    invariant have_reached(
      found,
      if at == 0 { 0 } else { runs[at - 1].lane },
      lanes,
      values,
      start,
      circuits,
    )
    invariant every earlier in runs[..at] {
      have_reached(found, earlier.lane, earlier.end_lane(), values, start, earlier.circuits)
    }

    if run.circuits > circuits {
      for n in circuits..run.circuits {
        invariant have_reached(inverse, 0, lanes, values, start, n)

        add_to_lanes(edit inverse, F64(n + 1), per_erlang)
      }

      // The earlier runs' lanes have gone past their own circuits, and keep what they found.
      circuits = run.circuits
      copy_lanes(inverse, run.lane, edit found)
    }
  }

  for k in 0..lanes {
    values[k] = if values[k] > 0.0 { 1.0 / found[k] } else { 0.0 }
  }
}

inline fn lightest(loads: [F64; lanes]) -> F64 {
  claim every k in 0..lanes { not (loads[k] < result) }

  var columns = [F64.max_value(); row_lanes]
  for row in 0..rows {
    invariant every k in 0..row_lanes { not columns[k].is_nan() }

    for k in 0..row_lanes {
      invariant every lane in 0..row * row_lanes + k {
        not (loads[lane] < columns[lane % row_lanes])
      }

      load = loads[row * row_lanes + k]
      columns[k] = if load < columns[k] { load } else { columns[k] }
    }
  }

  var least = columns[0]
  for k in 1..row_lanes {
    invariant every j in 0..k { least <= columns[j] }

    least = if columns[k] < least { columns[k] } else { least }
  }

  least
}

inline fn add_to_lanes(edit inverse: [F64; lanes], n: F64, per_erlang: [F64; lanes]) {
  claim every k in 0..lanes {
    identical(inverse[k], add_circuit((old inverse)[k], n, per_erlang[k]))
  }

  for k in 0..lanes { inverse[k] = add_circuit(inverse[k], n, per_erlang[k]) }
}

inline fn copy_lanes(inverse: [F64; lanes], first: Size, edit found: [F64; lanes]) {
  claim every k in 0..lanes {
    identical(found[k], if k >= first { inverse[k] } else { (old found)[k] })
  }

  for k in 0..lanes {
    found[k] = if k >= first { inverse[k] } else { found[k] }
  }
}

// One step of the recurrence: from 1/B(n-1) and 1/A to 1/B(n).
pub inline fn add_circuit(inverse: F64, n: F64, per_erlang: F64) -> F64 {
  (n * per_erlang).mul_add(inverse, 1.0)
}

// The erlangs that are blocked. Some of any load always is, so too little for a float is rounded
// up. Otherwise a link that only takes overflow would seem unused, and get no circuits.
pub inline fn overflow(load: F64, share_blocked: F64) -> F64 {
  claim result >= 0.0, not (result < load * share_blocked)
  claim result == load * share_blocked or result <= F64.smallest_normal()
  claim if load > 0.0 { result > 0.0 }

  (blocked, least) = (load * share_blocked, if load > 0.0 { F64.smallest_normal() } else { 0.0 })
  if blocked > least { blocked } else { least }
}
