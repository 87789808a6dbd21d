// The Erlang B formula, worked out for many links and hours side by side.
//
// The textbook recurrence, B(n) = A B(n-1) / (n + A B(n-1)), has a division in every step. This
// module follows its reciprocal instead, which takes a multiplication and a multiply-add:
//
//     1/B(0) = 1,    1/B(n) = 1 + (n / A) / B(n-1)
//
// Where blocking is too small for a float, the reciprocal becomes infinite and stays so. That reads
// back as a blocking of 0.
part proofs/blocking

import ./recurrence { inverse_from, is_blocking, is_from_recurrence, is_unblocked }
import ./shortcuts { late_start, unblocked_load }

// A block is this many rows of lanes, which is enough that a step never waits for the one before.
const rows = 8
const row_lanes = 8
const lanes = rows * row_lanes

// Says that the loads from `start` up to `end` in a list are each offered to this many circuits.
pub data Span { circuits: Size, start: Size, end: Size }

// Finds the share that's blocked of each load in the spans. A load of 0 has none blocked.
pub fn find_blocking(loads: [F64], spans: [Span], edit shares: [F64]) {
  claim if are_in_order(spans) {
    every span in spans { is_found(span, loads, shares) }
  }

  rest = skip_unblocked(loads, spans, edit shares)
  pack_lanes(loads, rest, edit shares)
}

// Gives a share of 0 to each load that's too light to have any blocking, and returns the spans that
// are left between those. In a lane, such a load would take its block through all of a huge link's
// circuits.
fn skip_unblocked(loads: [F64], spans: [Span], edit shares: [F64]) -> List<Span> {
  claim are_parts(result, spans, loads)
  claim every span in spans {
    are_skipped_or_kept(span.start, span.end, spans, result, loads, shares)
  }

  var rest = List<Span>()
  rest.reserve(spans.size)
  for done, span in spans {
    invariant are_parts(rest, spans, loads)
    invariant every earlier in spans[..done] {
      are_skipped_or_kept(earlier.start, earlier.end, spans, rest, loads, shares)
    }

    light = unblocked_load(span.circuits)
    var start = span.start
    if light > 0.0 {
      for at in span.start..span.end {
        invariant span.start <= start <= at, are_parts(rest, spans, loads)
        invariant every earlier in spans[..done] {
          are_skipped_or_kept(earlier.start, earlier.end, spans, rest, loads, shares)
        }

        invariant are_skipped_or_kept(span.start, start, spans, rest, loads, shares)
        invariant need_lanes(span.circuits, start, at, loads)

        if loads[at] < light {
          shares[at] = 0.0
          if start < at { rest.push(Span { circuits: span.circuits, start, end: at }) }
          start = at + 1
        }
      }
    }

    if start < span.end { rest.push(Span { ..span, start }) }
  }

  rest
}

// Follows the recurrence for each load in the spans. They're packed into blocks, so that no lane is
// idle however short they are.
fn pack_lanes(loads: [F64], take spans: List<Span>, edit shares: [F64]) {
  claim are_packed(old spans, loads, old shares, shares)

  // A block runs until its largest span is done, so spans of like size go together.
  spec given = spans
  spans.sort_by_int(span => span.circuits)

  var block = Block {}
  for at, span in spans {
    invariant are_done_or_kept(loads, spans, old shares, shares)

    if not block.suits(span) { block.flush(loads, spans, edit shares) }

    var start = span.start
    while start < span.end {
      invariant block.has_loads(loads, spans), start >= span.start
      invariant every run in block.runs { run.circuits <= span.circuits }
      invariant every earlier in 0..at {
        every i in spans[earlier].start..spans[earlier].end {
          is_under_way(block.runs, loads, spans, shares, i)
        }
      }

      // No load is passed over when a span is cut between blocks.
      invariant every i in span.start..start { is_under_way(block.runs, loads, spans, shares, i) }

      end = min(span.end, start + lanes - block.filled)
      block.add(Span { circuits: span.circuits, start, end }, loads)
      if block.filled == lanes { block.flush(loads, spans, edit shares) }
      start = end
    }
  }

  if not block.runs.is_empty() { block.flush(loads, spans, edit shares) }
  proof order_is_ignored(given, spans, loads, old shares, shares)
}

pub spec fn are_in_order(spans: [Span]) -> Bool {
  every j in 0..spans.size {
    every i in 0..j { spans[i].end <= spans[j].start }
  }
}

// Each of the span's loads has its own blocking, at the same position.
pub spec fn is_found(span: Span, loads: [F64], shares: [F64]) -> Bool {
  every i in span.start..span.end {
    i < loads.size and i < shares.size and is_blocking(shares[i], span.circuits, loads[i])
  }
}

// Some of a span, which is in a block's lanes from `lane` on.
data Run { circuits: Size, start: Size, end: Size, lane: Size }

fn Run.end_lane(self) -> Int { @lane + @end - @start }

// The first `filled` values are those of the runs, end to end, with the fewest circuits first.
type Block { values: [F64; lanes] = [0.0; lanes], filled: Size = 0, runs: List<Run> = [] }

// Whether a span should join the block, and not wait for the next. A block starts as early as its
// smallest span has to, so a far larger one would lose its late start and take a step for nearly
// every circuit. Twice the circuits is near enough, with `lanes` more so that tiny links, which
// take few steps anyway, don't each get a block that's mostly empty.
inline fn Block.suits(self, span: Span) -> Bool {
  @filled == 0 or span.circuits <= 2 * @runs[0].circuits + lanes
}

inline fn Block.add(edit self, span: Span, loads: [F64]) {
  run = Run { circuits: span.circuits, start: span.start, end: span.end, lane: @filled }
  @values[run.lane..run.end_lane()].copy_from(loads[run.start..run.end])
  @filled = run.end_lane()
  @runs.push(run)
}

// Only the proof reads `_loads` and `_spans`.
fn Block.flush(edit self, _loads: [F64], _spans: [Span], edit shares: [F64]) {
  proved require @has_loads(_loads, _spans)

  claim @filled == 0, @runs.is_empty()
  claim every i in 0.._loads.size {
    if is_under_way(old @runs, _loads, _spans, old shares, i) { is_done(_loads, _spans, shares, i) }
  }

  claim are_done_or_kept(_loads, _spans, old shares, shares)

  first = @values[0]
  @values[@filled..].fill(first)
  loads_to_blocking(edit @values, @runs)
  prove every run in @runs { has_answers(@values, run, _loads, _spans) }

  for run in @runs {
    shares[run.start..run.end].copy_from(@values[run.lane..run.end_lane()])
  }

  @filled = 0
  @runs.clear()
}

// Replaces each of a block's loads with its blocking.
simd fn loads_to_blocking(edit values: [F64; lanes], runs: [Run]) {
  proved require are_sorted(runs)

  claim every run in runs { has_blocking(old values, values, run) }

  var per_erlang = [0.0; lanes]
  for k in 0..lanes { per_erlang[k] = 1.0 / values[k] }

  least = lightest(values)
  start = late_start(least, runs[0].circuits)
  var circuits = start, inverse = [1.0; lanes], found = [1.0; lanes]
  for at, run in runs {
    invariant circuits == if at == 0 { start } else { runs[at - 1].circuits }
    invariant have_reached(
      found,
      if at == 0 { 0 } else { runs[at - 1].lane },
      lanes,
      values,
      start,
      circuits,
    )
    invariant every earlier in runs[..at] {
      have_reached(found, earlier.lane, earlier.end_lane(), values, start, earlier.circuits)
    }

    if run.circuits > circuits {
      for n in circuits..run.circuits {
        invariant have_reached(inverse, 0, lanes, values, start, n)

        add_to_lanes(edit inverse, F64(n + 1), per_erlang)
      }

      // The earlier runs' lanes have gone past their own circuits, and keep what they found.
      circuits = run.circuits
      copy_lanes(inverse, run.lane, edit found)
    }
  }

  for k in 0..lanes {
    values[k] = if values[k] > 0.0 { 1.0 / found[k] } else { 0.0 }
  }
}

inline fn lightest(loads: [F64; lanes]) -> F64 {
  claim every k in 0..lanes { not (loads[k] < result) }

  var columns = [F64.max_value(); row_lanes]
  for row in 0..rows {
    invariant every k in 0..row_lanes { not columns[k].is_nan() }

    for k in 0..row_lanes {
      invariant every lane in 0..row * row_lanes + k {
        not (loads[lane] < columns[lane % row_lanes])
      }

      load = loads[row * row_lanes + k]
      columns[k] = if load < columns[k] { load } else { columns[k] }
    }
  }

  var least = columns[0]
  for k in 1..row_lanes {
    invariant every j in 0..k { least <= columns[j] }

    least = if columns[k] < least { columns[k] } else { least }
  }

  least
}

inline fn add_to_lanes(edit inverse: [F64; lanes], n: F64, per_erlang: [F64; lanes]) {
  claim every k in 0..lanes {
    identical(inverse[k], add_circuit((old inverse)[k], n, per_erlang[k]))
  }

  for k in 0..lanes { inverse[k] = add_circuit(inverse[k], n, per_erlang[k]) }
}

inline fn copy_lanes(inverse: [F64; lanes], first: Size, edit found: [F64; lanes]) {
  claim every k in 0..lanes {
    identical(found[k], if k >= first { inverse[k] } else { (old found)[k] })
  }

  for k in 0..lanes {
    found[k] = if k >= first { inverse[k] } else { found[k] }
  }
}

// One step of the recurrence: from 1/B(n-1) and 1/A to 1/B(n).
pub inline fn add_circuit(inverse: F64, n: F64, per_erlang: F64) -> F64 {
  (n * per_erlang).mul_add(inverse, 1.0)
}

// The erlangs that are blocked. Some of any load always is, so too little for a float is rounded
// up. Otherwise a link that only takes overflow would seem unused, and get no circuits.
pub inline fn overflow(load: F64, share_blocked: F64) -> F64 {
  claim result >= 0.0, not (result < load * share_blocked)
  claim result == load * share_blocked or result <= F64.smallest_normal()
  claim if load > 0.0 { result > 0.0 }

  (blocked, least) = (load * share_blocked, if load > 0.0 { F64.smallest_normal() } else { 0.0 })
  if blocked > least { blocked } else { least }
}
