// For the proof that each load gets its own blocking, however the spans are sorted and packed.
part of erlang

// Some span offers the load at `i` to this many circuits.
spec fn is_offered(spans: [Span], i: Int, circuits: Int) -> Bool {
  opaque

  any span in spans { span.start <= i < span.end and span.circuits == circuits }
}

spec fn is_answer(spans: [Span], i: Int, load: F64, share: F64) -> Bool {
  opaque

  any span in spans {
    span.start <= i < span.end and is_blocking(share, span.circuits, load)
  }
}

spec fn is_done(loads: [F64], spans: [Span], shares: [F64], i: Int) -> Bool {
  0 <= i < loads.size and i < shares.size and is_answer(spans, i, loads[i], shares[i])
}

// The load at `i` is done, or waiting in a block.
spec fn is_under_way(runs: [Run], loads: [F64], spans: [Span], shares: [F64], i: Int) -> Bool {
  0 <= i < loads.size
    and (is_done(loads, spans, shares, i) or any run in runs { run.start <= i < run.end })
}

spec fn are_sorted(runs: [Run]) -> Bool {
  every j, run in runs {
    run.start <= run.end and run.end_lane() <= lanes and every i in 0..j {
      runs[i].end_lane() <= run.lane and runs[i].circuits <= run.circuits
    }
  }
}

spec fn Block.has_loads(self, loads: [F64], spans: [Span]) -> Bool {
  are_sorted(@runs) and every run in @runs {
    run.end_lane() <= @filled and has_run(@values, run, loads, spans)
  }
}

spec fn has_run(values: [F64; lanes], run: Run, loads: [F64], spans: [Span]) -> Bool {
  run.end_lane() <= lanes and run.end <= loads.size and every i in run.start..run.end {
    identical(values[run.lane + i - run.start], loads[i])
      and is_offered(spans, i, run.circuits)
      and not is_unblocked(run.circuits, loads[i])
  }
}

spec fn has_blocking(loads: [F64; lanes], shares: [F64; lanes], run: Run) -> Bool {
  run.end_lane() <= lanes and every k in run.lane..run.end_lane() {
    is_from_recurrence(shares[k], run.circuits, loads[k])
  }
}

spec fn has_answers(values: [F64; lanes], run: Run, loads: [F64], spans: [Span]) -> Bool {
  run.end_lane() <= lanes and run.end <= loads.size and every i in run.start..run.end {
    is_answer(spans, i, loads[i], values[run.lane + i - run.start])
  }
}

// The lanes from `first` up to `end` have what the plain recurrence does at this many circuits.
spec fn have_reached(
  inverse: [F64; lanes],
  first: Int,
  end: Int,
  loads: [F64; lanes],
  start: Int,
  circuits: Int,
) -> Bool {
  every k in 0..lanes {
    if first <= k < end {
      identical(inverse[k], inverse_from(start, circuits, loads[k]))
    }
  }
}

proof fn light_load_is_done(
  loads: [F64],
  spans: [Span],
  at: Size,
  light: Size,
  before: [F64],
  after: [F64],
) {
  require at < spans.size, spans[at].start <= light < spans[at].end
  require light < loads.size, is_unblocked(spans[at].circuits, loads[light])
  require light < before.size, after.size == before.size
  require every i, share in after {
    identical(share, if i == light { 0.0 } else { before[i] })
  }

  claim is_done(loads, spans, after, light)
  claim every i in 0..loads.size {
    if is_done(loads, spans, before, i) { is_done(loads, spans, after, i) }
  }
}

proof fn all_are_found(given: [Span], sorted: [Span], loads: [F64], shares: [F64]) {
  require is_permutation(sorted, given)
  require every span in sorted {
    every i in span.start..span.end { is_done(loads, sorted, shares, i) }
  }

  claim if are_in_order(given) {
    every span in given { is_found(span, loads, shares) }
  }
}
