// For the proof that each load gets its own blocking, however the spans are sorted and packed.
part of erlang

// Some span offers the load at `i` to this many circuits.
spec fn is_offered(spans: [Span], i: Int, circuits: Int) -> Bool {
  opaque

  any span in spans { span.start <= i < span.end and span.circuits == circuits }
}

spec fn is_answer(spans: [Span], i: Int, load: F64, share: F64) -> Bool {
  opaque

  any span in spans {
    span.start <= i < span.end and is_from_recurrence(share, span.circuits, load)
  }
}

spec fn is_done(loads: [F64], spans: [Span], shares: [F64], i: Int) -> Bool {
  0 <= i < loads.size and i < shares.size and is_answer(spans, i, loads[i], shares[i])
}

// A share has only changed if its load is done.
spec fn are_done_or_kept(loads: [F64], spans: [Span], before: [F64], after: [F64]) -> Bool {
  after.size == before.size and every i, share in after {
    is_done(loads, spans, after, i) or identical(share, before[i])
  }
}

spec fn are_packed(spans: [Span], loads: [F64], before: [F64], after: [F64]) -> Bool {
  are_done_or_kept(loads, spans, before, after) and every span in spans {
    every i in span.start..span.end { is_done(loads, spans, after, i) }
  }
}

// The load at `i` is done, or waiting in a block.
spec fn is_under_way(runs: [Run], loads: [F64], spans: [Span], shares: [F64], i: Int) -> Bool {
  0 <= i < loads.size
    and (is_done(loads, spans, shares, i) or any run in runs { run.start <= i < run.end })
}

spec fn are_sorted(runs: [Run]) -> Bool {
  every j, run in runs {
    run.start <= run.end and run.end_lane() <= lanes and every i in 0..j {
      runs[i].end_lane() <= run.lane and runs[i].circuits <= run.circuits
    }
  }
}

spec fn Block.has_loads(self, loads: [F64], spans: [Span]) -> Bool {
  are_sorted(@runs) and every run in @runs {
    run.end_lane() <= @filled and has_run(@values, run, loads, spans)
  }
}

spec fn has_run(values: [F64; lanes], run: Run, loads: [F64], spans: [Span]) -> Bool {
  run.end_lane() <= lanes and run.end <= loads.size and every i in run.start..run.end {
    identical(values[run.lane + i - run.start], loads[i]) and is_offered(spans, i, run.circuits)
  }
}

spec fn has_blocking(loads: [F64; lanes], shares: [F64; lanes], run: Run) -> Bool {
  run.end_lane() <= lanes and every k in run.lane..run.end_lane() {
    is_from_recurrence(shares[k], run.circuits, loads[k])
  }
}

spec fn has_answers(values: [F64; lanes], run: Run, loads: [F64], spans: [Span]) -> Bool {
  run.end_lane() <= lanes and run.end <= loads.size and every i in run.start..run.end {
    is_answer(spans, i, loads[i], values[run.lane + i - run.start])
  }
}

// The lanes from `first` up to `end` have what the plain recurrence does at this many circuits.
spec fn have_reached(
  inverse: [F64; lanes],
  first: Int,
  end: Int,
  loads: [F64; lanes],
  start: Int,
  circuits: Int,
) -> Bool {
  every k in 0..lanes {
    if first <= k < end {
      identical(inverse[k], inverse_from(start, circuits, loads[k]))
    }
  }
}

proof fn order_is_ignored(
  given: [Span],
  sorted: [Span],
  loads: [F64],
  before: [F64],
  after: [F64],
) {
  require is_permutation(sorted, given), are_packed(sorted, loads, before, after)

  claim are_packed(given, loads, before, after)
}

spec fn need_lanes(circuits: Size, start: Int, end: Int, loads: [F64]) -> Bool {
  every i, load in loads {
    if start <= i < end { not is_unblocked(circuits, load) }
  }
}

// Each of `rest` is a stretch of some span that has no load to skip.
spec fn are_parts(rest: [Span], spans: [Span], loads: [F64]) -> Bool {
  every part in rest {
    need_lanes(part.circuits, part.start, part.end, loads) and any span in spans {
      span.circuits == part.circuits and span.start <= part.start and part.end <= span.end
    }
  }
}

spec fn is_skipped(spans: [Span], loads: [F64], shares: [F64], i: Int) -> Bool {
  0 <= i < min(loads.size, shares.size) and identical(shares[i], 0.0) and any span in spans {
    span.start <= i < span.end and is_unblocked(span.circuits, loads[i])
  }
}

// Each load from `start` up to `end` has been given a share of 0, or else is in `rest`.
spec fn are_skipped_or_kept(
  start: Int,
  end: Int,
  spans: [Span],
  rest: [Span],
  loads: [F64],
  shares: [F64],
) -> Bool {
  every i in start..end {
    is_skipped(spans, loads, shares, i) or any part in rest { part.start <= i < part.end }
  }
}
