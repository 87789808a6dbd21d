// Finds the hour with the most erlangs, whether those are offered or lost.

pub spec fn is_first_peak(erlangs: [F64], hour: Int) -> Bool {
  0 <= hour < erlangs.size
    and not erlangs[hour].is_nan()
    and (every amount in erlangs { not (amount > erlangs[hour]) })
    and every earlier in 0..hour { erlangs[earlier] != erlangs[hour] }
}

// Returns the hour with the most erlangs, or the first of several that tie.
pub simd fn first_peak(erlangs: [F64]) -> Size {
  require erlangs.size > 0

  claim is_first_peak(erlangs, result)

  var peaks = [0.0; 8], hour = 0
  while hour + 8 <= erlangs.size {
    invariant hour % 8 == 0, are_peaks(peaks, erlangs, hour)

    for k in 0..8 {
      peaks[k] = if erlangs[hour + k] > peaks[k] { erlangs[hour + k] } else { peaks[k] }
    }

    hour += 8
  }

  var peak = peaks[0]
  for k in 1..8 {
    invariant every earlier in 0..k { peaks[earlier] <= peak }

    peak = if peaks[k] > peak { peaks[k] } else { peak }
  }

  for last in hour..erlangs.size {
    invariant not peak.is_nan(), every earlier in 0..last { not (erlangs[earlier] > peak) }

    peak = if erlangs[last] > peak { erlangs[last] } else { peak }
  }

  for at, amount in erlangs {
    if amount == peak { return at }
  }

  panic("some hour has the peak")
}

// Each lane has the peak of its own hours before `end`.
spec fn are_peaks(peaks: [F64; 8], erlangs: [F64], end: Int) -> Bool {
  0 <= end <= erlangs.size
    and (every peak in peaks { not peak.is_nan() })
    and every hour in 0..end { not (erlangs[hour] > peaks[hour % 8]) }
}
