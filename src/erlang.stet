// The Erlang B formula, worked out for many links and hours side by side.
//
// The textbook recurrence, B(n) = A B(n-1) / (n + A B(n-1)), has a division in every step. This
// module follows its reciprocal instead, which takes a multiplication and a multiply-add:
//
//     1/B(0) = 1,    1/B(n) = 1 + (n / A) / B(n-1)
//
// Where blocking is too small for a float, the reciprocal becomes infinite and stays so. That reads
// back as a blocking of 0.

// A block is this many rows of lanes, which is enough that a step never waits for the one before.
const rows = 8
const row_lanes = 8
const lanes = rows * row_lanes

// A late start changes 1/B by less than e to the minus this, as a share of it. That's 1e-24.
const fade = 55.0

// A search has more to keep in registers, so it takes fewer lanes.
const search_lanes = 32

// How many circuits a search adds before it looks whether it's done.
const steps_per_test = 8

// The largest share of calls that may be blocked.
pub type Target = Share where 0 < it < 1
pub type Share = Decimal(9)

// Says that the loads from `start` up to `end` in a list are each offered to this many circuits.
pub data Span { circuits: Size, start: Size, end: Size }

// Finds the share that's blocked of each load in the spans. A load of 0 has none blocked.
//
// The spans are packed into blocks, so that no lane is idle however short they are.
pub fn find_blocking(loads: [F64], take spans: List<Span>, edit shares: [F64]) {
  // A block runs until its largest span is done, so spans of like size go together.
  spans.sort_by_int(span => span.circuits)

  var block = Block {}
  for span in spans {
    if block.filled > 0 and span.circuits > 2 * block.spans[0].circuits + lanes {
      block.flush(edit shares)
    }

    var start = span.start
    while start < span.end {
      end = min(span.end, start + lanes - block.filled)
      block.add(Span { circuits: span.circuits, start, end }, loads)
      if block.filled == lanes { block.flush(edit shares) }
      start = end
    }
  }

  if block.filled > 0 { block.flush(edit shares) }
}

// The first `filled` values are those of the spans, end to end, with the fewest circuits first.
type Block { values: [F64; lanes] = [0.0; lanes], filled: Size = 0, spans: List<Span> = [] }

fn Block.add(edit self, span: Span, loads: [F64]) {
  end = @filled + span.end - span.start
  @values[@filled..end].copy_from(loads[span.start..span.end])
  @filled = end
  @spans.push(span)
}

fn Block.flush(edit self, edit shares: [F64]) {
  first = @values[0]
  @values[@filled..].fill(first)
  loads_to_blocking(edit @values, @spans)

  var lane = 0
  for span in @spans {
    end = lane + span.end - span.start
    shares[span.start..span.end].copy_from(@values[lane..end])
    lane = end
  }

  @filled = 0
  @spans.clear()
}

// Replaces each of a block's loads with its blocking.
simd fn loads_to_blocking(edit values: [F64; lanes], spans: [Span]) {
  var per_erlang = [[0.0; row_lanes]; rows], lightest = [F64.infinity(); row_lanes]
  for row in 0..rows {
    for k in 0..row_lanes {
      load = values[row * row_lanes + k]
      per_erlang[row][k] = 1.0 / load
      lightest[k] = if load < lightest[k] { load } else { lightest[k] }
    }
  }

  var least = lightest[0]
  for k in 1..row_lanes {
    least = if lightest[k] < least { lightest[k] } else { least }
  }

  var circuits = late_start(least, spans[0].circuits), first_lane = 0.0
  var inverse = [[1.0; row_lanes]; rows], n = [F64(circuits); row_lanes], found = [1.0; lanes]
  for at, span in spans {
    if at == 0 or span.circuits > circuits {
      for _ in circuits..span.circuits {
        for k in 0..row_lanes { n[k] += 1.0 }
        for row in 0..rows {
          for k in 0..row_lanes {
            inverse[row][k] = add_circuit(inverse[row][k], n[k], per_erlang[row][k])
          }
        }
      }

      // The earlier spans' lanes have gone past their own circuits, and keep what they found.
      circuits = span.circuits
      for row in 0..rows {
        for k in 0..row_lanes {
          lane = row * row_lanes + k
          found[lane] = if lane_numbers[lane] >= first_lane { inverse[row][k] } else { found[lane] }
        }
      }
    }

    first_lane += F64(span.end - span.start)
  }

  for k in 0..lanes {
    values[k] = if values[k] > 0.0 { 1.0 / found[k] } else { 0.0 }
  }
}

const lane_numbers: [F64; lanes] = count_lanes()

fn count_lanes() -> [F64; lanes] {
  var numbers = [0.0; lanes]
  for k in 0..lanes { numbers[k] = F64(k) }
  numbers
}

// Returns a number of circuits at which the recurrence may start, as if it were 0, for this load or
// more on these circuits or more.
//
// A step multiplies any error by n / A, so while there are fewer circuits than erlangs, the start
// is forgotten. Between n = A - x and n = A - y an error shrinks by about e^((x^2 - y^2) / 2A).
fn late_start(load: F64, circuits: Size) -> Size {
  if load <= 2.0 * fade { return 0 }
  excess = max(load - F64(circuits), 0.0)
  (load - (excess * excess + 2.0 * fade * load).sqrt()).to_int_clamped(0, circuits)
}

// One step of the recurrence: from 1/B(n-1) and 1/A to 1/B(n).
inline fn add_circuit(inverse: F64, n: F64, per_erlang: F64) -> F64 {
  (n * per_erlang).mul_add(inverse, 1.0)
}

// The erlangs that are blocked. Some of any load always is, so too little for a float is rounded
// up. Otherwise a link that only takes overflow would seem unused, and get no circuits.
pub inline fn overflow(load: F64, share_blocked: F64) -> F64 {
  (blocked, least) = (load * share_blocked, if load > 0.0 { F64.smallest_normal() } else { 0.0 })
  if blocked > least { blocked } else { least }
}

// Returns a load below which these circuits' overflow is so small that adding it to `floor` erlangs
// or more changes no bit of the sum. Such a load also meets any target.
//
// A load of r N on N circuits overflows by at most 0.8 sqrt(N) e^(-N (r - 1 - ln r)), if r <= 1.
pub fn quiet_load(circuits: Size, floor: F64) -> F64 {
  if circuits == 0 or floor < 1e-200 { return 0.0 }
  n = F64(circuits)
  unnoticed = min(floor, 1e3) * F64.epsilon() / 8.0
  decay = (0.8 * n.sqrt() / unnoticed).ln() / n
  n * F64(decays.partition_point(step => step >= decay)) / F64(decay_steps)
}

// r - 1 - ln r, as r rises in even steps to 1.
const decay_steps = 256

const decays: List<F64> = List.filled_by(decay_steps, step => {
  r = F64(step + 1) / F64(decay_steps)
  r - 1.0 - r.ln()
})

// A load in erlangs, and the blocking that's acceptable at it.
pub data Demand { load: F64, target: Target }

// Returns the fewest circuits that meet each demand's target, which is 0 only if it has no load.
pub fn fewest_circuits(demands: [Demand]) -> List<Size> {
  // A block of lanes runs until its slowest demand is met, so like loads go together.
  var order = List.filled_by(demands.size, i => i)
  order.sort_by(i => demands[i].load)
  blocks = order.chunks(search_lanes).map(block => count_circuits(demands, block))

  var circuits = List<Size>.filled(demands.size, 0)
  for at, i in order {
    circuits[i] =
      blocks[at / search_lanes][at % search_lanes].to_int() else panic("a count is a whole number")
  }

  circuits
}

// Adds circuits to every lane until all have met their targets, and counts those that each needed.
simd fn count_circuits(demands: [Demand], chosen: [Int]) -> [F64; search_lanes] {
  require chosen.size <= search_lanes

  // A lane that has no load needs nothing, so it has met its goal from the start.
  var per_erlang = [0.0; search_lanes], goal = [0.0; search_lanes]
  for k, i in chosen {
    if demands[i].load > 0.0 {
      per_erlang[k] = 1.0 / demands[i].load
      goal[k] = inverse_goal(demands[i].target)
    }
  }

  var inverse = [1.0; search_lanes], count = [0.0; search_lanes], n = 0.0
  loop {
    // The reciprocal never falls, so steps past the goal are harmless, and one test serves several.
    for _ in 0..steps_per_test {
      n += 1.0
      for k in 0..search_lanes {
        count[k] = if inverse[k] < goal[k] { n } else { count[k] }
        inverse[k] = add_circuit(inverse[k], n, per_erlang[k])
      }
    }

    var unmet: u64 = 0
    for k in 0..search_lanes {
      unmet |= if inverse[k] < goal[k] { 1 } else { 0 }
    }

    if unmet == 0 { return count }
  }
}

pub fn meets(share_blocked: F64, target: Target) -> Bool { share_blocked <= most_blocking(target) }

pub simd fn all_meet(shares_blocked: [F64], target: Target) -> Bool {
  most = most_blocking(target)
  var misses: u64 = 0
  for share in shares_blocked {
    misses |= if share <= most { 0 } else { 1 }
  }

  misses == 0
}

fn most_blocking(target: Target) -> F64 { 1.0 / inverse_goal(target) }

// The least 1/B that meets a target. The slack keeps a rounding error from buying a module where
// blocking equals the target exactly, as it does for 3 erlangs on one circuit at 0.75.
fn inverse_goal(target: Target) -> F64 { (1.0 - 1e-12) / F64(target) }
