// Blocking targets, and what it takes to meet one.
import ./recurrence

// The largest share of calls that may be blocked.
pub type Target = Share where 0 < it < 1
pub type Share = Decimal(9)

pub fn meets(share_blocked: F64, target: Target) -> Bool {
  claim result == (share_blocked <= 1.0 / recurrence.goal(target))

  share_blocked <= most_blocking(target)
}

pub simd fn all_meet(shares_blocked: [F64], target: Target) -> Bool {
  claim result == every share in shares_blocked { meets(share, target) }

  most = most_blocking(target)
  var misses: u64 = 0
  for at, share in shares_blocked {
    invariant (misses == 0) == every earlier in shares_blocked[..at] { meets(earlier, target) }

    misses |= if share <= most { 0 } else { 1 }
  }

  misses == 0
}

fn most_blocking(target: Target) -> F64 { 1.0 / inverse_goal(target) }

// The least 1/B that meets a target. The slack keeps a rounding error from buying a module where
// blocking equals the target exactly, as it does for 3 erlangs on one circuit at 0.75.
pub fn inverse_goal(target: Target) -> F64 { (1.0 - 1e-12) / F64(target) }
