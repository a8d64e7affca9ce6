// Works out where the old steps first overflow.

import big { Nat }
import ./chains { overflows, overflows_none, unwrapped }
import ./ratios { quotient_up }
import ./recipes { Positive, Step, largest }

// The lowest count that overflows any step, and the first step that it overflows.
pub data Limit { count: Positive, step: Size }

// Returns none if no count up to `last_count` overflows.
pub fn limit(steps: [Step], last_count: u64) -> Limit? {
  claim if result is some(found) {
    found.count <= last_count
      and overflows(steps, found.step, found.count)
      and every at in 0..found.step { not overflows(steps, at, found.count) }
  }

  claim every count: u64 {
    if count <= last_count { overflows_none(steps, count) == is_below(count, result) }
  }

  var lowest: Limit? = none
  for step in 0..steps.size {
    count = step_limit(steps, step, last_count) else continue
    if is_below(count, lowest) { lowest = Limit { count, step } }
  }

  lowest
}

pub fn is_below(count: u64, limit: Limit?) -> Bool {
  if limit is some(found) { count < found.count } else { true }
}

// The lowest count, up to `last_count`, that overflows one step if those before it have room.
pub fn step_limit(steps: [Step], at: Size, last_count: u64) -> Positive? {
  require at < steps.size
  claim if result is some(first) { first <= last_count }
  claim every count: u64 {
    if count <= last_count {
      overflows(steps, at, count) == (result is some(first) and count >= first)
    }
  }

  too_large = Nat.from_u64(largest(steps[at].width.bits)).add(Nat.from_u64(1))
  first = try first_to_reach(steps[..at + 1], too_large).to_u64()
  if first <= last_count { first } else { none }
}

// The lowest count for which the steps give `target` or more. No step gives less for a larger
// input, so this undoes them from the last to the first.
fn first_to_reach(steps: [Step], target: Nat) -> Nat {
  claim if target.value() > 0 { result.value() > 0 }
  claim every count: u64 {
    (unwrapped(steps, count) >= target.value()) == (count >= result.value())
  }

  last = steps.last() else return copy target
  operand = Nat.from_u64(last.operand)
  needed = match last.operation {
    :multiply => quotient_up(target, operand)
    :divide => target.mul(operand)
  }

  first_to_reach(steps[..steps.size - 1], needed)
}
