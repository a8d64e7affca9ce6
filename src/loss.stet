// Works out what the old steps lose by dividing before they multiply.

import big { Nat }
import ./chains { unwrapped }
import ./ratios { common_factor, divisors, multipliers, quotient }
import ./recipes { Step }

// How far the steps' result is below the exact one, rounded down, when nothing wraps.
pub spec fn shortfall(steps: [Step], count: u64) -> Int {
  count * multipliers(steps) / divisors(steps) - unwrapped(steps, count)
}

// Dropping remainders never takes a result above the exact fraction.
pub proof fn never_gains(steps: [Step], count: u64) {
  claim unwrapped(steps, count) * divisors(steps) <= count * multipliers(steps)
}

// No count's result falls short by more than this.
pub fn bound(steps: [Step]) -> Nat {
  claim every count: u64 { 0 <= shortfall(steps, count) <= result.value() }

  drift = drift_of(steps)
  quotient(drift.loss, drift.scale)
}

// After some steps, any count's result is at most `loss / scale` below the exact fraction. It's
// also a multiple of `stride`, which limits the remainder that the next division can drop.
data Drift { loss: Nat, scale: Nat, stride: Nat }

fn drift_of(steps: [Step]) -> Drift {
  claim result.scale.value() == divisors(steps), result.stride.value() > 0
  claim every count: u64 { unwrapped(steps, count) % result.stride.value() == 0 }
  claim every count: u64 {
    0
      <= count * multipliers(steps) - unwrapped(steps, count) * divisors(steps)
      <= result.loss.value()
  }

  one = Nat.from_u64(1)
  last = steps.last() else return Drift { loss: Nat.zero(), scale: one, stride: one }
  earlier = steps[..steps.size - 1]
  before = drift_of(earlier)
  operand = Nat.from_u64(last.operand)
  if last.operation == :multiply {
    return Drift { ..before, loss: before.loss.mul(operand), stride: before.stride.mul(operand) }
  }

  common = common_factor(before.stride, operand)
  largest_remainder = operand.checked_sub(common) else never
  prove every count: u64 {
    unwrapped(earlier, count) % last.operand <= largest_remainder.value()
  } by {
    remainder_limit(unwrapped(earlier, count), before.stride.value(), last.operand, common.value())
  }

  prove every count: u64 {
    if largest_remainder.is_zero() {
      unwrapped(steps, count) % (before.stride.value() / last.operand) == 0
    }
  } by {
    stride_divides(unwrapped(earlier, count), before.stride.value(), last.operand)
  }

  Drift {
    loss: before.loss.add(largest_remainder.mul(before.scale)),
    scale: before.scale.mul(operand),
    stride: if largest_remainder.is_zero() { quotient(before.stride, operand) } else { one },
  }
}

proof fn remainder_limit(value: Int, stride: Int, divisor: Int, common: Int) {
  require value >= 0, stride > 0, divisor > 0, common > 0
  require value % stride == 0, stride % common == 0, divisor % common == 0
  claim value % divisor <= divisor - common

  spec multiple = (value / stride) * (stride / common) - (value / divisor) * (divisor / common)
  prove value % divisor == multiple * common
}

proof fn stride_divides(value: Int, stride: Int, divisor: Int) {
  require value >= 0, stride > 0, divisor > 0, value % stride == 0
  claim if stride % divisor == 0 { (value / divisor) % (stride / divisor) == 0 }

  if stride % divisor == 0 {
    prove value / divisor == (value / stride) * (stride / divisor)
  }
}
