// Finds the first count whose answer is short because of an early division.

import big { Nat }
import ./chains { never_falls, run_unwrapped, unwrapped }
import ./loss { shortfall }
import ./ratios { Ratio, divisors, multipliers, quotient_up }
import ./recipes { Positive, Step }

// A chain that loses anything nearly always does so within a few counts. But one can be built that
// would take years to search, so the search gives up after about a second, and says so.
const default_tries = 1_000_000

pub type FirstLoss =
  | nowhere
  | at(Positive)
  | unknown_after(u64)  // the search gave up, and found no loss up to this count

// The count up to which no answer is short.
pub fn FirstLoss.last_good(self, last_count: u64) -> u64 {
  match self {
    :nowhere => last_count
    :at(count) => count - 1
    :unknown_after(count) => count
  }
}

pub fn search(steps: [Step], last_count: u64, tries: Size = default_tries) -> FirstLoss {
  claim result.last_good(last_count) <= last_count
  claim if result is :at(count) { count <= last_count and shortfall(steps, count) > 0 }
  claim if result is :unknown_after(count) { tries <= count and (count < last_count or tries == 0) }

  // With the claim above, it never gives up on a ratio whose denominator is `tries` or less.
  claim if result is :unknown_after(count) { count < Ratio.of_steps(steps).denominator.value() }
  claim if loss.bound(steps).is_zero() { result is :nowhere }
  claim every count: u64 {
    if count <= result.last_good(last_count) { shortfall(steps, count) == 0 }
  }

  if loss.bound(steps).is_zero() { return :nowhere }

  // The exact result is a whole number at the denominator, so any loss shows by then.
  ratio = Ratio.of_steps(steps)
  last_needed = min(ratio.denominator.to_u64() else last_count, last_count)
  prove every count: u64 {
    if count <= last_count and is_never_short(steps, last_needed) { shortfall(steps, count) == 0 }
  } by {
    if last_needed < last_count and is_never_short(steps, last_needed) {
      no_later_loss(steps, last_needed, ratio.numerator.value(), count)
    }
  }

  var next: Positive = 1
  for tried in 0..tries {
    invariant tried < next and (tried == 0 or next <= last_needed)

    // Every count that's been tried or skipped has the right answer.
    invariant every count: u64 {
      if count < next { shortfall(steps, count) == 0 }
    }

    if next > last_needed { return :nowhere }

    // No answer from here on is lower than this one, so none is short until the exact one passes
    // it.
    passed_at = first_above(run_unwrapped(steps, next), ratio)
    prove every count: u64 {
      if next <= count < passed_at.value() { shortfall(steps, count) == 0 }
    } by {
      never_falls(steps, next, count)
    }

    some(later) = passed_at.to_u64() else return :nowhere
    if later <= next { return :at(next) }
    if later > last_needed { return :nowhere }
    next = later
  }

  :unknown_after(next - 1)
}

spec fn is_never_short(steps: [Step], last: u64) -> Bool {
  every count: u64 {
    if count <= last { shortfall(steps, count) == 0 }
  }
}

// If each `period` counts add exactly `gain` to the exact result, and no answer is short in the
// first period, they add at least as much to the old one. So no later answer is short.
proof fn no_later_loss(steps: [Step], period: u64, gain: Int, count: u64) {
  require period > 0, period * multipliers(steps) == gain * divisors(steps)
  require is_never_short(steps, period)
  claim shortfall(steps, count) == 0
  decreases count

  if count > period {
    no_later_loss(steps, period, gain, count - period)
    chains.parts_give_no_more(steps, count - period, period)
    loss.never_gains(steps, count)
    prove unwrapped(steps, period) == gain
  }
}

// The lowest count whose exact result, rounded down, is more than `answer`.
fn first_above(answer: Nat, ratio: Ratio) -> Nat {
  require not ratio.numerator.is_zero()
  claim every count: u64 {
    (count >= result.value())
      == (count * ratio.numerator.value() >= (answer.value() + 1) * ratio.denominator.value())
  }

  quotient_up(answer.add(Nat.from_u64(1)).mul(ratio.denominator), ratio.numerator)
}
