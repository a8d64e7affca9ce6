// Sets the C code's answer for a count beside the exact one.

import big { Nat }
import ./chains { overflows_first, overflows_none }
import ./confirm { Unconfirmed, is_as_described }
import ./legacy { Legacy }
import ./loss
import ./ratios { Ratio, divisors, multipliers }
import ./recipes { Step }
import ./scaling { rounded_product }

pub type Verdict = right | short_by(Nat) | overflow(step: Size)

// The exact result is rounded down, as the old code means to.
pub data Comparison { count: u64, old_answer: u64, exact: Nat, verdict: Verdict }

pub fn compare(steps: [Step], count: u64) -> Comparison {
  claim if succeeds {
    result.count == count
      and result.exact.value() == count * multipliers(steps) / divisors(steps)
      and any Legacy.run(ran, given) returned answer {
        ran == steps and given == count and answer == result.old_answer
      }
  }

  claim if succeeds {
    match result.verdict {
      :right => overflows_none(steps, count) and result.old_answer == result.exact.value()
      :short_by(gap) => overflows_none(steps, count)
        and gap.value() > 0
        and result.old_answer + gap.value() == result.exact.value()
      :overflow(step) => overflows_first(steps, step, count)
    }
  }

  // No loss that I'm shown is above the bound that I was given.
  claim if succeeds and result.verdict is :short_by(gap) {
    gap.value() <= loss.bound(steps).value() or not is_as_described()
  }

  claim if fails { not is_as_described() }

  old_answer = Legacy.run(steps, count)
  exact = rounded_product(Nat.from_u64(count), Ratio.of_steps(steps), :down)

  // Wrapping and dividing can only lower an answer.
  prove exact.value() == count * multipliers(steps) / divisors(steps)
  proof chains.wrapping_only_lowers(steps, count)
  proof loss.never_gains(steps, count)
  prove if overflows_none(steps, count) {
    chains.old_answer(steps, count) == chains.unwrapped(steps, count)
  } by {
    chains.nothing_wraps(steps, count)
  }

  gap = exact.checked_sub(Nat.from_u64(old_answer)) else fail Unconfirmed { steps, count }
  verdict: Verdict = match confirm.first_wrapped_step(steps, count) {
    some(step) => :overflow(step)
    none => if gap.is_zero() { :right } else { :short_by(gap) }
  }

  Comparison { count, old_answer, exact, verdict }
}
