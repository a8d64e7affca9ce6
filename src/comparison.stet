// Sets the C code's answer for a count beside the exact one.

import big { Nat }
import ./confirm { Unconfirmed }
import ./legacy { Legacy }
import ./ratios { Ratio }
import ./recipes { Step }
import ./scaling { rounded_product }

pub type Verdict = right | short_by(Nat) | overflow(step: Size)

// The exact result is rounded down, as the old code means to.
pub data Comparison { count: u64, old_answer: u64, exact: Nat, verdict: Verdict }

pub fn compare(steps: [Step], count: u64) -> Comparison {
  old_answer = Legacy.run(steps, count)
  exact = rounded_product(count, Ratio.of_steps(steps), :down)

  // Wrapping and dividing can only lower an answer.
  gap = exact.checked_sub(Nat.from_u64(old_answer)) else fail Unconfirmed { steps, count }
  verdict: Verdict = match confirm.first_wrapped_step(steps, count) {
    some(step) => :overflow(step)
    none => if gap.is_zero() { :right } else { :short_by(gap) }
  }

  Comparison { count, old_answer, exact, verdict }
}
