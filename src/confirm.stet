// Tries what was worked out on the real C code, which nothing is proved about.

import big { Nat }
import ./chains { old_answer, overflows, overflows_first, overflows_none, unwrapped }
import ./legacy { Legacy }
import ./overflow { Limit }
import ./ratios { quotient }
import ./recipes { Step }

// At this count, the C code didn't do what was worked out for it.
pub data Unconfirmed { steps: List<Step>, count: u64 }

pub Unconfirmed is Shown {
  fn text(self) -> LogLine {
    chain = recipes.chain_text(@steps)
    "the C code doesn't do what was worked out for {chain} at count {@count}"
  }
}

// The limit has to overflow the step that it names, and the count before it no step. If there's no
// limit, the last count has to overflow no step.
pub fn limit(steps: [Step], stated: Limit?, last_count: u64) {
  claim if succeeds { is_confirmed(steps, stated, last_count) }
  claim if fails and holds_on_both_sides(steps, stated, last_count) { not is_as_described() }

  if stated is some(found) {
    wraps_first_at(steps, found.count, found.step)
    wraps_first_at(steps, found.count - 1, none)
  } else {
    wraps_first_at(steps, last_count, none)
  }
}

// Whether the limit holds, and the C code was run on each side of it to see that.
pub spec fn is_confirmed(steps: [Step], stated: Limit?, last_count: u64) -> Bool {
  holds_on_both_sides(steps, stated, last_count) and match stated {
    some(found) => was_run_as_far_as(found.step, steps, found.count)
      and was_run_as_far_as(none, steps, found.count - 1)
    none => was_run_as_far_as(none, steps, last_count)
  }
}

pub spec fn holds_on_both_sides(steps: [Step], stated: Limit?, last_count: u64) -> Bool {
  found = stated else return overflows_none(steps, last_count)
  overflows_first(steps, found.step, found.count) and overflows_none(steps, found.count - 1)
}

fn wraps_first_at(steps: [Step], count: u64, step: Size?) {
  if first_wrapped_step(steps, count) != step { fail Unconfirmed { steps, count } }
}

// The C code doesn't say when it wraps. So this runs one more of its steps each time, and looks for
// one whose result isn't the true product or quotient of the result before. A result that's wrong
// in any other way than by wrapping is refused, so that it can't pass for an overflow.
pub fn first_wrapped_step(steps: [Step], count: u64) -> Size? {
  claim if succeeds { is_first_overflow(result, steps, count) }
  claim if succeeds { was_run_as_far_as(result, steps, count) }
  claim if fails { not is_as_described() }

  var input = count
  for at, step in steps {
    // Nothing has overflowed so far, so the C code's last result is the true one.
    invariant every earlier in 0..at { not overflows(steps, earlier, count) }
    invariant input == unwrapped(steps[..at], count)

    operand = Nat.from_u64(step.operand)
    exact = match step.operation {
      :multiply => Nat.from_u64(input).mul(operand)
      :divide => quotient(Nat.from_u64(input), operand)
    }

    proof chains.nothing_wraps(steps[..at], count)
    output = Legacy.run(steps[..at + 1], count)
    if exact.low_bits(step.width.bits).to_u64() != output { fail Unconfirmed { steps, count } }
    if exact.to_u64() != output { return at }
    input = output
  }

  none
}

// Whether `step` is the first that overflows, or is none and no step does.
pub spec fn is_first_overflow(step: Size?, steps: [Step], count: u64) -> Bool {
  if step is some(at) { overflows_first(steps, at, count) } else { overflows_none(steps, count) }
}

// Whether the C code has run these steps on this count, and gave what unsigned arithmetic does.
spec fn was_run(steps: [Step], count: u64) -> Bool {
  any Legacy.run(ran, given) returned answer {
    ran == steps and given == count and answer == old_answer(steps, count)
  }
}

// Whether the C code was seen to do so after each step up to `last`, or after all if that's none.
pub spec fn was_run_as_far_as(last: Size?, steps: [Step], count: u64) -> Bool {
  every size in 1..=steps.size {
    if not (last is some(at) and size > at + 1) { was_run(steps[..size], count) }
  }
}

// Whether every answer that the C code has given is that of unsigned arithmetic.
pub spec fn is_as_described() -> Bool {
  every Legacy.run(steps, count) returned answer { answer == old_answer(steps, count) }
}
