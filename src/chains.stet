// What a chain of steps does to a count, with wrapping and without. The analyses' claims use these
// terms.

import big { Nat }
import ./ratios { quotient }
import ./recipes { Step }

// One step's result, before it's stored.
pub spec fn stepped(step: Step, value: Int) -> Int {
  if step.operation == :multiply { value * step.operand } else { value / step.operand }
}

// The steps' result if each had all the room that it needed. Divisions still drop their remainders.
pub spec fn unwrapped(steps: [Step], count: u64) -> Int {
  claim result >= 0

  last = steps.last() else return Int(count)
  stepped(last, unwrapped(steps[..steps.size - 1], count))
}

// The steps' result in unsigned C arithmetic.
pub spec fn old_answer(steps: [Step], count: u64) -> Int {
  last = steps.last() else return Int(count)
  stepped(last, old_answer(steps[..steps.size - 1], count)) % (1 << last.width.bits)
}

// Whether a step's result is too large for it, given that the steps before it have room.
pub spec fn overflows(steps: [Step], at: Int, count: u64) -> Bool {
  0 <= at < steps.size and unwrapped(steps[..at + 1], count) >= 1 << steps[at].width.bits
}

pub spec fn overflows_none(steps: [Step], count: u64) -> Bool {
  every at in 0..steps.size { not overflows(steps, at, count) }
}

// Whether a step overflows, and none before it does.
pub spec fn overflows_first(steps: [Step], at: Int, count: u64) -> Bool {
  overflows(steps, at, count) and every earlier in 0..at { not overflows(steps, earlier, count) }
}

// Whether a step's result is too large for it in unsigned C arithmetic, where the steps before it
// may have wrapped.
pub spec fn wraps(steps: [Step], at: Int, count: u64) -> Bool {
  0 <= at < steps.size
    and stepped(steps[at], old_answer(steps[..at], count)) >= 1 << steps[at].width.bits
}

// A step wraps only if it overflows, and the first step that overflows does wrap.
pub proof fn wraps_if_first(steps: [Step], at: Size, count: u64) {
  require at < steps.size
  claim if wraps(steps, at, count) { overflows(steps, at, count) }
  claim if overflows_first(steps, at, count) { wraps(steps, at, count) }

  wrapping_only_lowers(steps[..at], count)
  if overflows_first(steps, at, count) { nothing_wraps(steps[..at], count) }
}

pub proof fn later_steps_do_not_matter(steps: [Step], size: Size, count: u64) {
  require size <= steps.size
  claim every at in 0..size {
    overflows(steps[..size], at, count) == overflows(steps, at, count)
  }
}

pub proof fn nothing_wraps(steps: [Step], count: u64) {
  require overflows_none(steps, count)
  claim old_answer(steps, count) == unwrapped(steps, count)
}

// So a step that never overflows with room before it doesn't overflow after a wrap, either.
pub proof fn wrapping_only_lowers(steps: [Step], count: u64) {
  claim 0 <= old_answer(steps, count) <= unwrapped(steps, count)
}

pub proof fn never_falls(steps: [Step], lower: u64, higher: u64) {
  require lower <= higher
  claim unwrapped(steps, lower) <= unwrapped(steps, higher)
}

// Converting a count in two parts drops at least as much as converting it whole.
pub proof fn parts_give_no_more(steps: [Step], first: u64, second: u64) {
  require first + second <= u64.max_value()
  claim unwrapped(steps, first) + unwrapped(steps, second) <= unwrapped(steps, first + second)
}

// Works out the steps' result with no wrapping.
pub fn run_unwrapped(steps: [Step], count: u64) -> Nat {
  claim result.value() == unwrapped(steps, count)

  var value = Nat.from_u64(count)
  for step in steps {
    operand = Nat.from_u64(step.operand)
    value = match step.operation {
      :multiply => value.mul(operand)
      :divide => quotient(value, operand)
    }
  }

  value
}
