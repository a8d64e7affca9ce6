// These tests call the real C code.

import ./samples { SmallChain, any_count, over, steps_of, times }

test "the step that wraps is found" {
  steps = [times(100), over(9, :uint32)]
  expect first_wrapped_step(steps, 386_547_056) is none
  expect first_wrapped_step(steps, 386_547_057) == 1
  expect first_wrapped_step(steps, any_count) == 0
}

test "a wrong answer isn't taken for a wrap" {
  // The right answers are 10 for a count of 5, and 256, which wraps to 0, for 128.
  count: u64 = each(5, 128)
  Legacy.run.answer_next(each(1, 255, 256))
  expect first_wrapped_step([times(2, :uint8)], count) fails Unconfirmed { .. }
}

test "a wrong limit is refused" {
  steps = [times(1, :uint16), times(2, :uint8)]
  limit(steps, Limit { count: 128, step: 1 }, 255)
  expect limit(steps, Limit { count: 127, step: 1 }, 255) fails Unconfirmed { count: 127, .. }
  expect limit(steps, Limit { count: 129, step: 1 }, 255) fails Unconfirmed { count: 128, .. }
  expect limit(steps, Limit { count: 128, step: 0 }, 255) fails Unconfirmed { count: 128, .. }
  expect limit(steps, none, 255) fails Unconfirmed { count: 255, .. }
}

test "the C code confirms the limit of any steps" (steps: List<Step>, last_count: u64) {
  limit(steps, overflow.limit(steps, last_count), last_count)
}

test "the C code confirms the limit of small steps" (chain: SmallChain) {
  steps = steps_of(chain)
  limit(steps, overflow.limit(steps, any_count), any_count)
}
