import ./samples { SmallChain, any_count, first_too_large, over, steps_of, times }

expect limit([], any_count) is none
expect limit([times(1)], any_count) is none

expect limit([times(1000, :uint32), over(32_768, :uint32)], any_count)
  == Limit { count: 4_294_968, step: 0 }

test "a quotient can overflow a narrower variable" {
  expect limit([times(100), over(9, :uint32)], any_count) == Limit { count: 386_547_057, step: 1 }
}

test "a limit counts only if the counter can reach it" {
  expect limit([times(2, :uint8)], 127) is none
  expect limit([times(2, :uint8)], 128) == Limit { count: 128, step: 0 }
}

test "the very first count can overflow" {
  expect limit([times(256, :uint8)], any_count) == Limit { count: 1, step: 0 }
}

test "of two steps that overflow at the same count, the earlier is named" {
  expect limit([times(2, :uint8), times(1, :uint8)], any_count) == Limit { count: 128, step: 0 }
}

test "matches a search of every count" (chain: SmallChain) {
  steps = steps_of(chain)
  var expected: Limit? = none
  for count in reverse 1..=1023 {
    if first_too_large(steps, count) is some(step) { expected = Limit { count: u64(count), step } }
  }

  expect limit(steps, 1023) == expected
}
