// These tests call the real C code.

import ./recipes { Bits, Positive, Rate, Step }
import ./samples {
  SmallChain, SmallOperand, first_too_large, over, recipe_of, short_by, steps_of, times,
}

// The sample counter gains one count a second.
fn verdict_for(take steps: List<Step>, bits: Bits, life: Str) -> Verdict {
  check(recipe_of(steps, bits), running_time.parse(life) else panic("not a time"))
}

test "each verdict ends at the last count before its trouble, to the nanosecond" {
  // The first short answer is at 3, and the limit is 43.
  steps = [times(6, :uint8), over(5), times(2)]
  expect verdict_for(steps, 6, "2s") == :right
  expect verdict_for(steps, 6, "2s 1ns") == :loses(Nat.from_u64(1))
  expect verdict_for(steps, 6, "42s") == :loses(Nat.from_u64(1))
  expect verdict_for(steps, 6, "42s 1ns") is :overflows(_, Limit { count: 43, step: 0 })
  expect verdict_for(steps, 5, "31s") == :loses(Nat.from_u64(1))
  expect verdict_for(steps, 5, "31s 1ns") is :rolls_over(_)
}

test "a recipe that overflows at once lasts for no time" {
  expect verdict_for([times(256, :uint8)], 8, "0s") == :right
  expect verdict_for([times(256, :uint8)], 8, "1ns") is :overflows(_, Limit { count: 1, step: 0 })
}

test "the slowest and widest counter isn't good forever" {
  rate = Rate { counts: 1, seconds: u64.max_value() }
  recipe = Recipe { ..recipe_of([over(1)], 64), rate }
  most = Nat.from_u64(u64.max_value())
  life = most.mul(most).mul(Nat.from_u64(1_000_000_000))
  expect check(recipe, life) == :right
  expect check(recipe, life.add(Nat.from_u64(1))) is :rolls_over(_)
}

test "nothing is called right past where the search gave up" {
  set_time_limit(120s)
  steps = [times(1_000_000_037), over(1_000_000_000), times(10)]
  expect verdict_for(steps, 32, "1,000,001s") == :loses(Nat.from_u64(9))
}

test "matches running the counter until the time is up" (
  chain: SmallChain,
  counts: SmallOperand,
  seconds: SmallOperand,
  life: u8,
) {
  steps = steps_of(chain)
  var expected = "right", count = 1

  // The first count comes at once, and each of the others a period later.
  while (count - 1) * seconds < Int(life) * counts {
    if count == 64 {
      expected = "rolls over"
      break
    }

    if first_too_large(steps, count) is some(step) {
      expected = "step {step} at {count}"
      break
    }

    if short_by(steps, count) > 0 { expected = "loses" }
    count += 1
  }

  rate = Rate { counts: u64(counts), seconds: u64(seconds) }
  nanoseconds = Nat.from_u64(u64(life) * 1_000_000_000)
  expect expected == match check(Recipe { ..recipe_of(steps, 6), rate }, nanoseconds) {
    :right => "right"
    :loses(_) => "loses"
    :overflows(_, limit) => "step {limit.step} at {limit.count}"
    :rolls_over(_) => "rolls over"
  }
}
