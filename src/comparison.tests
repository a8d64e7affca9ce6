// These tests call the real C code.

import ./samples { over, times }

test "an overflow is reported even if the answer happens to survive it" {
  expect compare([times(2, :uint8), over(1000)], 128)
    == Comparison { count: 128, old_answer: 0, exact: Nat.zero(), verdict: :overflow(0) }
}

test "the C code never loses more than the bound" (steps: List<Step>, count: u64) {
  if compare(steps, count).verdict is :short_by(gap) { expect gap.compare(loss.bound(steps)) <= 0 }
}

test "an old answer above the exact one is refused" {
  Legacy.run.answer_next(5)
  expect compare([times(2)], 2) fails Unconfirmed { count: 2, .. }
}
