import ./samples { SmallChain, SmallOperand, over, short_by, steps_of, times }

test "dividing last loses nothing" {
  expect bound([]).is_zero()
  expect bound([times(1000), over(32_768)]).is_zero()
  expect bound([times(7), over(3), over(5)]).is_zero()
}

test "a division that leaves no remainder loses nothing" {
  expect bound([times(12), over(3), over(2), times(1000)]).is_zero()
}

test "a dropped remainder is multiplied by the steps after it" {
  expect bound([over(450), times(1000)]).to_u64() == 997

  // Thousands leave a remainder of at most 40 when they're divided by 48.
  expect bound([times(1000), over(48), times(1000)]).to_u64() == 833
}

test "no count falls short by more than the bound" (chain: SmallChain) {
  steps = steps_of(chain)
  worst = List.filled_by(1024, count => short_by(steps, count)).max() else never
  expect bound(steps).compare(Nat.from_u64(u64(worst))) >= 0
}

test "with one division, some count meets the bound" (
  before: SmallOperand,
  divisor: SmallOperand,
  after: SmallOperand,
) {
  steps = [times(u64(before)), over(u64(divisor)), times(u64(after))]
  worst = List.filled_by(divisor, count => short_by(steps, count)).max() else never
  expect bound(steps).to_u64() == u64(worst)
}
