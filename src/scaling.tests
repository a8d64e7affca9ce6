import ./samples { over, times }

// The results for 1, 2, 3, 4 and 6 quarters.
fn quarters(rounding: Rounding) -> List<Answer> {
  counts: [u64; 5] = [1, 2, 3, 4, 6]
  counts.map(count => scale(Nat.from_u64(count), Ratio.of_steps([over(4)]), rounding, 64))
}

expect quarters(:down) == [:fits(0), :fits(0), :fits(0), :fits(1), :fits(1)]
expect quarters(:up) == [:fits(1), :fits(1), :fits(1), :fits(1), :fits(2)]
expect quarters(:half_down) == [:fits(0), :fits(0), :fits(1), :fits(1), :fits(1)]
expect quarters(:half_up) == [:fits(0), :fits(1), :fits(1), :fits(1), :fits(2)]
expect quarters(:half_even) == [:fits(0), :fits(0), :fits(1), :fits(1), :fits(2)]

test "a product wider than a word is no overflow if the result fits" {
  most = u64.max_value()
  expect scale(Nat.from_u64(most), Ratio.of_steps([times(most - 1), over(most)]), :up, 64)
    == :fits(most - 1)
}

test "rounding alone can overflow" {
  half = Ratio.of_steps([over(2)])
  expect scale(Nat.from_u64(511), half, :down, 8) == :fits(255)
  expect scale(Nat.from_u64(511), half, :up, 8) == :overflow(Nat.from_u64(256))
}

test "the edge of 64 bits" {
  double = Ratio.of_steps([times(2)])
  expect scale(Nat.from_u64((1 << 63) - 1), double, :down, 64) == :fits(u64.max_value() - 1)
  expect scale(Nat.from_u64(1 << 63), double, :down, 64) == :overflow(Nat { limbs: [0, 1] })
}

test "a count wider than a word is no overflow if the result fits" {
  count = Nat { limbs: [1, 1] }
  expect scale(count, Ratio.of_steps([over(2)]), :up, 64) == :fits((1 << 63) + 1)
  expect scale(count, Ratio.of_steps([times(1)]), :up, 64) == :overflow(count)
}

test "agrees with the library's rounding" (
  count: u64,
  multiplier: u32,
  divisor: u32,
  rounding: Rounding,
) {
  steps = [times(u64(multiplier) + 1), over(u64(divisor) + 1)]
  mode = Round.from_name(rounding.name) else panic("the library has every mode")
  expected = i128(count).mul_div(i128(multiplier) + 1, i128(divisor) + 1, mode)
  product = rounded_product(Nat.from_u64(count), Ratio.of_steps(steps), rounding)
  expect product.to_integer().to_i128() == expected
}
