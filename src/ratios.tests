import ./samples { over, times }

fn reduced(steps: [Step]) -> Text { "{Ratio.of_steps(steps)}" }

expect reduced([]) == "1"
expect reduced([times(1000), over(32_768)]) == "125/4096"
expect reduced([over(450), times(1000)]) == "20/9"
expect reduced([times(6), over(3)]) == "2"

test "a ratio's terms may be wider than a word" {
  most = u64.max_value()
  expect reduced([times(most), times(most), over(2)]) == "340282366920938463426481119284349108225/2"
  expect reduced([times(most), times(most), over(most), over(most)]) == "1"
}

test "zero has one form" { expect "{Ratio(Nat.zero(), Nat.from_u64(7))}" == "0" }

test "a ratio is in its lowest terms" (steps: List<Step>) {
  ratio = Ratio.of_steps(steps)
  expect ratio.numerator.gcd(ratio.denominator).to_u64() == 1
}
