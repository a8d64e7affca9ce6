import ./samples { SmallChain, any_count, over, short_by, steps_of, times }

expect search([times(1000), over(32_768)], any_count) == :nowhere
expect search([over(450), times(1000)], any_count) == :at(1)
expect search([over(450), times(1000)], 0) == :nowhere

test "counts that can't be short are skipped" {
  steps = [over(1 << 62), times(2)]
  expect search(steps, any_count, tries: 2) == :at(1 << 61)
  expect search(steps, (1 << 61) - 1, tries: 2) == :nowhere
}

test "a loss that's beyond every count isn't found" {
  expect search([over(1 << 63), over(8), times(2)], any_count) == :nowhere
}

test "the search goes as far as the ratio's denominator, and no further" {
  expect search([over(4), times(2)], any_count) == :at(2)
  expect search([times(1000), over(3), times(7), over(1000)], any_count, tries: 3) == :nowhere
}

test "a search that gives up says how far it got" {
  trimmed = [times(1001), over(1000), times(10)]
  expect search(trimmed, any_count) == :at(100)
  expect search(trimmed, any_count, tries: 50) == :unknown_after(50)
}

test "matches a search of every count" (chain: SmallChain) {
  steps = steps_of(chain)
  first = List.filled_by(1024, count => short_by(steps, count)).find_where(short => short != 0)
  expect search(steps, 1023)
    == if first is some(count) { FirstLoss.at(u64(count)) } else { :nowhere }
}
