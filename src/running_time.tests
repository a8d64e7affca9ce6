fn describe(count: u64, rate: Rate) -> Text { "{time_to(count, rate)}" }

fn at_hertz(count: u64, counts: Positive) -> Text { describe(count, Rate { counts, seconds: 1 }) }

expect at_hertz(0, 1) == "0s"
expect at_hertz(1, 1_193_182) == "838ns"
expect at_hertz(1, 32_768) == "30us 517ns"
expect at_hertz(1, 48_001) == "20us 832ns"
expect at_hertz(1, 3) == "333ms 333us"
expect at_hertz(4_294_967_295, 1000) == "49d 17h"
expect at_hertz(u64.max_value(), 1) == "584,542,046,090y 228d"
expect describe(138, Rate { counts: 1, seconds: 10 }) == "23m"

test "a time is never rounded up" {
  expect at_hertz(1, 2_400_000_000) == "0s"
  expect at_hertz(59_999_999, 1_000_000) == "59s 999ms"
  expect at_hertz(3659, 1) == "1h"
  expect at_hertz(86_399, 1) == "23h 59m"
  expect at_hertz(31_557_599, 1) == "365d 5h"
}

test "a time of exactly one unit is given in that unit" {
  expect at_hertz(1, 1_000_000_000) == "1ns"
  expect at_hertz(1, 1_000_000) == "1us"
  expect at_hertz(1, 1000) == "1ms"
  expect at_hertz(1, 1) == "1s"
  expect at_hertz(60, 1) == "1m"
  expect at_hertz(3600, 1) == "1h"
  expect at_hertz(86_400, 1) == "1d"
  expect at_hertz(31_557_600, 1) == "1y"
}

test "the longest time of all" {
  expect describe(u64.max_value(), Rate { counts: 1, seconds: u64.max_value() })
    == "10,782,897,524,556,318,079,526,995,693,092y 335d"
}
