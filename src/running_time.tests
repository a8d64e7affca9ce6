fn describe(count: u64, rate: Rate) -> Text { "{time_to(count, rate)}" }

fn at_hertz(count: u64, counts: Positive) -> Text { describe(count, Rate { counts, seconds: 1 }) }

expect at_hertz(0, 1) == "0s"
expect at_hertz(1, 1_193_182) == "838ns"
expect at_hertz(1, 32_768) == "30us 517ns"
expect at_hertz(1, 48_001) == "20us 832ns"
expect at_hertz(1, 3) == "333ms 333us"
expect at_hertz(4_294_967_295, 1000) == "49d 17h"
expect at_hertz(u64.max_value(), 1) == "584,542,046,090y 228d"
expect describe(138, Rate { counts: 1, seconds: 10 }) == "23m"

test "a time is never rounded up" {
  expect at_hertz(1, 2_400_000_000) == "0s"
  expect at_hertz(59_999_999, 1_000_000) == "59s 999ms"
  expect at_hertz(3659, 1) == "1h"
  expect at_hertz(86_399, 1) == "23h 59m"
  expect at_hertz(31_557_599, 1) == "365d 5h"
}

test "a time of exactly one unit is given in that unit" {
  expect at_hertz(1, 1_000_000_000) == "1ns"
  expect at_hertz(1, 1_000_000) == "1us"
  expect at_hertz(1, 1000) == "1ms"
  expect at_hertz(1, 1) == "1s"
  expect at_hertz(60, 1) == "1m"
  expect at_hertz(3600, 1) == "1h"
  expect at_hertz(86_400, 1) == "1d"
  expect at_hertz(31_557_600, 1) == "1y"
}

test "the longest time of all" {
  expect describe(u64.max_value(), Rate { counts: 1, seconds: u64.max_value() })
    == "10,782,897,524,556,318,079,526,995,693,092y 335d"
}

fn nanoseconds_in(text: Str) -> Text { (parse(text) else panic("not a time")).decimal() }

expect nanoseconds_in("0s") == "0"
expect nanoseconds_in("49d 17h 2m") == "4294920000000000"
expect nanoseconds_in("1y 1d 1h 1m 1s 1ms 1us 1ns") == "31647661001001001"
expect nanoseconds_in(" 1h  90m ") == "9000000000000"

test "the longest time of all is read exactly" {
  expect nanoseconds_in("10,782,897,524,556,318,079,526,995,693,092y 335d")
    == "340282366920938463426481119284349043200000000000"
}

test "a time needs whole numbers and known units, largest first" {
  text = each(
    "",
    " ",
    "5",
    "d",
    "5 d",
    "5D",
    "5w",
    "5days",
    "5µs",
    "1d2h",
    "1.5d",
    "-1d",
    "+1d",
    "1e3s",
    "2h 1d",
    "1d 1d",
    "1ms 1m",
    "1d 5",
    "1d, 2h",
    "1,5d",
    "1,00d",
    ",100d",
    "100,d",
    "1,000000d",
  )
  expect parse(text) is none
}

test "any printed time is read back, with or without its commas" (count: u64, rate: Rate) {
  printed = describe(count, rate)
  total = parse(printed) else panic("a report's time was refused")
  expect "{split(total)}" == printed
  expect total.compare(nanoseconds(count, rate)) <= 0
  expect parse(printed.replace(",", "")) == total
}

// The number that's spelled in plain digits, or just as a report prints it.
fn number_spelled(text: Str) -> Nat? {
  value = Int(try text.replace(",", "").to_u64())
  if text.has(',') and text != value.with_commas() { none } else { Nat.from_u64(u64(value)) }
}

test "any nine or fewer of 0, 5 and comma are read as they're spelled, or else refused" {
  var texts: List<Text> = [""]
  for _ in 0..9 {
    texts = texts.flat_map(text => [text + "0", text + "5", text + ","])
    expect texts.filter(text => parse("{text}ns") != number_spelled(text)) == []
  }
}

test "any text is read or refused, with no panic" (text: Text) { _ = parse(text) }
