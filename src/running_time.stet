// How long a counter takes to reach a count.

import big { Nat }
import ./ratios { quotient }
import ./recipes { Positive, Rate }

// Longest first. A year is 365.25 days.
table Unit    | symbol: Str | nanoseconds: Positive {
  year        | "y"         | 31_557_600_000_000_000
  day         | "d"         | 86_400_000_000_000
  hour        | "h"         | 3_600_000_000_000
  minute      | "m"         | 60_000_000_000
  second      | "s"         | 1_000_000_000
  millisecond | "ms"        | 1_000_000
  microsecond | "us"        | 1000
  nanosecond  | "ns"        | 1
}

// The time from zero to `count` at the counter's fastest rate, in its largest unit and the next, as
// in "49d 17h". The rest is dropped, so that the time is never overstated.
pub fn describe(count: u64, rate: Rate) -> Text {
  var left = nanoseconds(count, rate), parts = List<Text>()
  for unit in Unit.all {
    division = left.div_rem(Nat.from_u64(unit.nanoseconds)) else never
    is_second_unit = not parts.is_empty()
    if not division.quotient.is_zero() {
      parts.push("{division.quotient.decimal().with_commas()}{unit.symbol}")
    }

    if is_second_unit { break }
    left = division.remainder
  }

  if parts.is_empty() { "0s" } else { parts.join(" ") }
}

fn nanoseconds(count: u64, rate: Rate) -> Nat {
  claim result.value() * rate.counts <= count * rate.seconds * 1_000_000_000
  claim count * rate.seconds * 1_000_000_000 < (result.value() + 1) * rate.counts

  per_period = Nat.from_u64(rate.seconds).mul(Nat.from_u64(Unit.second.nanoseconds))
  quotient(Nat.from_u64(count).mul(per_period), Nat.from_u64(rate.counts))
}
