// How long a counter takes to reach a count, and how such a time is written and read.

import big { Nat }
import system
import ./ratios { quotient }
import ./recipes { Positive, Rate }

// Longest first. A year is 365.25 days.
table Unit    | symbol: Str | nanoseconds: Positive {
  year        | "y"         | 31_557_600_000_000_000
  day         | "d"         | 86_400_000_000_000
  hour        | "h"         | 3_600_000_000_000
  minute      | "m"         | 60_000_000_000
  second      | "s"         | 1_000_000_000
  millisecond | "ms"        | 1_000_000
  microsecond | "us"        | 1000
  nanosecond  | "ns"        | 1
}

// The nanoseconds that a reader takes a symbol to mean. The claims use this and not the table's
// column, so that a slip in the table can't change both.
spec fn meaning(symbol: Str) -> Int {
  second = 1000 * 1000 * 1000
  match symbol {
    "ns" => 1
    "us" => 1000
    "ms" => 1000 * 1000
    "s" => second
    "m" => 60 * second
    "h" => 60 * 60 * second
    "d" => 24 * 60 * 60 * second
    "y" => 36_525 * 24 * 60 * 60 * second / 100
    else => 0
  }
}

// A whole number of one unit, such as "49d".
data Part { amount: Nat, unit: Unit }

spec fn Part.nanoseconds(self) -> Int { @amount.value() * meaning(@unit.symbol) }

// A time in its largest unit and the next, as in "49d 17h".
pub type RunningTime { major: Part, minor: Part? }

// The time that the printed parts add up to.
pub spec fn RunningTime.nanoseconds(self) -> Int {
  @major.nanoseconds() + if @minor is some(part) { part.nanoseconds() } else { 0 }
}

// Whether this is no more than the time from zero to `count` at the counter's fastest rate, and not
// much less. The most that two units can drop is nearly an hour of "1d".
pub spec fn RunningTime.is_time_to(self, count: Int, rate: Rate) -> Bool {
  exact = count * rate.seconds * 1_000_000_000 / rate.counts
  0 <= exact - @nanoseconds() <= @nanoseconds() / 24
}

// What doesn't fit in two units is dropped, so that the time is never overstated.
pub fn time_to(count: u64, rate: Rate) -> RunningTime {
  claim result.is_time_to(count, rate)

  split(nanoseconds(count, rate))
}

// Whether a counter that starts at zero can get to `count` before `time`, in nanoseconds, is up.
// Its first count may come at once.
pub spec fn can_reach(count: Int, time: Int, rate: Rate) -> Bool {
  (count - 1) * rate.seconds * 1_000_000_000 < time * rate.counts
}

pub spec fn RunningTime.allows(self, count: Int, rate: Rate) -> Bool {
  can_reach(count, @nanoseconds(), rate)
}

pub proof fn allows_no_more(time: RunningTime, last: u64, count: Int, rate: Rate) {
  require time.is_time_to(last, rate)
  claim if time.allows(count, rate) { count <= last }
}

// Whether `time`, in nanoseconds, is no more than the exact time from zero to `count`. It's a whole
// number, so dropping a fraction of a nanosecond from the other side can't change the answer.
pub fn is_within(time: Nat, count: u64, rate: Rate) -> Bool {
  claim result == not can_reach(count + 1, time.value(), rate)

  time.compare(nanoseconds(count, rate)) <= 0
}

fn split(total: Nat) -> RunningTime {
  claim 0 <= total.value() - result.nanoseconds() <= result.nanoseconds() / 24

  major_unit = largest_unit_in(total) else :second
  division = total.div_rem(Nat.from_u64(major_unit.nanoseconds)) else never
  major = Part { amount: division.quotient, unit: major_unit }
  unit = Unit.all.get(Int(major_unit) + 1) else return RunningTime { major, minor: none }
  amount = quotient(division.remainder, Nat.from_u64(unit.nanoseconds))
  RunningTime { major, minor: if amount.is_zero() { none } else { Part { amount, unit } } }
}

// Returns none for a time of zero.
fn largest_unit_in(total: Nat) -> Unit? {
  Unit.all.first_where(unit => total.compare(Nat.from_u64(unit.nanoseconds)) >= 0)
}

fn nanoseconds(count: u64, rate: Rate) -> Nat {
  claim result.value() * rate.counts <= count * rate.seconds * 1_000_000_000
  claim count * rate.seconds * 1_000_000_000 < (result.value() + 1) * rate.counts

  per_period = Nat.from_u64(rate.seconds).mul(Nat.from_u64(Unit.second.nanoseconds))
  quotient(Nat.from_u64(count).mul(per_period), Nat.from_u64(rate.counts))
}

pub RunningTime is Shown {
  fn text(self) -> Text {
    claim result.bytes == match @minor {
      some(minor) => @major.spelling() + " ".bytes + minor.spelling()
      none => @major.spelling()
    }

    if @minor is some(minor) { "{@major.text()} {minor.text()}" } else { @major.text() }
  }
}

fn Part.text(self) -> Text { "{@amount.decimal().with_commas()}{@unit.symbol}" }

spec fn Part.spelling(self) -> [u8] { decimal_with_commas(@amount.value()) + @unit.symbol.bytes }

// Reads a time such as "49d 17h 2m", in nanoseconds. Each unit has to be smaller than the last.
pub fn parse(text: Str) -> Nat? {
  var total = Nat.zero(), previous: Unit? = none
  for word in text.words() {
    part = try parse_part(word)
    if previous is some(unit) and part.unit.nanoseconds >= unit.nanoseconds { return none }
    total = total.add(part.amount.mul(Nat.from_u64(part.unit.nanoseconds)))
    previous = part.unit
  }

  if previous is none { none } else { total }
}

fn parse_part(word: Str) -> Part? {
  symbol_at = try word.bytes.find_where(c => c.is_letter())
  part = Part {
    amount: try Nat.parse_decimal(word[..symbol_at].replace(",", ""), system.no_limit),
    unit: try Unit.all.first_where(unit => unit.symbol == word[symbol_at..]),
  }

  // A comma that a report wouldn't print may be a decimal comma, as in "1,5d" or "0,500d".
  if word.has(',') and word != part.text() { none } else { part }
}
