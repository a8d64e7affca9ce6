// Adds up what a counter gains from one reading to the next, across its rollovers.

import big { Nat }
import ./recipes { Bits, largest }

// `gained` is since the first reading. It can outgrow any counter.
pub type Tally {
  pub readonly counter_bits: Bits,
  previous: u64? = none,
  pub readonly gained: Nat = Nat.zero(),
}
  claim if @previous is some(previous) {
    previous < 1 << @counter_bits
  } else {
    @gained.value() == 0
  }

pub fn Tally.new(counter_bits: Bits) -> Tally {
  claim result.counter_bits == counter_bits and result.previous is none

  Tally { counter_bits }
}

// Takes the next reading. Returns false if the counter can't hold it.
pub fn Tally.add(edit self, reading: u64) -> Bool {
  claim result == (reading < 1 << @counter_bits)
  claim @counter_bits == old @counter_bits
  claim if result { @previous == reading } else { identical(self, old self) }
  claim if result {
    @gained.value() == match old @previous {
      none => 0
      some(previous) => (old @gained).value()
        + reading
        - previous
        + if reading < previous { 1 << @counter_bits } else { 0 }
    }
  }

  // The harm: a count that's lost or added. However far the counter really went, short of a whole
  // turn, that's just what is gained.
  claim if old @previous is some(previous) {
    every advance: u64 {
      if advance < 1 << @counter_bits and (previous + advance) % (1 << @counter_bits) == reading {
        result and @gained.value() == (old @gained).value() + advance
      }
    }
  }

  if reading > largest(@counter_bits) { return false }
  if @previous is some(previous) {
    @gained = @gained.add(Nat.from_u64(gain(previous, reading, @counter_bits)))
  }

  @previous = reading
  true
}

// A reading that's lower than the one before it means one rollover.
fn gain(earlier: u64, later: u64, counter_bits: Bits) -> u64 {
  require earlier <= largest(counter_bits), later <= largest(counter_bits)

  if later >= earlier { later - earlier } else { largest(counter_bits) - earlier + 1 + later }
}
