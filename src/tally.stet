// Adds up what a counter gains from one reading to the next, across its rollovers.

import big { Nat }
import ./recipes { Bits, largest }

// `gained` is since the first reading. It can outgrow any counter.
pub type Tally {
  pub readonly counter_bits: Bits,
  previous: u64? = none,
  pub readonly gained: Nat = Nat.zero(),
}

pub fn Tally.new(counter_bits: Bits) -> Tally { Tally { counter_bits } }

// Takes the next reading. Returns false if the counter can't hold it.
pub fn Tally.add(edit self, reading: u64) -> Bool {
  if reading > largest(@counter_bits) { return false }
  if @previous is some(previous) {
    @gained = @gained.add(Nat.from_u64(gain(previous, reading, @counter_bits)))
  }

  @previous = reading
  true
}

// A reading that's lower than the one before it means one rollover.
fn gain(earlier: u64, later: u64, counter_bits: Bits) -> u64 {
  require earlier <= largest(counter_bits), later <= largest(counter_bits)

  if later >= earlier { later - earlier } else { largest(counter_bits) - earlier + 1 + later }
}
