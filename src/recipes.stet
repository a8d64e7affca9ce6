// A recipe: a counter, and the chain of steps that converts its counts. Recipes come from the old C
// module's tables, and from a recipe file.

pub type Bits = Int where 1 <= it <= 64
pub type Positive = u64 where it > 0
pub type Operation = multiply | divide

// The type of the C variable that a step stores its result in.
pub table Width | bits: Bits {
  uint8         | 8
  uint16        | 16
  uint32        | 32
  uint64        | 64
}

pub data Step { operation: Operation, operand: Positive, width: Width }

// At its fastest, a counter gains this many counts in this many seconds.
pub data Rate { counts: Positive, seconds: Positive }

pub data Recipe {
  name: Text,
  source: Text,
  unit: Text,
  counter_bits: Bits,
  rate: Rate,
  steps: List<Step>,
}

pub Step is Shown {
  fn text(self) -> Text {
    sign = match @operation {
      :multiply => "*"
      :divide => "/"
    }

    "{sign}{@operand} (u{@width.bits})"
  }
}

pub fn chain_text(steps: [Step]) -> Text { steps.map(step => "{step}").join(" ") }

// The largest number that fits in so many bits.
pub fn largest(bits: Bits) -> u64 {
  claim result == (1 << bits) - 1

  u64.max_value() >> (64 - bits)
}

// A count that was given for a counter that's too narrow for it.
pub data BeyondCounter { count: u64, bits: Bits }

pub BeyondCounter is Shown {
  fn text(self) -> LogLine { "this {@bits}-bit counter can't hold {@count}" }
}
