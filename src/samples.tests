// Helpers that several modules' tests share.

import ./recipes { Bits, Positive, Rate, Recipe, Step, Width }

pub const any_count = u64.max_value()

pub fn times(operand: Positive, width: Width = :uint64) -> Step {
  Step { operation: :multiply, operand, width }
}

pub fn over(operand: Positive, width: Width = :uint64) -> Step {
  Step { operation: :divide, operand, width }
}

// A step that's small enough for a test to try every count, and narrow enough to overflow often.
pub data SmallStep { is_divide: Bool, operand: SmallOperand, is_byte: Bool }
pub type SmallOperand = Int where 1 <= it <= 40
pub type SmallChain = List<SmallStep> where it.size <= 5

pub fn steps_of(chain: [SmallStep]) -> List<Step> {
  chain.map(step => {
    width: Width = if step.is_byte { :uint8 } else { :uint16 }
    if step.is_divide { over(u64(step.operand), width) } else { times(u64(step.operand), width) }
  })
}

// A plain model of small steps: each one's result in turn, with no wrapping.
pub fn results(steps: [Step], count: Int) -> List<Int> {
  var value = count, values = List<Int>()
  for step in steps {
    operand = Int(step.operand)
    value = if step.operation == :divide { value / operand } else { value * operand }
    values.push(value)
  }

  values
}

// A plain model of whether each step's result is too large for it, with no wrapping.
pub fn too_large(steps: [Step], count: Int) -> List<Bool> {
  values = results(steps, count)
  List.filled_by(steps.size, at => values[at] >= 1 << steps[at].width.bits)
}

pub fn first_too_large(steps: [Step], count: Int) -> Int? { too_large(steps, count).find(true) }

// A plain model of how far small steps fall below the exact result, rounded down.
pub fn short_by(steps: [Step], count: Int) -> Int {
  var product = count, divisor = 1
  for step in steps {
    if step.operation == :divide {
      divisor *= Int(step.operand)
    } else {
      product *= Int(step.operand)
    }
  }

  product / divisor - (results(steps, count).last() else count)
}

pub fn recipe_of(take steps: List<Step>, counter_bits: Bits) -> Recipe {
  rate = Rate { counts: 1, seconds: 1 }
  Recipe { name: "sample", source: "sample counter", unit: "ms", counter_bits, rate, steps }
}

// A table's rows, with one space between their columns.
pub fn squeezed_lines(text: Str) -> List<Text> {
  text.lines().map(line => line.words().list().join(" "))
}
