// These tests call the real C code.

import ./recipes { Rate }
import ./samples { over, times }

test "a recipe arrives whole" {
  expect Legacy.recipes().has(Recipe {
    name: "fuel_ml",
    source: "fuel pump, 100 pulses a gallon",
    unit: "mL",
    counter_bits: 32,
    rate: Rate { counts: 1000, seconds: 60 },
    steps: [times(231, :uint32), over(100, :uint32), times(16_387_064), over(1_000_000, :uint32)],
  })
}

test "no two recipes share a name" {
  names = Legacy.recipes().map(recipe => recipe.name)
  expect Set.of(names).size == names.size
}

test "a product wraps at the width of its step" {
  expect Legacy.run([times(3, :uint8)], 85) == 255
  expect Legacy.run([times(3, :uint8)], 86) == 2
  expect Legacy.run([times(3, :uint16)], 21_846) == 2
  expect Legacy.run([times(3, :uint32)], 1_431_655_766) == 2
  expect Legacy.run([times(3, :uint64)], 6_148_914_691_236_517_206) == 2
}

test "a quotient drops its remainder, and wraps if its variable is too narrow" {
  expect Legacy.run([over(10), times(10)], 19) == 10
  expect Legacy.run([over(10, :uint8)], 2570) == 1
}

test "with no steps, the count is unchanged" { expect Legacy.run([], 7) == 7 }

// The proofs describe the C code as doing this, even after a step has wrapped.
test "any steps are run in unsigned arithmetic" (steps: List<Step>, count: u64) {
  var value = count
  for step in steps {
    value = if step.operation == :divide { value / step.operand } else { value *% step.operand }
    value = match step.width {
      :uint8 => value & 0xff
      :uint16 => value & 0xffff
      :uint32 => value & 0xffff_ffff
      :uint64 => value
    }
  }

  expect Legacy.run(steps, count) == value
}
