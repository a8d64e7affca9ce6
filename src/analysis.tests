// These tests call the real C code.

import ./legacy { Legacy }
import ./ratios { Ratio }
import ./samples { SmallChain, over, recipe_of, results, short_by, steps_of, times }
import ./scaling { scale }

fn is_right(recipe: Recipe, count: u64) -> Bool {
  scale(Nat.from_u64(count), Ratio.of_steps(recipe.steps), :down, 64)
    == :fits(Legacy.run(recipe.steps, count))
}

test "each old recipe is right at its last good count, and wrong at the next" {
  for recipe in Legacy.recipes() {
    analysis = analyze(recipe)
    expect is_right(recipe, analysis.last_good)
    expect analysis.trouble != :unknown
    if analysis.trouble != :rollover { expect not is_right(recipe, analysis.last_good + 1) }
  }
}

test "a 64-bit counter can be good to its end" {
  analysis = analyze(recipe_of([over(3)], 64))
  expect analysis.last_good == u64.max_value() and analysis.trouble == :rollover
}

test "a loss that would come after an overflow isn't the first trouble" {
  analysis = analyze(recipe_of([times(1001, :uint16), over(1000), times(10)], 32))
  expect analysis.last_good == 65 and analysis.trouble == :overflow
  expect analysis.first_loss == :nowhere
}

test "matches running the C code on every count" (chain: SmallChain) {
  steps = steps_of(chain)
  var count = 0, trouble = Trouble.rollover
  while count < 256 {
    if confirm.first_wrapped_step(steps, u64(count)) is not none {
      trouble = :overflow
      break
    }

    expect Legacy.run(steps, u64(count)) == u64(results(steps, count).last() else count)
    if short_by(steps, count) != 0 {
      trouble = :early_division
      break
    }

    count += 1
  }

  analysis = analyze(recipe_of(steps, 8))
  expect analysis.last_good == u64(count - 1) and analysis.trouble == trouble
}

test "there's no analysis if the C code disagrees" {
  Legacy.run.answer_next(256)
  expect analyze(recipe_of([times(2, :uint8)], 8)) fails confirm.Unconfirmed { count: 128, .. }
}

fn step_overflows(steps: List<recipes.Step>) -> List<StepOverflow> {
  List.filled_by(steps.size, at => step_overflow(recipe_of(steps, 16), at))
}

test "a step is hidden by an earlier one that wraps first, or at the same count" {
  expect step_overflows([times(2, :uint16), times(2, :uint8)]) == [:at(32_768), :at(64)]
  expect step_overflows([times(2, :uint8), times(2, :uint16)]) == [:at(128), :hidden(16_384)]
  expect step_overflows([times(2, :uint8), times(1, :uint8)]) == [:at(128), :hidden(128)]
  expect step_overflows([times(2, :uint8), over(2, :uint16)]) == [:at(128), :nowhere]
}

test "a step isn't hidden by a later one, even if that wraps at the count before" {
  steps = [times(2, :uint16), times(2, :uint8)]
  expect step_overflow(recipe_of(steps, 16), 0) == :at(32_768)
  expect confirm.first_wrapped_step(steps, 32_768) == 0
  expect confirm.first_wrapped_step(steps, 32_767) == 1
}

test "a step's count is refused if the C code disagrees" {
  Legacy.run.answer_next(256)
  expect step_overflows([times(2, :uint8)]) fails confirm.Unconfirmed { count: 128, .. }
}
