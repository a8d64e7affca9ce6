// Whether a recipe lasts for as long as its product must.

import big { Nat }
import ./analysis { FirstOverflow, analyze, exact_answer, is_good }
import ./chains { old_answer, overflows_first, overflows_none }
import ./confirm { is_as_described }
import ./overflow { Limit }
import ./recipes { Recipe, largest }
import ./running_time { RunningTime, can_reach, is_within }

pub type Verdict =
  | right
  | loses(at_most: Nat)
  | overflows(after: RunningTime, limit: Limit)
  | rolls_over(after: RunningTime)

pub fn Verdict.lasts(self) -> Bool { self is :right | :loses(_) }

// `life` is in nanoseconds. The analysis's own times are cut down for printing, so they're only
// passed on, and never compared.
pub fn check(recipe: Recipe, life: Nat) -> Verdict {
  // The harm: trouble that comes in a life that I was told is ok.
  claim if succeeds and result is :right | :loses(_) {
    not can_reach(1 << recipe.counter_bits, life.value(), recipe.rate) and every count: u64 {
      if can_reach(count, life.value(), recipe.rate) { overflows_none(recipe.steps, count) }
    }
  }

  claim if succeeds and result is :right {
    every count: u64 {
      if can_reach(count, life.value(), recipe.rate) { is_good(recipe, count) }
    }
  }

  claim if succeeds and result is :loses(bound) {
    bound.value() > 0 and every count: u64 {
      if can_reach(count, life.value(), recipe.rate) {
        0 <= exact_answer(recipe, count) - old_answer(recipe.steps, count) <= bound.value()
      }
    }
  }

  // A failure is real, comes within the life, and is the first.
  claim if succeeds and result is :overflows(after, limit) {
    can_reach(limit.count, life.value(), recipe.rate)
      and limit.count < 1 << recipe.counter_bits
      and overflows_first(recipe.steps, limit.step, limit.count)
      and after.is_time_to(limit.count - 1, recipe.rate)
      and every count: u64 {
        if count < limit.count { overflows_none(recipe.steps, count) }
      }
  }

  claim if succeeds and result is :rolls_over(after) {
    can_reach(1 << recipe.counter_bits, life.value(), recipe.rate)
      and after.is_time_to((1 << recipe.counter_bits) - 1, recipe.rate)
      and every count: u64 {
        if count < 1 << recipe.counter_bits { overflows_none(recipe.steps, count) }
      }
  }

  // The limit was confirmed, and a loss is only named if the life goes past the good counts.
  claim if succeeds {
    last analyze(recipe) returned analysis
      and (result is :right) == not can_reach(analysis.last_good + 1, life.value(), recipe.rate)
  }

  claim if fails { not is_as_described() }

  found = analyze(recipe)
  if found.first_overflow is some(FirstOverflow { limit, after }) {
    if not is_within(life, limit.count - 1, recipe.rate) { return :overflows(after, limit) }
  } else if not is_within(life, largest(recipe.counter_bits), recipe.rate) {
    return :rolls_over(found.time_to_rollover)
  }

  if is_within(life, found.last_good, recipe.rate) { :right } else { :loses(found.loss_bound) }
}
