// Whether a recipe lasts for as long as its product must.

import big { Nat }
import ./analysis { analyze }
import ./overflow { Limit }
import ./recipes { Recipe, largest }
import ./running_time { RunningTime, is_within }

pub type Verdict =
  | right
  | loses(at_most: Nat)
  | overflows(after: RunningTime, limit: Limit)
  | rolls_over(after: RunningTime)

pub fn Verdict.lasts(self) -> Bool { self is :right | :loses(_) }

// `life` is in nanoseconds. The analysis's own times are cut down for printing, so they're only
// passed on, and never compared.
pub fn check(recipe: Recipe, life: Nat) -> Verdict {
  found = analyze(recipe)
  if found.limit is some(limit) {
    after = found.time_to_limit else never
    if not is_within(life, limit.count - 1, recipe.rate) { return :overflows(after, limit) }
  } else if not is_within(life, largest(recipe.counter_bits), recipe.rate) {
    return :rolls_over(found.time_to_rollover)
  }

  if is_within(life, found.last_good, recipe.rate) { :right } else { :loses(found.loss_bound) }
}
