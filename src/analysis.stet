// All that's known about where one recipe goes wrong.

import big { Nat }
import ./chains { nothing_wraps, old_answer, overflows, overflows_none }
import ./confirm
import ./first_loss { FirstLoss }
import ./loss { shortfall }
import ./overflow { Limit }
import ./ratios { divisors, multipliers }
import ./recipes { Positive, Recipe, largest }

// What happens at the count after the last good one.
pub type Trouble = early_division | overflow | rollover | unknown

// Only `analyze` hands one of these out, so a limit can't be reported without being confirmed.
pub type Analysis {
  pub readonly limit: Limit?,
  pub readonly loss_bound: Nat,
  pub readonly first_loss: FirstLoss,  // among the counts below the limit
  pub readonly last_good: u64,
  pub readonly trouble: Trouble,
}

pub fn analyze(recipe: Recipe) -> Analysis {
  claim if succeeds { result == work_out(recipe) and confirm.limit returned _ }

  analysis = work_out(recipe)
  confirm.limit(recipe.steps, analysis.limit, largest(recipe.counter_bits))
  analysis
}

// Where one step first overflows. It's `hidden` if an earlier step has wrapped by then, so that it
// would overflow at that count only if the steps before it were widened.
pub type StepOverflow = nowhere | at(Positive) | hidden(Positive)

pub fn step_overflow(recipe: Recipe, at: Size) -> StepOverflow {
  require at < recipe.steps.size
  claim every count: u64 {
    if succeeds and count < 1 << recipe.counter_bits {
      overflows(recipe.steps, at, count) == match result {
        :nowhere => false
        :at(first) | :hidden(first) => count >= first
      }
    }
  }

  last_count = largest(recipe.counter_bits)
  count = overflow.step_limit(recipe.steps, at, last_count) else return :nowhere
  so_far = recipe.steps[..at + 1]
  own_limit = Limit { count, step: at }
  if overflow.limit(so_far, last_count) != own_limit { return :hidden(count) }
  confirm.limit(so_far, own_limit, last_count)
  :at(count)
}

// Whether the counter can hold a count, no step overflows, and the old answer is the exact one,
// rounded down.
spec fn is_good(recipe: Recipe, count: u64) -> Bool {
  count < 1 << recipe.counter_bits
    and overflows_none(recipe.steps, count)
    and old_answer(recipe.steps, count)
      == count * multipliers(recipe.steps) / divisors(recipe.steps)
}

fn work_out(recipe: Recipe) -> Analysis {
  claim every count: u64 {
    if count < 1 << recipe.counter_bits {
      overflows_none(recipe.steps, count)
        == not (result.limit is some(found) and count >= found.count)
    }
  }

  claim every count: u64 {
    0 <= shortfall(recipe.steps, count) <= result.loss_bound.value()
  }

  claim if result.first_loss is :at(count) {
    count == result.last_good + 1 and result.trouble == :early_division
  }

  claim every count: u64 {
    if count <= result.last_good { is_good(recipe, count) }
  }

  claim every count: u64 {
    if count == result.last_good + 1 {
      match result.trouble {
        :early_division =>
          overflows_none(recipe.steps, count) and shortfall(recipe.steps, count) > 0
        :overflow => not overflows_none(recipe.steps, count)
        :rollover => count == 1 << recipe.counter_bits
        :unknown => result.first_loss is :unknown_after(_)
      }
    }
  }

  last_count = largest(recipe.counter_bits)
  limit = overflow.limit(recipe.steps, last_count)
  last_unwrapped = if limit is some(found) { found.count - 1 } else { last_count }
  found_loss = first_loss.search(recipe.steps, last_unwrapped)
  trouble: Trouble = match found_loss {
    :at(_) => :early_division
    :unknown_after(_) => :unknown
    :nowhere => if limit is none { :rollover } else { :overflow }
  }

  prove every count: u64 {
    if count <= last_unwrapped {
      old_answer(recipe.steps, count) == chains.unwrapped(recipe.steps, count)
    }
  } by {
    nothing_wraps(recipe.steps, count)
  }

  last_good = found_loss.last_good(last_unwrapped)
  Analysis {
    limit,
    loss_bound: loss.bound(recipe.steps),
    first_loss: found_loss,
    last_good,
    trouble,
  }
}
