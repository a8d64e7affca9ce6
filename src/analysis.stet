// All that's known about where one recipe goes wrong.

import big { Nat }
import ./chains {
  nothing_wraps, old_answer, overflows, overflows_first, overflows_none, wraps, wraps_if_first,
}
import ./confirm { is_as_described, is_confirmed }
import ./first_loss { FirstLoss }
import ./loss { shortfall }
import ./overflow { Limit }
import ./ratios { Ratio, divisors, multipliers }
import ./recipes { Positive, Recipe, largest }
import ./running_time { RunningTime, allows_no_more, time_to }

// What happens at the count after the last good one.
pub type Trouble = early_division | overflow | rollover | unknown

// A recipe's limit, and the running time to the count before it.
pub data FirstOverflow { limit: Limit, after: RunningTime }

// Only `analyze` hands one of these out, so a limit can't be reported without being confirmed.
pub type Analysis {
  pub readonly first_overflow: FirstOverflow?,
  pub readonly loss_bound: Nat,
  pub readonly first_loss: FirstLoss,  // among the counts below the limit
  pub readonly last_good: u64,
  pub readonly trouble: Trouble,
  pub readonly time_to_trouble: RunningTime,
  pub readonly time_to_rollover: RunningTime,
}

pub fn Analysis.limit(self) -> Limit? { @first_overflow?.limit }

pub fn analyze(recipe: Recipe) -> Analysis {
  claim if succeeds { result == work_out(recipe) and confirm.limit returned _ }
  claim if succeeds {
    is_confirmed(recipe.steps, result.limit(), largest(recipe.counter_bits))
  }

  claim if fails { not is_as_described() }

  analysis = work_out(recipe)
  confirm.limit(recipe.steps, analysis.limit(), largest(recipe.counter_bits))
  analysis
}

// Where one step first overflows. It's `hidden` if an earlier step has wrapped by then, so that it
// would overflow at that count only if the steps before it were widened.
pub type StepOverflow = nowhere | at(Positive) | hidden(Positive)

pub fn step_overflow(recipe: Recipe, at: Size) -> StepOverflow {
  require at < recipe.steps.size
  claim if succeeds { result == work_out_step(recipe, at) }
  claim if succeeds and result is :at(count) {
    is_confirmed(recipe.steps[..at + 1], Limit { count, step: at }, largest(recipe.counter_bits))
  }

  claim if fails { not is_as_described() }

  found = work_out_step(recipe, at)
  if found is :at(count) {
    confirm.limit(recipe.steps[..at + 1], Limit { count, step: at }, largest(recipe.counter_bits))
  }

  found
}

fn work_out_step(recipe: Recipe, at: Size) -> StepOverflow {
  require at < recipe.steps.size
  claim every count: u64 {
    if count < 1 << recipe.counter_bits {
      overflows(recipe.steps, at, count) == match result {
        :nowhere => false
        :at(first) | :hidden(first) => count >= first
      }
    }
  }

  claim if result is :at(first) | :hidden(first) { first < 1 << recipe.counter_bits }

  // It's the first step to overflow at that count, and at a lower one no step as far as this does.
  // A later step may.
  claim if result is :at(first) {
    overflows_first(recipe.steps, at, first) and every count: u64 {
      if count < first { overflows_none(recipe.steps[..at + 1], count) }
    }
  }

  claim if result is :hidden(first) {
    any earlier in 0..at { overflows(recipe.steps, earlier, first) }
  }

  last_count = largest(recipe.counter_bits)
  count = overflow.step_limit(recipe.steps, at, last_count) else return :nowhere
  so_far = overflow.limit(recipe.steps[..at + 1], last_count)

  // A step that overflows at a lower count still does at this one.
  proof chains.later_steps_do_not_matter(recipe.steps, at + 1, count)
  prove if so_far is some(found) { overflows(recipe.steps, found.step, count) } by {
    if so_far is some(found) {
      chains.never_falls(recipe.steps[..found.step + 1], found.count, count)
    }
  }

  if so_far == Limit { count, step: at } { :at(count) } else { :hidden(count) }
}

// The harm: a step that wraps sooner than I'm told, or that doesn't wrap where I'm told it does.
pub proof fn step_wraps_as_shown(recipe: Recipe, at: Size, count: u64) {
  require at < recipe.steps.size, count < 1 << recipe.counter_bits
  claim if wraps(recipe.steps, at, count) {
    work_out_step(recipe, at) is :at(first) | :hidden(first) and first <= count
  }

  claim if work_out_step(recipe, at) is :at(first) and first == count {
    wraps(recipe.steps, at, count)
  }

  wraps_if_first(recipe.steps, at, count)
}

// The recipe's limit is shown beside the step that it names, and no step shows a lower count.
pub proof fn steps_agree_with_the_limit(recipe: Recipe, at: Size) {
  require at < recipe.steps.size
  claim if work_out(recipe).limit() is some(limit) and limit.step == at {
    work_out_step(recipe, at) == :at(limit.count)
  }

  claim if work_out_step(recipe, at) is :at(first) | :hidden(first) {
    work_out(recipe).limit() is some(limit) and limit.count <= first
  }

  if work_out(recipe) returns found and work_out_step(recipe, at) returns shown {
    if found.limit() is some(limit) and limit.step == at {
      prove overflows_none(recipe.steps, limit.count - 1)
    }

    if shown is :at(first) | :hidden(first) { prove not overflows_none(recipe.steps, first) }
  }
}

// Whether the counter can hold a count, no step overflows, and the old answer is the exact one,
// rounded down.
pub spec fn is_good(recipe: Recipe, count: u64) -> Bool {
  count < 1 << recipe.counter_bits
    and overflows_none(recipe.steps, count)
    and old_answer(recipe.steps, count) == exact_answer(recipe, count)
}

pub spec fn exact_answer(recipe: Recipe, count: u64) -> Int {
  count * multipliers(recipe.steps) / divisors(recipe.steps)
}

fn work_out(recipe: Recipe) -> Analysis {
  claim if result.limit() is some(found) {
    found.count < 1 << recipe.counter_bits
      and overflows_first(recipe.steps, found.step, found.count)
  }

  claim every count: u64 {
    if count < 1 << recipe.counter_bits {
      overflows_none(recipe.steps, count)
        == not (result.limit() is some(found) and count >= found.count)
    }
  }

  claim every count: u64 {
    0 <= shortfall(recipe.steps, count) <= result.loss_bound.value()
  }

  // The same, of the answer that the old code gives.
  claim every count: u64 {
    if overflows_none(recipe.steps, count) {
      0
        <= exact_answer(recipe, count) - old_answer(recipe.steps, count)
        <= result.loss_bound.value()
    }
  }

  // `explain` words the first loss, and `limits` the trouble, so they have to tell the same story.
  claim match result.first_loss {
    :at(count) => count == result.last_good + 1 and result.trouble == :early_division
    :unknown_after(count) => count == result.last_good and result.trouble == :unknown
    :nowhere => result.trouble is :overflow | :rollover
  }

  // With nothing to lose, the answers are good as far as the limit or the rollover.
  claim if result.loss_bound.is_zero() {
    result.last_good + 1
      == if result.limit() is some(found) { Int(found.count) } else { 1 << recipe.counter_bits }
  }

  // Giving up at once, or on a simple ratio, would meet the other claims.
  claim if result.trouble == :unknown {
    1_000_000 <= result.last_good < Ratio.of_steps(recipe.steps).denominator.value()
  }

  claim (result.trouble == :rollover) == (result.last_good + 1 == 1 << recipe.counter_bits)

  claim every count: u64 {
    if count <= result.last_good { is_good(recipe, count) }
  }

  claim every count: u64 {
    if count == result.last_good + 1 {
      match result.trouble {
        :early_division =>
          overflows_none(recipe.steps, count) and shortfall(recipe.steps, count) > 0
        :overflow => not overflows_none(recipe.steps, count)
        :rollover => count == 1 << recipe.counter_bits
        :unknown => result.first_loss is :unknown_after(_)
      }
    }
  }

  claim result.time_to_trouble.is_time_to(result.last_good, recipe.rate)
  claim result.time_to_rollover.is_time_to((1 << recipe.counter_bits) - 1, recipe.rate)
  claim if result.first_overflow is some(first) {
    first.after.is_time_to(first.limit.count - 1, recipe.rate)
  }

  last_count = largest(recipe.counter_bits)
  limit = overflow.limit(recipe.steps, last_count)
  last_unwrapped = if limit is some(found) { found.count - 1 } else { last_count }
  found_loss = first_loss.search(recipe.steps, last_unwrapped)
  trouble: Trouble = match found_loss {
    :at(_) => :early_division
    :unknown_after(_) => :unknown
    :nowhere => if limit is none { :rollover } else { :overflow }
  }

  prove every count: u64 {
    if overflows_none(recipe.steps, count) {
      old_answer(recipe.steps, count) == chains.unwrapped(recipe.steps, count)
    }
  } by {
    nothing_wraps(recipe.steps, count)
  }

  last_good = found_loss.last_good(last_unwrapped)
  Analysis {
    first_overflow: limit.map(found => FirstOverflow {
      limit: found,
      after: time_to(last_unwrapped, recipe.rate),
    }),
    loss_bound: loss.bound(recipe.steps),
    first_loss: found_loss,
    last_good,
    trouble,
    time_to_trouble: time_to(last_good, recipe.rate),
    time_to_rollover: time_to(last_count, recipe.rate),
  }
}

// The harm: trouble that comes before the time that I was given is up.
pub proof fn no_trouble_comes_early(recipe: Recipe, count: Int) {
  require count >= 0
  claim if work_out(recipe).time_to_rollover.allows(count, recipe.rate) {
    count < 1 << recipe.counter_bits
  }

  claim if work_out(recipe).first_overflow is some(first)
      and first.after.allows(count, recipe.rate) {
    count < 1 << recipe.counter_bits and overflows_none(recipe.steps, u64(count))
  }

  claim if work_out(recipe).time_to_trouble.allows(count, recipe.rate) {
    count < 1 << recipe.counter_bits and is_good(recipe, u64(count))
  }

  if work_out(recipe) returns found {
    allows_no_more(found.time_to_rollover, largest(recipe.counter_bits), count, recipe.rate)
    allows_no_more(found.time_to_trouble, found.last_good, count, recipe.rate)

    // The prover finds this one by itself, but it's the same reason as for the other two.
    if found.first_overflow is some(first) {
      allows_no_more(first.after, first.limit.count - 1, count, recipe.rate)
    }
  }
}
