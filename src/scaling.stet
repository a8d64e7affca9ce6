// The new arithmetic: one multiword product and one division, rounded once.

import big { Nat }
import ./ratios { Ratio, divisors, multipliers }
import ./recipes { Bits, Step, largest }

pub type Rounding = down | up | half_down | half_up | half_even

// An overflow holds the rounded result that didn't fit.
pub type Answer = fits(u64) | overflow(Nat)

pub spec fn Answer.value(self) -> Int {
  match self {
    :fits(value) => Int(value)
    :overflow(value) => value.value()
  }
}

// Whether `value` is the fraction, rounded in that way.
pub spec fn is_rounded(value: Int, numerator: Int, denominator: Int, rounding: Rounding) -> Bool {
  excess = value * denominator - numerator
  match rounding {
    :down => -denominator < excess <= 0
    :up => 0 <= excess < denominator
    :half_down => -denominator <= 2 * excess < denominator
    :half_up => -denominator < 2 * excess <= denominator
    :half_even => -denominator < 2 * excess < denominator
      or (value % 2 == 0 and -denominator <= 2 * excess <= denominator)
  }
}

// Multiplies a count by a ratio, for a result that has to fit in `bits` bits.
pub fn scale(count: Nat, ratio: Ratio, rounding: Rounding, bits: Bits) -> Answer {
  claim is_rounded(
    result.value(),
    count.value() * ratio.numerator.value(),
    ratio.denominator.value(),
    rounding,
  )
  claim (result is :fits(_)) == (result.value() < 1 << bits)

  exact = rounded_product(count, ratio, rounding)
  if exact.to_u64() is some(value) and value <= largest(bits) { return :fits(value) }
  :overflow(exact)
}

pub fn rounded_product(count: Nat, ratio: Ratio, rounding: Rounding) -> Nat {
  claim is_rounded(
    result.value(),
    count.value() * ratio.numerator.value(),
    ratio.denominator.value(),
    rounding,
  )

  division = count.mul(ratio.numerator).div_rem(ratio.denominator) else never
  versus_half = division.remainder.add(division.remainder).compare(ratio.denominator)
  goes_up = match rounding {
    :down => false
    :up => not division.remainder.is_zero()
    :half_down => versus_half > 0
    :half_up => versus_half >= 0
    :half_even => versus_half > 0 or (versus_half == 0 and division.quotient.is_odd())
  }

  if goes_up { division.quotient.add(Nat.from_u64(1)) } else { division.quotient }
}

// The answer is right for the recipe's own constants, and not just for the reduced ratio.
pub proof fn follows_the_recipe(steps: [Step], count: Nat, rounding: Rounding, bits: Bits) {
  claim is_rounded(
    scale(count, Ratio.of_steps(steps), rounding, bits).value(),
    count.value() * multipliers(steps),
    divisors(steps),
    rounding,
  )
}

// The harm that wrapping does: a clock that jumps backward.
pub proof fn never_runs_backward(
  earlier: Nat,
  later: Nat,
  ratio: Ratio,
  rounding: Rounding,
  bits: Bits,
) {
  require earlier.value() <= later.value()
  claim scale(earlier, ratio, rounding, bits).value() <= scale(later, ratio, rounding, bits).value()
}

// An answer depends only on the fraction that the steps spell out.
pub proof fn same_fraction_same_answer(
  one: [Step],
  other: [Step],
  count: Nat,
  rounding: Rounding,
  bits: Bits,
) {
  require multipliers(one) * divisors(other) == multipliers(other) * divisors(one)
  claim scale(count, Ratio.of_steps(one), rounding, bits).value()
    == scale(count, Ratio.of_steps(other), rounding, bits).value()

  if Ratio.of_steps(one) returns first and Ratio.of_steps(other) returns second {
    if scale(count, first, rounding, bits) returns a
        and scale(count, second, rounding, bits) returns b {
      rounds_alike(
        a.value(),
        b.value(),
        count.value() * first.numerator.value(),
        first.denominator.value(),
        count.value() * second.numerator.value(),
        second.denominator.value(),
        rounding,
      )
    }
  }
}

proof fn rounds_alike(
  a: Int,
  b: Int,
  a_over: Int,
  a_under: Int,
  b_over: Int,
  b_under: Int,
  rounding: Rounding,
) {
  require a_under > 0, b_under > 0, a_over * b_under == b_over * a_under
  require is_rounded(a, a_over, a_under, rounding), is_rounded(b, b_over, b_under, rounding)
  claim a == b

  prove is_rounded(a, b_over, b_under, rounding)
}
