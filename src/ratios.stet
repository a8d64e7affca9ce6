// Fractions of any size, and the one fraction that a recipe's steps amount to.

import big { Nat }
import ./recipes { Step }

// The product of the steps' multipliers.
pub spec fn multipliers(steps: [Step]) -> Int {
  claim result >= 1

  last = steps.last() else return 1
  before = multipliers(steps[..steps.size - 1])
  if last.operation == :multiply { before * last.operand } else { before }
}

// The product of the steps' divisors.
pub spec fn divisors(steps: [Step]) -> Int {
  claim result >= 1

  last = steps.last() else return 1
  before = divisors(steps[..steps.size - 1])
  if last.operation == :divide { before * last.operand } else { before }
}

// A whole number of any size. `every factor: Int` would stop at 64 bits, and a ratio's terms don't.
pub spec data Factor { value: Int }

pub spec fn Factor.divides(self, number: Int) -> Bool { @value > 0 and number % @value == 0 }

pub spec fn share_no_factor(a: Int, b: Int) -> Bool {
  every factor: Factor {
    if factor.divides(a) and factor.divides(b) { factor.value == 1 }
  }
}

// A fraction in its lowest terms.
pub type Ratio { pub readonly numerator: Nat, pub readonly denominator: Nat }
  claim @denominator.value() > 0
  claim share_no_factor(@numerator.value(), @denominator.value())

pub fn Ratio.new(numerator: Nat, denominator: Nat) -> Ratio {
  require not denominator.is_zero()
  claim result.numerator.value() * denominator.value()
    == numerator.value() * result.denominator.value()

  common = common_factor(numerator, denominator)
  Ratio { numerator: quotient(numerator, common), denominator: quotient(denominator, common) }
}

// What the steps would multiply a count by, if they dropped nothing and never wrapped.
pub fn Ratio.of_steps(steps: [Step]) -> Ratio {
  claim result.numerator.value() * divisors(steps)
    == multipliers(steps) * result.denominator.value()

  var numerator = Nat.from_u64(1), denominator = Nat.from_u64(1)
  for at, step in steps {
    invariant numerator.value() == multipliers(steps[..at])
    invariant denominator.value() == divisors(steps[..at])

    match step.operation {
      :multiply => numerator = numerator.mul(Nat.from_u64(step.operand))
      :divide => denominator = denominator.mul(Nat.from_u64(step.operand))
    }
  }

  Ratio(numerator, denominator)
}

pub Ratio is Shown {
  fn text(self) -> Text {
    if @denominator.to_u64() == 1 { "{@numerator}" } else { "{@numerator}/{@denominator}" }
  }
}

// Divides, and drops the remainder.
pub fn quotient(dividend: Nat, divisor: Nat) -> Nat {
  require not divisor.is_zero()
  claim result.value() == dividend.value() / divisor.value()

  (dividend.div_rem(divisor) else never).quotient
}

// Divides, and rounds up.
pub fn quotient_up(dividend: Nat, divisor: Nat) -> Nat {
  require not divisor.is_zero()
  claim (result.value() - 1) * divisor.value() < dividend.value()
  claim dividend.value() <= result.value() * divisor.value()

  division = dividend.div_rem(divisor) else never
  if division.remainder.is_zero() { return division.quotient }
  division.quotient.add(Nat.from_u64(1))
}

// Euclid's algorithm. Nat has a gcd too, but nothing is proved about that one.
pub fn common_factor(a: Nat, b: Nat) -> Nat {
  require not b.is_zero()
  claim result.value() > 0
  claim a.value() % result.value() == 0, b.value() % result.value() == 0
  claim share_no_factor(a.value() / result.value(), b.value() / result.value())

  remainder = (a.div_rem(b) else never).remainder
  if remainder.is_zero() { return copy b }
  common = common_factor(b, remainder)
  proof euclid_step(a.value(), b.value(), common.value())
  common
}

// If `common` takes every shared factor out of `b` and the remainder, it does so for `a` and `b`.
proof fn euclid_step(a: Int, b: Int, common: Int) {
  require a >= 0, b > 0, common > 0, b % common == 0, (a % b) % common == 0
  require share_no_factor(b / common, (a % b) / common)
  claim share_no_factor(a / common, b / common)

  prove a / common == (a / b) * (b / common) + (a % b) / common
}
