// Fractions of any size, and the one fraction that a recipe's steps amount to.

import big { Nat }
import ./recipes { Step }

// The product of the steps' multipliers.
pub spec fn multipliers(steps: [Step]) -> Int {
  claim result >= 1

  last = steps.last() else return 1
  before = multipliers(steps[..steps.size - 1])
  if last.operation == :multiply { before * last.operand } else { before }
}

// The product of the steps' divisors.
pub spec fn divisors(steps: [Step]) -> Int {
  claim result >= 1

  last = steps.last() else return 1
  before = divisors(steps[..steps.size - 1])
  if last.operation == :divide { before * last.operand } else { before }
}

// A fraction in its lowest terms.
pub type Ratio { pub readonly numerator: Nat, pub readonly denominator: Nat }
  claim @denominator.value() > 0

pub fn Ratio.new(numerator: Nat, denominator: Nat) -> Ratio {
  require not denominator.is_zero()
  claim result.numerator.value() * denominator.value()
    == numerator.value() * result.denominator.value()

  common = common_factor(numerator, denominator)
  Ratio { numerator: quotient(numerator, common), denominator: quotient(denominator, common) }
}

// What the steps would multiply a count by, if they dropped nothing and never wrapped.
pub fn Ratio.of_steps(steps: [Step]) -> Ratio {
  claim result.numerator.value() * divisors(steps)
    == multipliers(steps) * result.denominator.value()

  var numerator = Nat.from_u64(1), denominator = Nat.from_u64(1)
  for at, step in steps {
    invariant numerator.value() == multipliers(steps[..at])
    invariant denominator.value() == divisors(steps[..at])

    match step.operation {
      :multiply => numerator = numerator.mul(Nat.from_u64(step.operand))
      :divide => denominator = denominator.mul(Nat.from_u64(step.operand))
    }
  }

  Ratio(numerator, denominator)
}

pub Ratio is Shown {
  fn text(self) -> Text {
    if @denominator.to_u64() == 1 { "{@numerator}" } else { "{@numerator}/{@denominator}" }
  }
}

// Divides, and drops the remainder.
pub fn quotient(dividend: Nat, divisor: Nat) -> Nat {
  require not divisor.is_zero()
  claim result.value() == dividend.value() / divisor.value()

  (dividend.div_rem(divisor) else never).quotient
}

// Divides, and rounds up.
pub fn quotient_up(dividend: Nat, divisor: Nat) -> Nat {
  require not divisor.is_zero()
  claim (result.value() - 1) * divisor.value() < dividend.value()
  claim dividend.value() <= result.value() * divisor.value()

  division = dividend.div_rem(divisor) else never
  if division.remainder.is_zero() { return division.quotient }
  division.quotient.add(Nat.from_u64(1))
}

// Euclid's algorithm. Nat has a gcd too, but nothing is proved about that one.
pub fn common_factor(a: Nat, b: Nat) -> Nat {
  require not b.is_zero()
  claim result.value() > 0
  claim a.value() % result.value() == 0, b.value() % result.value() == 0

  remainder = (a.div_rem(b) else never).remainder
  if remainder.is_zero() { copy b } else { common_factor(b, remainder) }
}
