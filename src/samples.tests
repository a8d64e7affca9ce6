// Helpers that several modules' tests share.

import ./recipes { Positive, Step, Width }

pub fn times(operand: Positive, width: Width = :uint64) -> Step {
  Step { operation: :multiply, operand, width }
}

pub fn over(operand: Positive, width: Width = :uint64) -> Step {
  Step { operation: :divide, operand, width }
}
