// Tries what was worked out on the real C code, which nothing is proved about.

import ./legacy { Legacy }
import ./overflow { Limit }
import ./recipes { Step }

// At this count, the C code didn't do what was worked out for it.
pub data Unconfirmed { steps: List<Step>, count: u64 }

pub Unconfirmed is Shown {
  fn text(self) -> LogLine {
    chain = recipes.chain_text(@steps)
    "the C code doesn't do what was worked out for {chain} at count {@count}"
  }
}

// The limit has to overflow the step that it names, and the count before it no step. If there's no
// limit, the last count has to overflow no step.
pub fn limit(steps: [Step], stated: Limit?, last_count: u64) {
  if stated is some(found) {
    wraps_first_at(steps, found.count, found.step)
    wraps_first_at(steps, found.count - 1, none)
  } else {
    wraps_first_at(steps, last_count, none)
  }
}

fn wraps_first_at(steps: [Step], count: u64, step: Size?) {
  if first_wrapped_step(steps, count) != step { fail Unconfirmed { steps, count } }
}

// The C code doesn't say when it wraps. So this runs one more of its steps each time, and looks for
// one whose result isn't the true product or quotient of the result before.
pub fn first_wrapped_step(steps: [Step], count: u64) -> Size? {
  var input = count
  for at, step in steps {
    output = Legacy.run(steps[..at + 1], count)
    expected = match step.operation {
      :multiply => input.checked_mul(step.operand)
      :divide => input / step.operand
    }

    if expected != output { return at }
    input = output
  }

  none
}
