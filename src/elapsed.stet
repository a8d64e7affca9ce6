// What --elapsed changes about `convert`, which is the amount that's converted for each count.

import big { Nat }
import ./recipes { BeyondCounter, Bits, Recipe }
import ./tally { Tally }

pub type Amounts =
  | as_given            // each count is converted as it is
  | since_first(Tally)  // the counts are readings, and it's their gain so far that's converted

pub data OtherBits { mend: Bits, original: Bits }

pub OtherBits is Shown {
  fn text(self) -> LogLine {
    "--elapsed can't use a mend whose counter has {@mend} bits, where the built-in one has {@original}. Give the recipe a name of its own"
  }
}

// `original` is the recipe before any mend. If a mend has other bits, going by them would change an
// answer, and going by the original's would get a rollover wrong.
pub fn start(recipe: Recipe, original: Recipe) -> Amounts {
  if recipe.counter_bits != original.counter_bits {
    fail OtherBits { mend: recipe.counter_bits, original: original.counter_bits }
  }

  :since_first(Tally(recipe.counter_bits))
}

// Takes the next count, and returns the amount to convert for it.
pub fn Amounts.next(edit self, count: u64) -> Nat {
  claim if succeeds {
    match self {
      :as_given => result.value() == count
      :since_first(tally) => result == tally.gained and Tally.add(_, count) returned true
    }
  }

  match edit self {
    :as_given => Nat.from_u64(count)
    :since_first(tally) => {
      if not tally.add(count) { fail BeyondCounter { count, bits: tally.counter_bits } }
      tally.gained
    }
  }
}
