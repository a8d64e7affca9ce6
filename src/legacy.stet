// The old C module, which is in legacy/. The glue in legacy.c answers this port.

import ./recipes { Recipe, Step }

pub port Legacy {
  // The recipe tables.
  recipes() readonly -> List<Recipe>

  // Runs steps in the old arithmetic, which wraps.
  run(steps: [Step], count: u64) readonly -> u64
}
