// Wording that none of the old module's own recipes reaches.

import ./analysis { analyze }
import ./samples { over, recipe_of, times }

test "a loss that the counter never gets to" {
  recipe = recipe_of([times(1001), over(1000), times(10)], 4)
  expect loss_sentences(recipe, analyze(recipe))
    == "Early division loses at most 9 ms. No answer is short before the first overflow or rollover."
}

test "a search that gave up isn't reported as finding nothing" {
  set_time_limit(120s)
  recipe = recipe_of([times((1 << 32) + 1), over(1 << 32), times(2)], 32)
  found = analyze(recipe)
  expect loss_sentences(recipe, found).ends_with("up to count 1,000,000, where the search gave up.")
  expect limits_table([(recipe, found)]).contains("1,000,000  11d 13h  not searched")
}
