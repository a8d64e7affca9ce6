// Wording that none of the old module's own recipes reaches.

import ./analysis { analyze }
import ./samples { over, recipe_of, squeezed_lines, times }

test "a loss that the counter never gets to" {
  recipe = recipe_of([times(1001), over(1000), times(10)], 4)
  expect loss_sentences(recipe, analyze(recipe))
    == "Early division loses at most 9 ms. No answer is short before the first overflow or rollover."
}

test "a bound that's wider than a word" {
  recipe = recipe_of([over(1 << 40), times(1 << 35), times(1 << 35)], 8)
  expect loss_sentences(recipe, analyze(recipe))
    == "Early division loses at most 1,180,591,620,716,337,561,600 ms."
      + " The first short answer is at count 1."
}

test "a first loss that comes late" {
  recipe = recipe_of([times(10_001), over(10_000), times(10)], 32)
  expect loss_sentences(recipe, analyze(recipe))
    == "Early division loses at most 9 ms. The first short answer is at count 1,000."
}

test "a recipe that's scaled up to keep its precision is good to its end" {
  recipe = recipe_of([times(1000), over(3), times(7), over(1000)], 32)
  row = squeezed_lines(limits_table([(recipe, analyze(recipe))]))[1]
  expect row == "sample 4,294,967,295 136y 36d rollover never - at most 1 ms"
}

test "a search that gave up isn't reported as finding nothing" {
  set_time_limit(120s)
  recipe = recipe_of([times((1 << 32) + 1), over(1 << 32), times(2)], 32)
  found = analyze(recipe)
  expect loss_sentences(recipe, found).ends_with("up to count 1,000,000, where the search gave up.")
  expect limits_table([(recipe, found)]).contains("1,000,000  11d 13h  not searched")
}

// The real counters are so fast that one count more or less seldom shows in two units.
test "each time ends at the count before its trouble" {
  recipe = recipe_of([times(6, :uint8), over(5), times(2)], 6)
  found = analyze(recipe)
  expect squeezed_lines(limits_table([(recipe, found)]))[1]
    == "sample 2 2s early division 43 42s at most 1 ms"

  text = explanation(recipe, found, [:at(43), :nowhere, :nowhere], [])
  expect text.contains("rolls over after 1m 3s.") and text.contains("The limit is 43, after 42s.")
}
