// The wording and layout of what the commands print.

import big { Nat }
import unicode
import ./analysis { Analysis, StepOverflow, Trouble }
import ./comparison { Comparison }
import ./ratios { Ratio }
import ./recipes { Recipe, largest }
import ./running_time
import ./scaling { Answer }

pub fn recipe_table(all: [Recipe]) -> Text {
  var rows: List<List<Text>> = [["recipe", "counts", "each is", "old steps"]]
  for recipe in all {
    steps = recipes.chain_text(recipe.steps)
    rows.push([recipe.name, recipe.source, "{Ratio.of_steps(recipe.steps)} {recipe.unit}", steps])
  }

  unicode.format_table(rows, [])
}

// An overflow's line doesn't start with a number, so that a script can't take it for a result.
pub fn answer_line(answer: Answer) -> Text {
  match answer {
    :fits(value) => "{value}\n"
    :overflow(value) => "overflow: {value} needs {value.bit_length()} bits\n"
  }
}

pub fn limits_table(analyses: [(Recipe, Analysis)]) -> Text {
  var rows: List<List<Text>> = [
    ["recipe", "good up to", "for", "then", "overflows at", "after", "division loses"],
  ]
  for (recipe, analysis) in analyses {
    (limit, time_to_limit): (Text, Text) = match analysis.limit {
      some(found) => (grouped(found.count), running_time.describe(found.count - 1, recipe.rate))
      none => ("never", "-")
    }

    rows.push([
      recipe.name,
      grouped(analysis.last_good),
      running_time.describe(analysis.last_good, recipe.rate),
      trouble_name(analysis.trouble),
      limit,
      time_to_limit,
      loss_text(recipe, analysis),
    ])
  }

  unicode.format_table(rows, [:left, :right, :left, :left, :right])
}

table trouble_name(trouble: Trouble) -> Str {
  :early_division => "early division"
  :overflow       => "overflow"
  :rollover       => "rollover"
  :unknown        => "not searched"
}

fn loss_text(recipe: Recipe, analysis: Analysis) -> Text {
  if analysis.loss_bound.is_zero() { return "nothing" }
  "at most {amount(analysis.loss_bound, recipe)}"
}

// `overflows` has an item for each step, and `evidence` has the counts on each side of the limit.
pub fn explanation(
  recipe: Recipe,
  analysis: Analysis,
  overflows: [StepOverflow],
  evidence: [Comparison],
) -> Text {
  ratio = Ratio.of_steps(recipe.steps)
  rollover = running_time.describe(largest(recipe.counter_bits), recipe.rate)
  [
    "{recipe.name}: {recipe.source}. Each count is {ratio} {recipe.unit}.\n"
      + "Its {recipe.counter_bits}-bit counter rolls over after {rollover}.\n",
    step_table(recipe, overflows),
    "{limit_sentence(recipe, analysis)}\n{comparison_table(recipe, evidence)}",
    "{loss_sentences(recipe, analysis)}\n",
  ].join("\n")
}

fn step_table(recipe: Recipe, overflows: [StepOverflow]) -> Text {
  var rows: List<List<Text>> = [["step", "does", "first overflows"]]
  for at, step in recipe.steps {
    first = match overflows[at] {
      :nowhere => "never"
      :at(count) => "at {grouped(count)}"
      :hidden(count) => "would at {grouped(count)}, if the steps before it were widened"
    }

    rows.push(["{at + 1}", "{step}", first])
  }

  unicode.format_table(rows, [])
}

fn limit_sentence(recipe: Recipe, analysis: Analysis) -> Text {
  limit = analysis.limit else return "No count overflows. The C code confirms it at the last:"
  time = running_time.describe(limit.count - 1, recipe.rate)
  "The limit is {grouped(limit.count)}, after {time}. The C code confirms both sides:"
}

fn loss_sentences(recipe: Recipe, analysis: Analysis) -> Text {
  bound = "Early division loses {loss_text(recipe, analysis)}."
  if analysis.loss_bound.is_zero() { return bound }
  match analysis.first_loss {
    :nowhere => "{bound} No answer is short before the first overflow or rollover."
    :at(count) => "{bound} The first short answer is at count {grouped(count)}."
    :unknown_after(count) =>
      "{bound} No answer is short up to count {grouped(count)}, where the search gave up."
  }
}

pub fn comparison_table(recipe: Recipe, comparisons: [Comparison]) -> Text {
  var rows: List<List<Text>> = [["count", "old answer", "exact", "verdict"]]
  for compared in comparisons {
    verdict = match compared.verdict {
      :right => "right"
      :short_by(gap) => "short by {amount(gap, recipe)}"
      :overflow(step) => "step {step + 1} overflows"
    }

    old_answer = amount(Nat.from_u64(compared.old_answer), recipe)
    rows.push([grouped(compared.count), old_answer, amount(compared.exact, recipe), verdict])
  }

  unicode.format_table(rows, [:right, :right, :right])
}

fn amount(value: Nat, recipe: Recipe) -> Text { "{value.decimal().with_commas()} {recipe.unit}" }

fn grouped(count: u64) -> Text { "{count}".with_commas() }
