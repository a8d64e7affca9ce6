// The wording and layout of what the commands print.

import big { Nat }
import unicode
import ./analysis { Analysis, StepOverflow, Trouble }
import ./comparison { Comparison }
import ./ratios { Ratio }
import ./recipes { Recipe }
import ./scaling { Answer }
import ./service_life

pub fn recipe_table(all: [Recipe]) -> Text {
  var rows: List<List<Text>> = [["recipe", "counts", "each is", "old steps"]]
  for recipe in all {
    steps = recipes.chain_text(recipe.steps)
    rows.push([recipe.name, recipe.source, "{Ratio.of_steps(recipe.steps)} {recipe.unit}", steps])
  }

  unicode.format_table(rows, [])
}

// An overflow's line doesn't start with a number, so that a script can't take it for a result.
pub fn answer_line(answer: Answer) -> Text {
  claim match answer {
    :fits(value) => result.bytes == signed_decimal(value) + "\n".bytes
    :overflow(_) => result.starts_with("overflow")
  }

  match answer {
    :fits(value) => "{value}\n"
    :overflow(value) => "overflow: {value} needs {value.bit_length()} bits\n"
  }
}

pub fn limits_table(analyses: [(Recipe, Analysis)]) -> Text {
  var rows: List<List<Text>> = [
    ["recipe", "good up to", "for", "then", "overflows at", "after", "division loses"],
  ]
  for (recipe, analysis) in analyses {
    (overflows_at, after): (Text, Text) = match analysis.first_overflow {
      some(first) => (grouped(first.limit.count), "{first.after}")
      none => ("never", "-")
    }

    rows.push([
      recipe.name,
      grouped(analysis.last_good),
      "{analysis.time_to_trouble}",
      trouble_name(analysis.trouble),
      overflows_at,
      after,
      loss_text(recipe, analysis.loss_bound),
    ])
  }

  unicode.format_table(rows, [:left, :right, :left, :left, :right])
}

table trouble_name(trouble: Trouble) -> Str {
  :early_division => "early division"
  :overflow       => "overflow"
  :rollover       => "rollover"
  :unknown        => "not searched"
}

fn loss_text(recipe: Recipe, bound: Nat) -> Text {
  if bound.is_zero() { return "nothing" }
  "at most {amount(bound, recipe)}"
}

// `overflows` has an item for each step, and `evidence` has the counts on each side of the limit.
pub fn explanation(
  recipe: Recipe,
  analysis: Analysis,
  overflows: [StepOverflow],
  evidence: [Comparison],
) -> Text {
  ratio = Ratio.of_steps(recipe.steps)
  [
    "{recipe.name}: {recipe.source}. Each count is {ratio} {recipe.unit}.\n"
      + "Its {recipe.counter_bits}-bit counter rolls over after {analysis.time_to_rollover}.\n",
    step_table(recipe, overflows),
    "{limit_sentence(analysis)}\n{comparison_table(recipe, evidence)}",
    "{loss_sentences(recipe, analysis)}\n",
  ].join("\n")
}

fn step_table(recipe: Recipe, overflows: [StepOverflow]) -> Text {
  var rows: List<List<Text>> = [["step", "does", "first overflows"]]
  for at, step in recipe.steps {
    first = match overflows[at] {
      :nowhere => "never"
      :at(count) => "at {grouped(count)}"
      :hidden(count) => "would at {grouped(count)}, if the steps before it were widened"
    }

    rows.push(["{at + 1}", "{step}", first])
  }

  unicode.format_table(rows, [])
}

fn limit_sentence(analysis: Analysis) -> Text {
  match analysis.first_overflow {
    some(first) => "The limit is {grouped(first.limit.count)}, after {first.after}. The C code confirms both sides:"
    none => "No count overflows. The C code confirms it at the last:"
  }
}

fn loss_sentences(recipe: Recipe, analysis: Analysis) -> Text {
  bound = "Early division loses {loss_text(recipe, analysis.loss_bound)}."
  if analysis.loss_bound.is_zero() { return bound }
  match analysis.first_loss {
    :nowhere => "{bound} No answer is short before the first overflow or rollover."
    :at(count) => "{bound} The first short answer is at count {grouped(count)}."
    :unknown_after(count) =>
      "{bound} No answer is short up to count {grouped(count)}, where the search gave up."
  }
}

pub fn comparison_table(recipe: Recipe, comparisons: [Comparison]) -> Text {
  var rows: List<List<Text>> = [["count", "old answer", "exact", "verdict"]]
  for compared in comparisons {
    verdict = match compared.verdict {
      :right => "right"
      :short_by(gap) => "short by {amount(gap, recipe)}"
      :overflow(step) => "step {step + 1} overflows"
    }

    old_answer = amount(Nat.from_u64(compared.old_answer), recipe)
    rows.push([grouped(compared.count), old_answer, amount(compared.exact, recipe), verdict])
  }

  unicode.format_table(rows, [:right, :right, :right])
}

// `verdicts` has an item for each recipe.
pub fn service_lines(checked: [Recipe], verdicts: [service_life.Verdict]) -> Text {
  var lines = ""
  for at, recipe in checked {
    finding: Text = match verdicts[at] {
      :right => "ok"
      :loses(bound) => "ok, but early division loses {loss_text(recipe, bound)}"
      :overflows(after, limit) =>
        "fails after {after}, when step {limit.step + 1} overflows at {grouped(limit.count)}"
      :rolls_over(after) => "fails after {after}, when the counter rolls over"
    }

    lines.add("{recipe.name}: {finding}\n")
  }

  lines
}

fn amount(value: Nat, recipe: Recipe) -> Text { "{value.decimal().with_commas()} {recipe.unit}" }

fn grouped(count: u64) -> Text { "{count}".with_commas() }
