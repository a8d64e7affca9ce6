// The wording and layout of what the commands print.

import unicode
import ./ratios { Ratio }
import ./recipes { Recipe }
import ./scaling { Answer }

pub fn recipe_table(all: [Recipe]) -> Text {
  var rows: List<List<Text>> = [["recipe", "counts", "each is", "old steps"]]
  for recipe in all {
    steps = recipe.steps.map(step => "{step}").join(" ")
    rows.push([recipe.name, recipe.source, "{Ratio.of_steps(recipe.steps)} {recipe.unit}", steps])
  }

  unicode.format_table(rows, [])
}

// An overflow's line doesn't start with a number, so that a script can't take it for a result.
pub fn answer_line(answer: Answer) -> Text {
  match answer {
    :fits(value) => "{value}\n"
    :overflow(value) => "overflow: {value} needs {value.bit_length()} bits\n"
  }
}
