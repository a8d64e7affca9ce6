// The wording and layout of what the commands print.

import unicode
import ./ratios { Ratio }
import ./recipes { Recipe }

pub fn recipe_table(all: [Recipe]) -> Text {
  var rows: List<List<Text>> = [["recipe", "counts", "each is", "old steps"]]
  for recipe in all {
    steps = recipe.steps.map(step => "{step}").join(" ")
    rows.push([recipe.name, recipe.source, "{Ratio.of_steps(recipe.steps)} {recipe.unit}", steps])
  }

  unicode.format_table(rows, [])
}
