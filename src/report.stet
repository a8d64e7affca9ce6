// The wording and layout of what the commands print.

import unicode
import ./recipes { Recipe }

pub fn recipe_table(all: [Recipe]) -> Text {
  var rows: List<List<Text>> = [["recipe", "counts", "old steps"]]
  for recipe in all {
    rows.push([recipe.name, recipe.source, recipe.steps.map(step => "{step}").join(" ")])
  }

  unicode.format_table(rows, [])
}
