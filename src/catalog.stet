// The recipes that a command can use: the built-in ones, and a team's own from a file.

import big { Nat }
import ./ratios { Ratio, divisors, multipliers }
import ./recipe_file
import ./recipes { Bits, Recipe }
import ./scaling { Rounding, scale }

// `own` is by name, in the file's order. One that has a built-in recipe's name is a mend.
pub type Catalog { built_in: List<Recipe>, own: Map<Text, Recipe> }
  claim every name, recipe in @own { recipe.name == name }
  claim every original in @built_in {
    if @own.get(original.name) is some(mend) { is_equivalent(mend, original) }
  }

// Whether two recipes have the same unit, and their constants spell out the same fraction.
spec fn is_equivalent(one: Recipe, other: Recipe) -> Bool {
  one.unit == other.unit
    and multipliers(one.steps) * divisors(other.steps)
      == multipliers(other.steps) * divisors(one.steps)
}

pub type Problem =
  | malformed(recipe_file.Problem)
  | repeated_name(Text)
  | other_unit(mend: Text, original: Text)
  | other_ratio(mend: Ratio, original: Ratio)

pub Problem is Shown {
  fn text(self) -> LogLine {
    match self {
      :malformed(problem) => "{problem}"
      :repeated_name(name) => "the name {name} is already used earlier in the file"
      :other_unit(mend, original) =>
        "a mend has to keep the built-in recipe's unit, which is {original} and not {mend}"
      :other_ratio(mend, original) =>
        "a mend has to keep the built-in recipe's ratio, which is {original} and not {mend}"
    }
  }
}

pub data BadLine { number: Int, problem: Problem }

pub BadLine is Shown {
  fn text(self) -> LogLine { "line {@number} of the recipe file: {@problem}" }
}

// Fails at the first bad line.
pub fn Catalog.read(take built_in: List<Recipe>, file: [u8]) -> Catalog {
  claim if succeeds { result.built_in == built_in }

  var catalog = Catalog { built_in, own: Map() }
  recipe_file.each_recipe(file, (number, recipe) => {
    catalog.add(recipe) catch problem { fail BadLine { number, problem } }
  }) catch recipe_file.Malformed(line) {
    fail BadLine { number: line.number, problem: :malformed(line.problem) }
  }

  catalog
}

fn Catalog.add(edit self, take recipe: Recipe) {
  if @own.has(recipe.name) { fail Problem.repeated_name(recipe.name) }
  for original in @built_in {
    if original.name == recipe.name { check_mend(recipe, original) }
  }

  @own[recipe.name] = recipe
}

fn check_mend(mend: Recipe, original: Recipe) {
  claim if succeeds { is_equivalent(mend, original) }

  if mend.unit != original.unit { fail Problem.other_unit(mend.unit, original.unit) }
  ratio = Ratio.of_steps(mend.steps)
  original_ratio = Ratio.of_steps(original.steps)
  if ratio != original_ratio { fail Problem.other_ratio(ratio, original_ratio) }
}

pub fn Catalog.find(self, name: Str) -> Recipe? {
  @own.get(name) else @built_in.first_where(recipe => recipe.name == name)
}

// The built-in recipe that a mend takes the place of. Any other recipe is returned as it is.
pub fn Catalog.unmended(self, recipe: Recipe) -> Recipe {
  @built_in.first_where(original => original.name == recipe.name) else recipe
}

// The built-in recipes, with any mends in their places, and then the file's other recipes.
pub fn Catalog.all(self) -> List<Recipe> {
  var all = List<Recipe>()
  for original in @built_in { all.push(@own.get(original.name) else original) }
  for name, recipe in @own {
    if not @built_in.any(original => original.name == name) { all.push(recipe) }
  }

  all
}

// The file's recipes, mends among them, in the file's order.
pub fn Catalog.own_recipes(self) -> List<Recipe> { @own.values() }

// The harm: a file that changes what `convert` answers for a built-in recipe's name.
pub proof fn no_mend_changes_an_answer(
  known: Catalog,
  name: Str,
  count: Nat,
  rounding: Rounding,
  bits: Bits,
) {
  claim if known.built_in.first_where(recipe => recipe.name == name) is some(original) {
    known.find(name) is some(found)
      and found.unit == original.unit
      and known.unmended(found) == original
      and scale(count, Ratio.of_steps(found.steps), rounding, bits).value()
        == scale(count, Ratio.of_steps(original.steps), rounding, bits).value()
  }

  if known.built_in.first_where(recipe => recipe.name == name) is some(original) {
    if known.own.get(name) is some(mend) {
      scaling.same_fraction_same_answer(mend.steps, original.steps, count, rounding, bits)
    }
  }
}
